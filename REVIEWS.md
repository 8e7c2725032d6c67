# Reviews

The three bugs below have since been fixed, and so have points 1 and 12. The other points stand.

## 2027-01-08, of 3cfe157

One bug was found. Everything below was tried on the built page, in headless Chromium 156.

### Bug: exporting every labelled photo crashes the tab

**Input.** Add 130 photos of 4000 × 3000. Give each the 60 ovals that README.md times, which are
those of `outline_crowd` in slow/timings.py. Press **Export**, tick **Include every labelled photo**,
and press **Labels (JSON)**. The photos were plain gray PNGs, added by **Add photos**, and their
labels were written straight into the browser's storage, as the page saves them.

**The right answer** is all-photos.json, with 7,800 annotations and about 175 MB. It's the only way
to get a team's photos in one file, each photo is within the limits, and nothing limits their number.

**What it did.** The tab froze, and then crashed, with no file and no warning.

| Photos | Ticking the box | Labels (JSON) |
|-|-|-|
| 30 | froze for 7 s | 13 s, and a file of 40 MB |
| 100 | froze for 35 s | 59 s, and a file of 134 MB |
| 130 | froze for 61 s | **crashed** after 82 s |
| 160 | froze for 76 s | **crashed** |
| 200 | **crashed** after 140 s | can't be reached, nor can the CSV or the originals |

The last four were run two at a time, on four cores with 24 GB. Chromium allowed a tab's heap 4.4 GB,
and with 100 photos it reached 3.7 GB. After the crashes at 130 and 200, a new tab still had the open
photo's labels, and could export that photo alone.

### For the owner to decide

Each of these was seen, and could be what you want.

1. **Include every labelled scene** takes in scene 1's sample labels, even if nobody has touched
   them. They cover 3 of its 7 objects and have no flag, so a camera that counts all 7 would seem
   wrong. README.md doesn't mention them.
2. A picture whose saved labels can't be read is left out of such an export without a word. The
   warning shows only while that picture is open. This was tried with a loop in scene 2's record.
3. The browser may rename a photo as it's given back. 2027-01-08T10:30:00.png is saved as
   2027-01-08T10_30_00.png, but the JSON keeps the colons, so its `file_name` finds no file.
4. If two tabs change one picture at nearly the same time, one change is lost without a message,
   even if they're to different objects. It was lost with 50 ms between them, and kept with 300 ms.
5. A trace that goes round an object twice is accepted with no flag. A can of about 30,000 pixels
   became 2,186 pixels in three slivers, and 0.0% hidden. README.md gives this rule.
6. A class or a photo whose name starts with `=` goes into the CSV as it is, as in `=1+1`, which a
   spreadsheet would take for a formula.

### What else was tried, and held

- **Merging and the JSON.** 45 random pictures of seven polygons, many of them crossing themselves,
  were compared with a separate model in Python: masks, boxes, pieces and their outlines, hidden
  percentages, statements and flags. So were 55 merges, each undone and redone, 13 merges that were
  refused for a loop, and a reload of each picture.
- **Doing things twice.** Double clicks on Second look's buttons, Enter held on **Merge**, and adding
  a photo twice, removing it and adding it again. Keys pressed in a dialog changed no label.
- **Files and names.** Turned JPEGs and PNGs, JPEGs with other densities, files cut short or empty,
  sizes of 1 × 1, 1 × 4096 and 4097 × 2, wrong extensions, and odd names for photos and classes.
- **Saving.** A frozen tab, one that came back by Back, full storage and a damaged record.
- **Size.** On a photo with 400 objects, a change took under 1 s and the JSON 1.6 s. Two near copies
  of an outline that left 401 slivers were quicker.

### What's called proved

README.md said that a tag is proved to shrink only when it would touch another. In a scratch copy, an
`arrange` that shrinks tags with room to spare still proved, since a tag's own short form counts as
crowding it. The tests caught that change, and the committed code is right. README.md also said that
no third object changes in a merge, which is proved of its outline and class, and isn't true of its
visible part.

## 2027-01-08, of c82bb10

A second look at the same code, where the review above didn't go. It found two more bugs. Neither
loses labels or gives a wrong figure. The crash above wasn't tried again, and isn't fixed. Everything
was tried on the released site in headless Chromium 156, mostly with real mouse, key and touch input.

### Bug: each photo makes the next slower to add, so 1,000 take six minutes

**Input.** In a new browser profile, press **Add photos** and choose 1,000 PNGs at once. They were
640 × 480, each of one color, and 2 MB in all. Nothing was labelled.

**The right answer** is about a minute at most, which is the pace of the first hundred. A script
that decoded the same files, made their thumbnails and stored them one at a time took 15 s in the
same tab. A camera's test set can have 1,000 frames, and nothing limits the number of photos.

**What it did.** It took 358 s, with nothing else running. All that while it said only "Adding
photos…", with no count. Twice as many photos take nearly four times as long.

| Photos stored | 107 | 202 | 501 | 700 | 1,000 |
|-|-|-|-|-|-|
| Time so far | 7 s | 19 s | 93 s | 174 s | 358 s |

Smaller batches don't help. In another run, 100, 100, 300 and 500 photos took 6, 14, 71 and 261 s.

### Small bug: a photo that's dropped near the side of a wide window isn't added

**Input.** In a window of 1920 × 950, drop a PNG 30 pixels from the left edge, on the page's blank
margin. That margin is 138 pixels wide.

**The right answer** is to add it. The list of photos says "Or drop PNG and JPEG files anywhere",
and README.md says to drop them on the page.

**What it did.** The page added nothing and said nothing, and the browser opened the file in a new
tab. A drop in the middle of the window worked.

### More for the owner to decide

Each of these was seen, and could be what you want. README.md gives the rules behind 7 to 9.

7. Two labellers' exports can't simply be joined. In two browsers, door.png and aisle.png both got
   image id 1001, and Tray and Crate both got class id 10.
8. A turned JPEG's JSON is upright, but its file is given back as it came, and no field says that
   it's turned. One that's stored as 400 × 300 is listed as 300 × 400. A tool that ignores the
   turn would put its masks in the wrong place.
9. A save in another tab empties Undo, even if it's of a different picture. An object that had just
   been deleted from a photo couldn't be brought back, once another tab had outlined one on a scene.
10. The browser doesn't ask before you leave while photos are being added or downloaded. A reload
    half a second after **Pictures (original)** left 10 files of 40, and nothing on the page shows
    that more are still to come. Doing it again gets the rest.
11. The browser holds the only labels that can be edited. Its storage isn't marked as persistent,
    so it may be cleared when the disk is short, and an exported JSON can't be loaded back.
12. A class's name can be invisible, or look just like another's. A zero-width space was accepted
    alone and after "Can", and so was "Tray 2" with one space and with two. Classes can't be deleted.

### What else was tried, and held

- **Check my work.** Nine scenes, three of each kind, were outlined exactly in a shuffled order,
  named, and ordered only by answering Second look. Each scored 100, with no remark or flag left.
- **Downloading many pictures.** All 36 scenes arrived, and all of 40 photos, even when the JSON
  was asked for meanwhile, the dialog was closed or the tab was hidden.
- **Drawing.** Shaky, double and triple clicks, traces that overshoot, a trace of 1,829 corners, a
  drag let go outside the picture, keys pressed during a drag, and a pinch or a canceled touch.
  Escape in a dialog or on a tooltip kept an unfinished outline. 48 clicks landed on the right
  corner, at random zooms, on tall, wide and tiny photos, in windows from 390 to 1280 pixels wide.
- **Undo.** Six runs of 700 random clicks, drags and keys gave no error. Undoing every step gave the
  first picture back, and redoing them gave the last, which a new tab showed too.
- **Saving.** The browser was killed, and later reloaded, while it was adding photos. The labels and
  the photos so far were kept, and adding the batch again made no repeats.
- **Size.** A 16-bit PNG of 4096 × 4096 and 134 MB opened in 4 s, and came back byte for byte. With
  1,000 photos stored, outlining was no slower, and their list opened in 0.8 s.
