# Reviews

## 2027-01-08, of 3cfe157

One bug was found. Everything below was tried on the built page, in headless Chromium 156.

### Bug: exporting every labelled photo crashes the tab

**Input.** Add 130 photos of 4000 × 3000. Give each the 60 ovals that README.md times, which are
those of `outline_crowd` in slow/timings.py. Press **Export**, tick **Include every labelled photo**,
and press **Labels (JSON)**. The photos were plain gray PNGs, added by **Add photos**, and their
labels were written straight into the browser's storage, as the page saves them.

**The right answer** is all-photos.json, with 7,800 annotations and about 175 MB. It's the only way
to get a team's photos in one file, each photo is within the limits, and nothing limits their number.

**What it did.** The tab froze, and then crashed, with no file and no warning.

| Photos | Ticking the box | Labels (JSON) |
|-|-|-|
| 30 | froze for 7 s | 13 s, and a file of 40 MB |
| 100 | froze for 35 s | 59 s, and a file of 134 MB |
| 130 | froze for 61 s | **crashed** after 82 s |
| 160 | froze for 76 s | **crashed** |
| 200 | **crashed** after 140 s | can't be reached, nor can the CSV or the originals |

The last four were run two at a time, on four cores with 24 GB. Chromium allowed a tab's heap 4.4 GB,
and with 100 photos it reached 3.7 GB. After the crashes at 130 and 200, a new tab still had the open
photo's labels, and could export that photo alone.

### For the owner to decide

Each of these was seen, and could be what you want.

1. **Include every labelled scene** takes in scene 1's sample labels, even if nobody has touched
   them. They cover 3 of its 7 objects and have no flag, so a camera that counts all 7 would seem
   wrong. README.md doesn't mention them.
2. A picture whose saved labels can't be read is left out of such an export without a word. The
   warning shows only while that picture is open. This was tried with a loop in scene 2's record.
3. The browser may rename a photo as it's given back. 2027-01-08T10:30:00.png is saved as
   2027-01-08T10_30_00.png, but the JSON keeps the colons, so its `file_name` finds no file.
4. If two tabs change one picture at nearly the same time, one change is lost without a message,
   even if they're to different objects. It was lost with 50 ms between them, and kept with 300 ms.
5. A trace that goes round an object twice is accepted with no flag. A can of about 30,000 pixels
   became 2,186 pixels in three slivers, and 0.0% hidden. README.md gives this rule.
6. A class or a photo whose name starts with `=` goes into the CSV as it is, as in `=1+1`, which a
   spreadsheet would take for a formula.

### What else was tried, and held

- **Merging and the JSON.** 45 random pictures of seven polygons, many of them crossing themselves,
  were compared with a separate model in Python: masks, boxes, pieces and their outlines, hidden
  percentages, statements and flags. So were 55 merges, each undone and redone, 13 merges that were
  refused for a loop, and a reload of each picture.
- **Doing things twice.** Double clicks on Second look's buttons, Enter held on **Merge**, and adding
  a photo twice, removing it and adding it again. Keys pressed in a dialog changed no label.
- **Files and names.** Turned JPEGs and PNGs, JPEGs with other densities, files cut short or empty,
  sizes of 1 × 1, 1 × 4096 and 4097 × 2, wrong extensions, and odd names for photos and classes.
- **Saving.** A frozen tab, one that came back by Back, full storage and a damaged record.
- **Size.** On a photo with 400 objects, a change took under 1 s and the JSON 1.6 s. Two near copies
  of an outline that left 401 slivers were quicker.

### What's called proved

README.md said that a tag is proved to shrink only when it would touch another. In a scratch copy, an
`arrange` that shrinks tags with room to spare still proved, since a tag's own short form counts as
crowding it. The tests caught that change, and the committed code is right. README.md also said that
no third object changes in a merge, which is proved of its outline and class, and isn't true of its
visible part.
