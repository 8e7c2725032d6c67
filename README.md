# Shelf Outliner

A page for labelling overlapping goods on a shelf, to test a camera that counts them. You outline
each whole object, hidden part and all, and say what it lies behind. The page works out what's left
to see, and exports both shapes. You can label your own photos, with your own classes. It also draws
36 scenes to practice on, from tidy to jumbled, and since it knows what it drew, it can mark your
work there.

It's written in Stet, whose pages are experimental, and has only been tried in Chromium. There's no
server, and labels, photos and classes are saved in the browser. Serve it by https, or from
localhost. Elsewhere a browser has no lock to keep two tabs from giving out one id, so the page
refuses to store photos and classes.

    stet run --watch    # serves it on port 8080, and needs Node 22.15 or later
    stet prove          # proves the claims
    stet test           # runs the tests, which need Chromium, and with --scripts Python 3
    stet release        # writes the site to site/dist

## How to use it

Press **Add photos** or drop them anywhere in the window, or pick a scene. The button with the
picture's name lists both.

1. Press **Outline**, and click round an object or drag to trace it. Click the first corner to
   finish.
2. Choose its class. **Classes** adds your own.
3. For each object that it overlaps, press **behind** or **in front of**. The other button turns
   that pair round, and the same one takes it back.
4. Settle what's listed under **Second look**, where pointing at an item shows its objects. For a
   likely duplicate, **Delete** one outline, **Keep both**, or **Merge** them, which keeps what you
   said of each.
5. **Export**, or on a scene **Check my work**.

A selected outline can be dragged, whole or by its corners. While the picture has the focus, the
arrow keys move it too, and N and P pick one corner. The keyboard button lists all the keys.
**Visible parts** and **Pulled apart** show what the labels add up to.

## The rules

A *statement* is your saying that one object lies behind another. A picture's *labels* are its
outlines, their classes and your statements.

**Where the proofs stop.** They go from a picture's labels to its shapes and figures, and on to the
text of the JSON and the CSV. The rest is only tested, for every rule below: what the page draws and
says, what its buttons and keys do, which pictures it exports, downloading, Undo, saving, working in
several tabs, and the scenes themselves. So is the order that the page guesses where you've made no
statement.

| Rule | Proved | Also only tested |
|-|-|-|
| Each pixel is visible for at most one object. | An object has just the pixels whose centers are inside its outline. Each of them is visible for exactly one object that has it, and never shows through one that you said is in front. That holds too for the shapes that the page reuses after a change. | |
| An object that's cut into pieces counts as one. | Each object has one whole shape and one visible shape. Its pieces add up to the visible one. Each piece is one joined patch, and no two touch. | The outlines round the pieces, and their order. |
| An ordering that would put an object behind itself is refused. | No chain of statements leads from an object back to itself. A statement is refused only if it would make such a loop, and then nothing changes. | |
| A change doesn't cost other work. | Ordering a pair, or taking that back, changes no other statement, and no outline or class. Adding, reshaping or naming an object changes no statement, and no other's outline or class. Deleting one takes only its own statements with it. What's visible of the others can change. | |
| A merge loses nothing that was said about a third object. | The larger stays, or the lower number if they're equal. It keeps its outline and its class, or takes the other's class if it had none. It has just the statements that either had with a third object. Other outlines, classes and statements stay as they were. A merge is refused only if statements put a third object between the two, and then nothing changes. | That a statement which both had is kept just once, and that the other's number isn't used again. |
| Nothing reaches outside its picture. | Every corner, pixel and box is within the size that the labels have for their picture, and that size never changes. | That a photo is measured rightly, and upright. |
| Labels stay with their own picture. | No two photos have the same name or id, none has a scene's id, and no id is given out again. Adding or removing a photo leaves the others as they were, in order. | That labels are saved and shown under their picture's id, and which files are refused. |
| A class keeps its id. | No two classes have the same id, and none is deleted. A new one goes last, and renaming one changes no other. A name is accepted just when, trimmed, it has 1 to 40 characters, isn't all white space and ignorable characters, and isn't taken. | Which names count as taken, that the first nine keep their ids, and that an id gives the right name. |
| No tag covers another. | No two tags overlap, as they're laid out. The first is never shrunk. Another is left out only if even its number would come within a pixel of another tag. | That a tag shrinks to its number only when it has to, which tags there are, which comes first, and their sizes. |
| Boxes are tight. | A box holds every pixel of its shape, and each side touches one. | |
| The hidden percentage is right. | It's the share of the whole shape's pixels that aren't visible. It's rounded to the nearest tenth, except that 0% and 100% are kept for none and all. | |
| Likely duplicates are flagged. | A pair is flagged just when it's at least 70% alike, or has one class and at least 90% of one lies inside the other, unless you pressed **Keep both**. That choice lasts just until one of the two is moved, reshaped, deleted or merged into another. | That a pair is listed once, with the right reason and share. The flags for guessed orders and unnamed objects. |
| Only orders that were given or asked for are marked. | **Check my work** calls an order wrong only if your statements put it that way, directly or through a chain, or if Second look lists the pair. It matches no outline or object twice, and none with a fit below 40%. | That each such wrong order is reported, and the rest of marking, including the fit and the score. |
| The JSON is true to the labels. | Each object has exactly one annotation, with an id of its own. That has the right class, outline, masks, areas, boxes, hidden percentage, areas of pieces, likely duplicates and objects that it was said to lie behind. Each picture is listed with its id, name and size, and each class with its id. | The names of the fields, classes and scenes' files, the guessed orders, and each piece's box and outlines. |
| So is the CSV. | It has a row for each object, with the right picture, number, class, hidden percentage, count of pieces, areas and likely duplicates, each under its heading. | Its boxes, what an object lies behind, the guessed orders, and the names of the classes and scenes' files. |
| A photo is given back unchanged. | Nothing. | Its bytes. The browser may change its name, as by turning a colon into `_`. |
| The PNG shows the scene's true shapes. | Nothing. | Its colors in three scenes, at every third pixel each way, away from the objects' edges. Where the lettering and the curved marks go isn't tested. |

The proofs take Stet's JSON, CSV and Unicode libraries at their word. They say that an answer is
right if there is one, and not that there's time or memory to reach it. Both files are made a picture
at a time. It's proved that the parts add up to the whole, for any number of pictures. That the
workers hand back each picture's part in order, and that the browser joins them, is only tested.

**Checked as it runs.** Saved labels are checked as they're loaded. They aren't used if they have a
loop, if their order doesn't list each object once, or if they don't fit the picture's size. The
picture then starts afresh, and its next change moves the old labels to `unread/` in the browser's
storage. If the list of photos or of classes can't be read, the page says so, and refuses to change
it. Ranges that aren't proved, such as that a new outline is in the picture, are checked on every
call.

Where the brief is silent, the page goes by these:

- A pixel is in an object if its center is inside the outline. Corners stay inside the picture, and
  an outline with no pixel in it is refused. If an outline loops over itself, what it goes round
  twice is outside, so a trace that goes round an object twice leaves only slivers.
- Pixels that touch, even at a corner, are in one piece.
- Until you order an overlap, the page guesses, and starts with a new object at the back. It flags
  each guess that decides at least 1% of either object, unless the pair is flagged as a likely
  duplicate.
- Two outlines are likely duplicates if they share at least 70% of the pixels that either has,
  whatever their classes. So are two of the same class if at least 90% of the smaller's pixels are
  in the other, whichever is in front. An unnamed object has the same class as nothing. Each share
  is rounded to a tenth first, as the page shows it, and a pair that meets both rules is listed
  once, as alike.
- **Keep both** lasts until one of the two outlines changes. Naming can raise or drop a flag, but
  never takes back **Keep both**.
- Flags don't stop an export. They go in the files.
- A wholly hidden object is exported too, with an area of 0. So the count to expect of the camera is
  that of the annotations whose `area` is above 0.
- In marking, each object earns its fit (the same share as for duplicates, from 40% up), less a
  quarter for the wrong class and a quarter for being wrongly in front. A missed or an extra object
  earns nothing, and the score is the average.
- When two outlines fit one object equally, to a tenth, the one in front is marked, and the other is
  extra.
- A pair that's the wrong way round is charged for, and gets its remark, only if your statements put
  it that way, directly or through a chain, or if Second look lists it, as a question of order or as
  a likely duplicate.
- An unfinished outline stays with its picture until you finish it, or press **Cancel** or Escape
  while drawing it. It isn't saved, so the browser asks before you leave.
- Undo starts afresh when you change pictures or reload, or when another tab saves. It doesn't bring
  back a canceled outline.

### Merging

- **Merge** makes a likely duplicate one object. The one with the larger whole area stays, or the
  lower number if they're equal, and it keeps its number and its outline. The other's number isn't
  used again.
- It keeps its class, and takes the other's only if it's unnamed.
- It keeps what was said between itself and any third object, and takes over what was said between
  the other and any third object. A statement that both had is kept once, and one between the two
  themselves goes. No third object's outline or class changes.
- What it takes over counts as if you had just said it, so a guessed order can change, and is asked
  about as usual.
- If statements lead from one of the two to the other through any third object, the merge is
  refused and changes nothing. The message spells out that chain, and you choose which statement to
  take back.
- **Keep both** lasts for the pairs of the one that stays, and isn't passed on from the other.
- Afterwards it's selected, and a message says which went into which, by their names before the
  merge. One Undo brings back both, with their classes and all that was said of them.

### Photos

- **Add photos** takes PNG and JPEG files, chosen or dropped, and opens the first that it accepts.
  They stay in the browser, and are listed apart from the scenes.
- The page shows how many files are done, of how many, counting those that were chosen meanwhile. A
  file is done once it's on disk, or has been refused. The last count stays until you open another
  picture or add more.
- A photo is labelled in its own pixels, and a JPEG that's marked as turned is labelled upright.
  Every rule of the scenes holds on it, and no corner, box or mask reaches outside it. Only **Check
  my work** is missing.
- A file is refused, by name and with the reason, if it isn't a readable PNG or JPEG, has a side
  over 4096 pixels, or can't be stored. The others are still added.
- A photo is known by its file name. The same name and bytes open it again, and the same name with
  other bytes is refused.
- What's in a file decides whether it's a PNG or a JPEG, whatever it's called. Names are compared
  exactly, so door.png and Door.png are two photos.
- **Remove**, in the list of photos, asks first, and then deletes the photo and its labels for good.
  It asks again if another tab has outlined more meanwhile. A tab that had the photo open says that
  it's gone, and goes back to the last scene.
- Labels are only ever shown or exported with the picture that they were drawn on, even with two
  tabs open. A photo keeps one image id, which no other picture in this browser has ever had. They
  start at 1001, and another browser gives out the same ones.
- Photos and scenes never share an export. The labelled photos go in the order that they were added.
- Any picture can be enlarged eight times, and until a pixel is as large as a scene's can be. While
  a photo's pixels are too small to see, borders are drawn without their steps, up to 1.5 pixels
  off.

### Classes

- You can add classes, and rename those that you added. They take ids from 10 up, are offered on
  every picture, and are never deleted. The first nine keep their names, ids and keys.
- A name is trimmed, and has 1 to 40 characters. It's refused if it's blank, or if, ignoring case,
  it's another class's, "unnamed" or "Object". Characters are counted as Unicode's code points, and
  accents make a name different.
- To judge whether a name is blank or taken, Unicode's default-ignorable characters, such as a
  zero-width space, are left out. What's left is trimmed, and each run of white space counts as one
  space. A name that's accepted keeps them all, and they count toward its 40.
- Letters that merely look alike, such as a Latin C and a Cyrillic С, aren't caught.
- A name that was saved before these rules stays, even if it would now be refused.
- Ours work like the nine in duplicates, counts and marking, but have no keys.
- Adding or renaming a class never changes which class an object has, or any class's id. Undo covers
  neither.

### Crowded pictures

- Pointing at an item in Second look, or focusing one of its buttons, makes just its objects stand
  out, with no other overlap amber.
- No tag covers another. One that would shrinks to its number, or else is left out. The selected
  object's name comes first, then those that stand out, then the rest from front to back, and last
  the numbers on smaller pieces. An object that's wholly hidden has no tag.

## Exports

The JSON is laid out as in COCO, though it hasn't been tried with COCO's own tools. It has one
annotation for each object. Boxes are `[x, y, width, height]` from the top left, outlines are
`[x, y, x, y, …]`, and masks are COCO's uncompressed run lengths.

| Fields | What they hold |
|-|-|
| `object`, `category_id` | Its number in the picture, and its class, which is 0 if it's unnamed. |
| `whole_outline`, `whole_segmentation`, `whole_bbox`, `whole_area` | The whole shape. |
| `segmentation`, `bbox`, `area` | The visible part. If there's none, the box is all zeros. |
| `visible_pieces` | Each piece's area, box and outlines. A pixel is in the piece if an odd number of those enclose it, which allows for holes. |
| `hidden_percent` | How much of it other outlined objects cover. |
| `behind` | The objects that it was said to lie behind. |
| `order_guessed_with`, `likely_duplicate_of` | What still needs a second look. |

The JSON lists every class. Both files give the first nine in lower case, and ours as they were
typed. The CSV has the figures without the shapes. A scene's picture is a PNG without labels, and a
photo's is the file that was added.

- Scene 1 starts with sample labels on three of its seven objects. **Include every labelled scene**
  leaves it out, and says so, while its outlines, classes and statements are just the sample's,
  whatever the objects' numbers. It can still be exported alone.
- A file holds the labels and classes as they were when its button was pressed. You can close the
  dialog and go on working while it's made, and the page shows how many pictures are done.
- Files come in the order that they were asked for. Asking again for one that's still on its way,
  with nothing changed, doesn't give a second. Leaving the page drops those that haven't come.
- If a file can't be made, the page names it, and gives no part of it. So it does for a photo that's
  removed before its turn, and the other pictures still come.
- The count of what needs a second look, and the CSV's preview, show once every picture has been
  checked, and the buttons don't wait for that. The preview takes in no more pictures once it has
  1,000 objects, and then says that it's cut short.
- The work is done in workers. If their script can't be loaded, the page does it itself, and pauses
  for each picture.

## Speed

These were measured by slow/timings.py, in Chromium on four shared cores with no GPU, from the input
to the next frame. The photo is a JPEG of 4000 × 3000 and 4.5 MB. It has 60 ovals of 24 corners,
each 520 × 680, with 104 overlaps still to order.

| Step | Time |
|-|-|
| Each move of a drag | 90 ms as a rule, and 130 ms at worst |
| Dropping or naming an object | 0.3 s |
| Merging a duplicate | 0.2 s |
| Adding the photo | 0.8 s |
| Opening **Export**, and writing the JSON | 0.7 s and 1.3 s, while the page goes on answering |

That's about 11 moves a second. Measured in the same way, a move in scene 30 takes 45 ms, and took
75 ms before photos were added. Large files and large objects are slower. With a PNG of 4096 × 4096
and 58 MB, and 60 objects that each cover most of it, adding the photo takes up to 8 s, a move 0.5
s, a new outline 2.6 s and the JSON 20 s. Among 60 objects of about that size, a merge takes 1.5 s,
as **Delete** does.

slow/biggest_export.sh exports 200 photos with those 60 ovals each. Checking them takes 40 s, the
JSON of 268 MB 77 s, the CSV 36 s and the pictures 24 s. The largest export tried was the JSON of 500
such photos, which was 670 MB and took 187 s. In neither did the page freeze for over 0.2 s.

Adding 1,000 PNGs of 640 × 480 takes 65 to 85 s, by slow/adding_pace.py. The first hundred and the
last each take 6 to 9 s, in one batch or ten, and with another tab open. It's less than half as fast
while the list of that many photos is showing.

## The code

In site/src, rules/ has the pixels and the order, scenes/ draws the shelves, and exports/ writes the
files. None of those has a var or a view. state/ has the vars, and views/ has the markup. To follow
the main rules, read rules/order.stet and then rules/survey.stet. The longer proofs are in
rules/proofs/ and exports/proofs/. state/folder.stet keeps tabs from giving out one id twice, which
test/two_tabs.py tries in real time. exports/sheets.stet does an export's heavy work in workers, and a
claim in app.stet keeps other code from going round it.

The page uses Stet's look, icons, data table, code view, dialogs, tabs, toasts, tooltips, shortcuts,
gestures, undo, and uploads' button and drop zone. It leaves these:

- **uploads' queue** is for sending files to a server.
- **storage's slots and records** hold the labels, but not the photos or the classes, since they let
  the later of two tabs win.
- **extra/zoomable's frame** takes drags, double clicks and arrow keys, which drawing needs. Its
  zoom rules and its buttons are used.
- **extra/sortable** would order every pair of objects, where a labeller can only see the order of
  those that overlap.
- **extra/panes** would add little, since the picture has a fixed shape and already fits the window.
