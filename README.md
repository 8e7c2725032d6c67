# Shelf Outliner

A page for labelling overlapping goods on a shelf, to test a camera that counts them. You outline
each whole object, hidden part and all, and say what it lies behind. The page works out what's left
to see, and exports both shapes. You can label your own photos, with your own classes. It also draws
36 scenes to practice on, from tidy to jumbled, and since it knows what it drew, it can mark your
work there.

It's written in Stet, whose pages are experimental, and has only been tried in Chromium. There's no
server, and labels, photos and classes are saved in the browser. Serve it by https, or from
localhost. Elsewhere a browser has no lock to keep two tabs from giving out one id, so the page
refuses to store photos and classes.

    stet run --watch    # serves it on port 8080, and needs Node 22.15 or later
    stet prove          # proves the claims
    stet test           # runs the tests, which need Chromium, and with --scripts Python 3
    stet release        # writes the site to site/dist

## A question for the owner

Should **Merge** be refused when a third object was said to lie between the two, as when Can 1 is
behind Box 3, and Box 3 is behind Can 2? Keeping both statements would put the can behind itself,
and dropping one would lose what was said of the box. So for now it's refused, and you choose which
statement to take back.

## How to use it

Press **Add photos** or drop them on the page, or pick a scene. The button with the picture's name
lists both.

1. Press **Outline**, and click round an object or drag to trace it. Click the first corner to
   finish.
2. Choose its class. **Classes** adds your own.
3. For each object that it overlaps, press **behind** or **in front of**. The other button turns
   that pair round, and the same one takes it back.
4. Settle what's listed under **Second look**, where pointing at an item shows its objects. For a
   likely duplicate, **Delete** one outline, **Keep both**, or **Merge** them, which keeps what you
   said of each.
5. **Export**, or on a scene **Check my work**.

A selected outline can be dragged, whole or by its corners. While the picture has the focus, the
arrow keys move it too, and N and P pick one corner. The keyboard button lists all the keys.
**Visible parts** and **Pulled apart** show what the labels add up to.

## The rules

| Rule | Proved | Only tested |
|-|-|-|
| Each pixel is visible for at most one object. | An object has just the pixels whose centers its outline encloses. A pixel that's in any object is visible for exactly one that has it, and never shows through an object that was said to be in front. The shapes and figures that the page keeps from one change to the next are true to the labels too. | What the page draws. |
| An object that's cut into pieces counts as one. | Each object has exactly one whole shape and one visible shape. Its pieces add up to the visible one, no two of them touch, and none is empty or has parts that aren't joined. | The outlines round the pieces, the order of the pieces, and the counts on the page. |
| An ordering that would put an object behind itself is refused. | No chain of statements leads from an object back to itself. Adding a statement or turning a pair round is refused only for a real loop, and then changes nothing. | The message. |
| A change doesn't cost other work. | Ordering a pair, or taking that back, changes no other statement and no object. Adding, reshaping or naming an object changes no other object and no statement. Deleting one takes only its own statements with it. | Which change a button makes, Undo, saving, and working in two tabs. |
| A merge loses nothing that was said about a third object. | The larger stays, or else the lower number, with its own outline and its own class, or the other's if it had none. What's said between it and a third object is just what was said of either. No third object changes, nor any statement between two of them. **Keep both** goes for just the pairs of the one that goes. A merge is refused only if statements put a third object between the two, and then changes nothing. | That a statement is kept just once, that a number isn't used again, the guessed orders afterwards, the button, the messages, what's selected, Undo and saving. |
| Nothing reaches outside its picture. | Every corner of a picture's labels is within their size, which never changes. So is every pixel of each whole and visible shape, and with that each tight box. | That a photo is measured rightly and upright, and that a drag, a key or a copy stops at its edge. |
| Labels stay with their own picture. | No change to the list of photos alters one, or gives out an id again. No two have the same name or id, and none has a scene's id. Adding or removing one leaves the others listed, in order. | That labels are saved and shown under that id, which files are refused, that **Remove** asks and then deletes, and all that's stored, with several tabs too. |
| A class keeps its id. | No two classes have the same id, and none is deleted. Adding one puts it last, and renaming one changes no other's name. A name is accepted just when, trimmed, it has 1 to 40 characters and is neither reserved nor like another added class's. | Which names count as alike, that those reserved are the first nine and "unnamed", that the nine have their old ids, looking a name up by its id, that objects keep their classes, saving, and working in several tabs. |
| No tag covers another. | Of the tags that are asked for, no two that are placed share a point. The first is whole. Any other shrinks or is left out only if it would come within a pixel of one that's placed. | Which tags are asked for and in what order, their sizes, and how they're drawn. So is all of what stands out for Second look. |
| Boxes are tight. | A box holds every pixel of its shape, and each side touches one. | The boxes that the page shows. |
| The hidden percentage is right. | It's the whole area less the visible area, out of the whole area, each counted in pixels. It's rounded to the nearest tenth, except that 0% and 100% are kept for none and all. | The figures that the page shows. |
| Likely duplicates are flagged. | A pair is flagged just when it hasn't been kept as two, and either it's at least 70% alike, or both have the same class and at least 90% of one lies inside the other. Changing or deleting an outline takes back **Keep both** for its own pairs, and no others. Adding, naming and ordering neither take it back nor make one up. | The flags for guessed orders and unnamed objects, that a pair is listed once, the reason and the share that are shown, and that flags reach the page. |
| Only orders that were given or asked for are marked. | A pair gets a remark on its order only if statements put it the other way round, directly or through a chain, or if Second look lists it. So when Second look is empty, each such remark is about your own statements. | That each such wrong order does get its remark, what that costs, and that marking is given the list that the page shows. |
| The JSON is true to the labels. | Its text has exactly one annotation for each object of each picture that's exported, each with its own id. That has the object's class, its outline, its likely duplicates and what it was said to lie behind. Its run lengths give back the whole and the visible shape, so no pixel is visible twice. Its two areas, two boxes, hidden percentage and the areas of its pieces are those of the shapes. Each picture is listed with its own id, name and size, and its masks have that size. Every class is listed with its id. | The names of the fields, what the scenes' files and the classes are called, the guessed orders, and each piece's box and outlines. |
| So is the CSV. | It has as many rows as objects. Each object's picture, number, class, hidden percentage, count of pieces, two areas and likely duplicates are together in a row, under the right headings. | The other columns, and what the scenes' files and the classes are called. |
| A photo is given back unchanged. | Nothing. | The bytes that are downloaded. |
| The PNG shows the scene's true shapes. | Nothing. | In three scenes, every third pixel each way, away from the objects' edges, has a color that fits what the true labels say is visible there. Where the lettering and the curved marks go isn't tested. |

**Where the proofs stop.** They go from a picture's labels to the text of the JSON and the CSV. That
the page hands over the right pictures, and downloads that text, is only tested, like the scenes
themselves and all else that the page shows and does. Of the rest of marking, it's only proved that
nothing is matched twice, and that no match has a fit below 40%. The proofs take Stet's JSON, CSV
and Unicode libraries at their word, and are about calls that return. Filling an outline is also
proved never to panic.

**Checked as it runs.** A picture's saved labels are checked as they're loaded, and aren't used if
they have a loop, if their order doesn't list each object once, or if they don't fit that picture's
size. The picture then starts afresh, and a copy is kept in the browser's storage, under `unread/`.
If the list of photos or of classes can't be read, the page says so, and refuses to change it.
Indexes and ranges that the compiler hasn't proved, such as that a new outline is in the picture,
are checked on every call.

Where the brief is silent, the page goes by these:

- A pixel is in an object if its center is inside the outline. Corners stay inside the picture, and
  an outline with no pixel in it is refused. If an outline loops over itself, what it goes round
  twice is outside, so a trace that goes round an object twice leaves only slivers.
- Pixels that touch, even at a corner, are in one piece.
- Until you order an overlap, the page guesses, and starts with a new object at the back. It flags
  each guess that decides at least 1% of either object, unless the pair is flagged as a likely
  duplicate.
- Two outlines are likely duplicates if they share at least 70% of the pixels that either has,
  whatever their classes. So are two of the same class if at least 90% of the smaller's pixels are
  in the other, whichever is in front. An unnamed object has the same class as nothing. Each share
  is rounded to a tenth first, as the page shows it, and a pair that meets both rules is listed
  once, as alike.
- **Keep both** lasts until one of the two outlines changes. Naming can raise or drop a flag, but
  never takes back **Keep both**.
- Flags don't stop an export. They go in the files.
- A wholly hidden object is exported too, with an area of 0. So the count to expect of the camera is
  that of the annotations whose `area` is above 0.
- In marking, each object earns its fit (the same share as for duplicates, from 40% up), less a
  quarter for the wrong class and a quarter for being wrongly in front. A missed or an extra object
  earns nothing, and the score is the average.
- When two outlines fit one object equally, to a tenth, the one in front is marked, and the other is
  extra.
- A pair that's the wrong way round is charged for, and gets its remark, only if your statements put
  it that way, directly or through a chain, or if Second look lists it, as a question of order or as
  a likely duplicate.
- An unfinished outline stays with its picture until you finish it, or press **Cancel** or Escape
  while drawing it. It isn't saved, so the browser asks before you leave.
- Undo starts afresh when you change pictures or reload, or when another tab saves. It doesn't bring
  back a canceled outline.

### Merging

- **Merge** makes a likely duplicate one object. The one with the larger whole area stays, or the
  lower number if they're equal, and it keeps its number and its outline. The other's number isn't
  used again.
- It keeps its class, and takes the other's only if it's unnamed.
- It keeps what was said between itself and any third object, and takes over what was said between
  the other and any third object. A statement that both had is kept once, and one between the two
  themselves goes. No third object's outline or class changes.
- What it takes over counts as if you had just said it, so a guessed order can change, and is asked
  about as usual.
- If statements lead from one of the two to the other through any third object, the merge is
  refused and changes nothing. The message spells out that chain.
- **Keep both** lasts for the pairs of the one that stays, and isn't passed on from the other.
- Afterwards it's selected, and a message says which went into which, by their names before the
  merge. One Undo brings back both, with their classes and all that was said of them.

### Photos

- **Add photos** takes PNG and JPEG files, chosen or dropped, and opens the first that it accepts.
  They stay in the browser, and are listed apart from the scenes.
- A photo is labelled in its own pixels, and a JPEG that's marked as turned is labelled upright.
  Every rule of the scenes holds on it, and no corner, box or mask reaches outside it. Only **Check
  my work** is missing.
- A file is refused, by name and with the reason, if it isn't a readable PNG or JPEG, has a side
  over 4096 pixels, or can't be stored. The others are still added.
- A photo is known by its file name. The same name and bytes open it again, and the same name with
  other bytes is refused.
- What's in a file decides whether it's a PNG or a JPEG, whatever it's called. Names are compared
  exactly, so door.png and Door.png are two photos.
- **Remove**, in the list of photos, asks first, and then deletes the photo and its labels for good.
  It asks again if another tab has outlined more meanwhile. A tab that had the photo open says that
  it's gone, and goes back to the last scene.
- Labels are only ever shown or exported with the picture that they were drawn on, even with two
  tabs open. A photo keeps one image id, which no other picture in this browser has ever had. They
  start at 1001, and another browser gives out the same ones.
- Photos and scenes never share an export. The labelled photos go in the order that they were added.
- Any picture can be enlarged eight times, and until a pixel is as large as a scene's can be. While
  a photo's pixels are too small to see, borders are drawn without their steps, up to 1.5 pixels
  off.

### Classes

- You can add classes, and rename those that you added. They take ids from 10 up, are offered on
  every picture, and are never deleted. The first nine keep their names, ids and keys.
- A name is trimmed, and has 1 to 40 characters. It's refused if, ignoring case, it's another
  class's or "unnamed". Characters are counted as Unicode's code points, and accents make a name
  different.
- Ours work like the nine in duplicates, counts and marking, but have no keys.
- Adding or renaming a class never changes which class an object has, or any class's id. Undo covers
  neither.

### Crowded pictures

- Pointing at an item in Second look, or focusing one of its buttons, makes just its objects stand
  out, with no other overlap amber.
- No tag covers another. One that would shrinks to its number, or else is left out. The selected
  object's name comes first, then those that stand out, then the rest from front to back, and last
  the numbers on smaller pieces. An object that's wholly hidden has no tag.

## Exports

The JSON is laid out as in COCO, though it hasn't been tried with COCO's own tools. It has one
annotation for each object. Boxes are `[x, y, width, height]` from the top left, outlines are
`[x, y, x, y, …]`, and masks are COCO's uncompressed run lengths.

| Fields | What they hold |
|-|-|
| `object`, `category_id` | Its number in the picture, and its class, which is 0 if it's unnamed. |
| `whole_outline`, `whole_segmentation`, `whole_bbox`, `whole_area` | The whole shape. |
| `segmentation`, `bbox`, `area` | The visible part. If there's none, the box is all zeros. |
| `visible_pieces` | Each piece's area, box and outlines. A pixel is in the piece if an odd number of those enclose it, which allows for holes. |
| `hidden_percent` | How much of it other outlined objects cover. |
| `behind` | The objects that it was said to lie behind. |
| `order_guessed_with`, `likely_duplicate_of` | What still needs a second look. |

The JSON lists every class. Both files give the first nine in lower case, and ours as they were
typed. The CSV has the figures without the shapes. A scene's picture is a PNG without labels, and a
photo's is the file that was added.

## Speed

These were measured by slow/timings.py, in Chromium on four shared cores with no GPU, from the input
to the next frame. The photo is a JPEG of 4000 × 3000 and 4.5 MB. It has 60 ovals of 24 corners,
each 520 × 680, with 104 overlaps still to order.

| Step | Time |
|-|-|
| Each move of a drag | 90 ms as a rule, and 130 ms at worst |
| Dropping or naming an object | 0.3 s |
| Merging a duplicate | 0.2 s |
| Adding the photo | 0.8 s |
| Opening **Export**, and writing the JSON | 0.6 s and 0.8 s |

That's about 11 moves a second. Measured in the same way, a move in scene 30 takes 45 ms, and took
75 ms before photos were added. Large files and large objects are slower. With a PNG of 4096 × 4096
and 58 MB, and 60 objects that each cover most of it, adding the photo takes up to 8 s, a move 0.5
s, a new outline 2.6 s and the JSON 20 s. Among 60 objects of about that size, a merge takes 1.5 s,
as **Delete** does.

## The code

In site/src, rules/ has the pixels and the order, scenes/ draws the shelves, and exports/ writes the
files. None of those has a var or a view. state/ has the vars, and views/ has the markup. To follow
the main rules, read rules/order.stet and then rules/survey.stet. The longer proofs are in
rules/proofs/. state/folder.stet keeps tabs from giving out one id twice, which test/two_tabs.py
tries in real time.

The page uses Stet's look, icons, data table, code view, dialogs, tabs, toasts, tooltips, shortcuts,
gestures, undo, and uploads' button and drop zone. It leaves these:

- **uploads' queue** is for sending files to a server.
- **storage's slots and records** hold the labels, but not the photos or the classes, since they let
  the later of two tabs win.
- **extra/zoomable's frame** takes drags, double clicks and arrow keys, which drawing needs. Its
  zoom rules and its buttons are used.
- **extra/sortable** would order every pair of objects, where a labeller can only see the order of
  those that overlap.
- **extra/panes** would add little, since the picture has a fixed shape and already fits the window.
