# Shelf Outliner

Shelf Outliner is a page for labelling overlapping goods on a shelf, to test a camera that counts
them. You outline each whole object, hidden part and all, and say what it lies behind. The page
works out what's left to see, and exports both shapes. You can label your own photos, or practice on
36 scenes that the page draws and can mark.

## Start it

    stet run --watch    # serves the page on port 8080, and needs Node 22.15 or later
    stet prove          # proves the claims
    stet test           # runs the tests, which need Chromium, and with --scripts Python 3
    stet release        # writes the site to site/dist

The page is written in Stet. It has no server, and saves your work in the browser. Serve it by https
or from localhost, since it refuses to store photos and classes anywhere else.

## Label a picture

1. Press **Add photos**, drop some anywhere in the window, or pick a scene. The button with the
   picture's name lists both.
2. Press **Outline**, and click round an object or drag to trace it. Click the first corner to
   finish. You can then drag the outline or its corners.
3. Choose the object's class. **Classes** adds your own.
4. For each object that it overlaps, press **behind** or **in front of**. The same button takes that
   back.
5. Settle what's listed under **Second look**. For a likely duplicate, you can **Delete** one
   outline, **Keep both** or **Merge** them.
6. Press **Export**, or on a scene **Check my work**.

**Visible parts** and **Pulled apart** show what your labels add up to. The keyboard button lists
the keys.

### An example

This labels a bottle that stands in front of a baguette. It uses keys, so that your figures will be
exactly these. Keep the pointer off the picture, and read ×6 as six presses.

In a new browser, press **Next scene** to reach scene 2, which has no labels. These keys outline a
rectangle of 60 × 20 and call it a baguette:

    O Shift+Left Space Shift+Right×6 Space Shift+Down×2 Space Shift+Left×6 Space Enter 9

These outline one of 20 × 40 across it, and call it a bottle:

    O Shift+Right Shift+Down Space Shift+Up×4 Space Shift+Right×2 Space Shift+Down×4 Space Enter 1

Second look asks "Does Bottle 2 lie behind Baguette 1?" Press **No, in front**, then **Export**, and
then **Summary (CSV)**. You get scene-02.csv:

    picture,object,class,hidden_percent,pieces,behind,whole_area,whole_x,whole_y,whole_width,whole_height,visible_area,visible_x,visible_y,visible_width,visible_height,order_guessed_with,likely_duplicate_of
    scene-02.png,1,baguette,33.3,2,2,1200,470,300,60,20,800,470,300,60,20,,
    scene-02.png,2,bottle,0.0,1,,800,480,290,20,40,800,480,290,20,40,,

The bottle hides 400 of the baguette's 1,200 pixels and cuts it into two pieces, but it's still one
object. site/src/readme.tests follows this example.

## The rules: what's proved, and what's only tested

A *statement* is your saying that one object lies behind another. A picture's *labels* are its
outlines, their classes and your statements.

The proofs go from a picture's labels to its shapes and figures, and on to the text of the JSON and
the CSV. What the page draws and says, and what its buttons and keys do, is only tested. The proofs
take Stet's JSON, CSV and Unicode libraries at their word, and don't say that there's time or memory
to reach an answer. Ranges that aren't proved, such as that a new outline is in the picture, are
checked on every call.

### Shapes and order

These are proved:

- An object has just the pixels whose centers are inside its outline, and an outline with none is
  refused. No corner, pixel or box is outside the size that the labels have for their picture.
- Each outlined pixel is visible for exactly one object, and never shows through one that you said
  is in front. That holds too for the shapes that the page reuses after a change.
- An object that's cut into pieces still has one visible shape, which the pieces add up to. Each
  piece is one joined patch, and no two touch, even at a corner.
- A box holds every pixel of its shape, and each side touches one.
- The hidden percentage is the share of the whole shape that isn't visible. It's rounded to a tenth,
  except that 0% and 100% are kept for none and all.
- No statements can put an object behind itself. One is refused only if it would make such a loop,
  and then nothing changes.
- Ordering a pair, taking that back, or adding, reshaping or naming an object changes no other
  statement, outline or class. Deleting an object takes only its own statements with it.

The outlines round the pieces, and the pieces' order, are only tested. So is guessing. Until you
order an overlap, the page guesses, and starts with a new object at the back. Second look lists
unnamed objects, and each guess that decides at least 1% of either object, unless the pair is a
likely duplicate.

### Duplicates and merging

These are proved:

- Two outlines are flagged as likely duplicates just when they share at least 70% of the pixels that
  either has, or have the same class and at least 90% of one lies inside the other. Each share is
  rounded to a tenth first. An unnamed object has the same class as nothing.
- **Keep both** drops the flag just until one of the two is moved, reshaped, deleted or merged into
  another.
- In a merge, the object with the larger whole area stays, or the lower number if they're equal. It
  keeps its outline and its class, or takes the other's class if it had none.
- It then has just the statements that either had with a third object. Other outlines, classes and
  statements stay as they were.
- A merge is refused only if statements put a third object between the two, and then nothing
  changes.

These are only tested:

- A pair is listed once, with its reason and share, and as alike if it meets both rules.
- After a merge, a statement that both had is kept once, and the other's number isn't used again.
  What's taken over counts as if you had just said it, so a guessed order can change.
- The merged object is selected, a message says which went into which, and one Undo brings back
  both. A refusal spells out the chain of statements.

### Classes

The page comes with nine classes, which have the ids and keys 1 to 9. Yours take ids from 10 up, can
be renamed, and work like the nine on every picture, but have no keys.

These are proved:

- No two classes have the same id, and none is deleted. A new one goes last, and renaming one
  changes no other.
- A name is accepted just when, trimmed, it has 1 to 40 code points, isn't all white space and
  Unicode's default-ignorable characters, and isn't taken.

These are only tested:

- A name is taken if it's another class's, "unnamed" or "Object". That ignores case and ignorable
  characters, and counts a run of white space as one space, but accents make a name different. An
  accepted name keeps all of these.
- A name that's already saved stays, even if it would be refused now.
- The first nine keep their ids, an id gives the right name, and no change to the classes changes
  which one an object has.

### Photos

It's proved that no two photos have the same name or id, that none has a scene's id, and that no id
is given out again. Adding or removing one leaves the others as they were, in order.

These are only tested:

- The page takes PNG and JPEG files, judged by their contents, and opens the first that it accepts.
  It names each file that's unreadable, has a side over 4096 pixels or can't be stored, and still
  adds the others.
- It counts the files that are on disk or refused, of all that were chosen meanwhile. The last count
  stays until you open another picture or add more.
- A photo is known by its exact file name. The same name and bytes open it again, and the same name
  with other bytes is refused. Ids start at 1001.
- A photo is labelled upright, in its own pixels, by the same rules as a scene.
- **Remove** asks, and then deletes the photo and its labels for good. It asks again if another tab
  has outlined more meanwhile. A tab that had the photo open says so, and goes back to the last
  scene.

### Marking

It's proved that **Check my work** matches no outline or object twice, and none with a fit below
40%. It calls an order wrong only if your statements put it that way, directly or through a chain,
or if Second look lists the pair.

The rest is only tested, and so are the scenes themselves. An object's fit is the share of pixels
that it has in common with your outline. It earns that, less a quarter for the wrong class and a
quarter for being wrongly in front. A missed or an extra object earns nothing, and the score is the
average. Of two outlines that fit equally, to a tenth, the one in front is marked.

### What the picture shows

It's proved that no two tags overlap as they're laid out, that the first is never shrunk, and that
another is left out only if even its number would come within a pixel of another tag.

These are only tested:

- A tag shrinks to its number only when it has to. The selected object's comes first, then those
  that stand out, then the rest from front to back, and last the numbers on smaller pieces. A wholly
  hidden object has none.
- Pointing at an item in Second look, or focusing one of its buttons, makes just its objects stand
  out.
- Any picture can be enlarged eight times, and until a pixel is as large as a scene's can be. While
  pixels are too small to see, borders are drawn up to 1.5 pixels off.

### Saving and Undo

These are only tested:

- Labels are only ever shown or exported with the picture that they were drawn on, even with two
  tabs open.
- An unfinished outline stays with its picture until you finish or cancel it. It isn't saved, so the
  browser asks before you leave.
- Undo starts afresh when you change pictures or reload, or when another tab saves any picture. It
  doesn't cover a canceled outline, or adding and renaming classes.
- Saved labels are checked as they're loaded. If they have a loop, don't order each object once or
  don't fit the picture, it starts afresh, and its next change copies them to `unread/` in storage.
- If the list of photos or of classes can't be read, the page says so, and refuses to change it.

### Exports

The JSON is laid out as in COCO, with one annotation for each object. Boxes are
`[x, y, width, height]` from the top left, outlines are `[x, y, x, y, …]`, and masks are COCO's
uncompressed run lengths. The CSV has the figures without the shapes.

| Fields | What they hold |
|-|-|
| `object`, `category_id` | Its number in the picture, and its class, which is 0 if it's unnamed. |
| `whole_outline`, `whole_segmentation`, `whole_bbox`, `whole_area` | The whole shape. |
| `segmentation`, `bbox`, `area` | The visible part. If there's none, the area and the box are zeros, so expect the camera to count only those whose `area` is above 0. |
| `visible_pieces` | Each piece's area, box and outlines. A pixel is in the piece if an odd number of those enclose it, which allows for holes. |
| `hidden_percent` | How much of it other outlined objects cover. |
| `behind` | The objects that it was said to lie behind. |
| `order_guessed_with`, `likely_duplicate_of` | What still needs a second look, which never stops an export. |

These are proved:

- The JSON lists each picture with its id, name and size, and every class with its id. Each object
  has exactly one annotation, with an id of its own, and the table's fields are true to the labels,
  apart from those that are named below. That holds for any number of pictures, so long as the
  workers hand back each picture's part in order and the browser joins the parts.
- The CSV has a row for each object of the pictures that the workers hand back. That has the right
  picture, number, class, hidden percentage, count of pieces, areas and likely duplicates.

These are only tested:

- The workers and the browser do their part. If the workers' script can't be loaded, the page does
  their work itself.
- The guessed orders, each piece's box and outlines, and the CSV's boxes and `behind` are right. So
  are the names of fields, files and classes, with the first nine in lower case and yours as typed.
- A photo is given back byte for byte, and a scene as a PNG without labels. Three scenes' colors are
  sampled, away from edges, but the lettering and curved marks aren't checked.
- Photos and scenes never share an export, and photos go in the order that they were added.
- Scene 1 starts with sample labels. **Include every labelled scene** leaves it out, and says so,
  while its outlines, classes and statements are just the sample's. It can be exported alone.
- A file holds the labels and classes as they were when its button was pressed, so you can go on
  working while the page counts the pictures that are done. Files come in the order asked for, and
  asking again for one that's on its way, with nothing changed, doesn't give a second.
- If a file can't be made, or a photo is removed before its turn, the page names it and gives no
  part of it. The other pictures still come.
- The dialog counts what needs a second look and previews the CSV, and its buttons don't wait for
  that. The preview takes in no more pictures once it has 1,000 objects, and then says so.

## Known limits

- The browser may clear its storage, and an export can't be read back in.
- Two tabs that change one picture at nearly the same moment can lose a change, without a message.
- The browser doesn't ask if you leave while photos are being added or files are being made. Those
  that aren't done are dropped.
- A picture whose saved labels can't be read is left out of an export of every picture, without a
  word. The warning shows only while that picture is open.
- If the browser renames a photo as it downloads, as by turning a colon into `_`, the JSON's
  `file_name` no longer finds it.
- No field says that a JPEG is turned. Its labels are upright and its file is unchanged, so a tool
  that ignores the turn will misplace the masks.
- A class or a photo whose name starts with `=` goes into the CSV as it is, and a spreadsheet may
  take it for a formula.
- Each browser gives out the same ids for photos and classes, so two labellers' exports can't simply
  be joined.
- What an outline goes round twice is outside it, so tracing an object twice leaves only slivers,
  with no flag.
- Names whose letters merely look alike, such as a Latin C and a Cyrillic С, count as different.
- Stet's pages are experimental. This one has only been tried in Chromium, and its JSON hasn't been
  tried with COCO's own tools.

## Speed

The scripts in slow/ measured these in Chromium, on four shared cores with no GPU. A crowded photo
is 4000 × 3000, with 60 overlapping ovals.

| Step | Time |
|-|-|
| Each move of a drag on a crowded photo | 90 ms |
| Dropping, naming or merging an object there | 0.3 s |
| Writing its JSON | 1 s |
| Writing the JSON of 200 such photos, which is 268 MB | 60 s, while the page goes on answering |
| Adding 1,000 PNGs of 640 × 480 | 50 to 85 s, and over twice that while their list is showing |

Large objects are slower. With 60 that each cover most of a photo of 4096 × 4096, a move takes 0.5 s
and the JSON 20 s.

## The code

In site/src, rules/ has the pixels and the order, scenes/ draws the shelves, and exports/ writes the
files. None of those has a var or a view. state/ has the vars, and views/ has the markup. Start with
rules/order.stet, rules/survey.stet and exports/coco.stet. The longer proofs are in rules/proofs/
and exports/proofs/. The page tests share steps.tests, and the scripts in test/ try what needs real
time, such as tabs that race for an id.

The page uses Stet's look, icons, data table, code view, dialogs, tabs, toasts, tooltips, shortcuts,
gestures, undo, and uploads' button and drop zone. It leaves these:

- **uploads' queue** is for sending files to a server.
- **storage's slots and records** hold the labels, but not the photos or the classes, since they let
  the later of two tabs win. state/folder.stet holds those.
- **extra/zoomable's frame** takes drags, double clicks and arrow keys, which drawing needs. Its
  zoom rules and its buttons are used.
- **extra/sortable** would order every pair of objects, where a labeller can only see the order of
  those that overlap.
- **extra/panes** would add little, since the picture has a fixed shape and already fits the window.
