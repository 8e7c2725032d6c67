# Shelf Outliner

A page for labelling overlapping goods on a shelf, to test a camera that counts them. You outline
each whole object, hidden part and all, and say what it lies behind. The page works out what's left
to see, and exports both shapes. It draws 36 scenes to practice on, from tidy to jumbled, and since
it knows what it drew, it can mark your work.

It's written in Stet, whose pages are experimental, and has only been tried in Chromium. There's no
server, and labels are saved in the browser. It doesn't open photos of your own.

    stet run --watch    # serves it on port 8080, and needs Node 22.15 or later
    stet prove          # proves the claims
    stet test           # runs the tests, which need Chromium
    stet release        # writes the site to site/dist

## How to use it

1. Press **Outline**, and click round an object or drag to trace it. Click the first corner to finish.
2. Choose its class.
3. For each object that it overlaps, press **behind** or **in front of**. The other button turns
   that pair round, and the same one takes it back.
4. Settle what's listed under **Second look**, and then **Check my work** or **Export**.

A selected outline can be dragged, whole or by its corners. **Visible parts** and **Pulled apart**
show what the labels add up to. The keyboard button lists the keys.

## The rules

| Rule | Proved | Only tested |
|-|-|-|
| Each pixel is visible for at most one object. | A pixel that's in any object is visible for exactly one that has it, and never shows through an object that was said to be in front. | Which pixels an outline encloses. |
| An object that's cut into pieces counts as one. | Each object has exactly one whole shape and one visible shape. | Splitting that shape into pieces, tracing their borders, and the counts on the page. |
| An ordering that would put an object behind itself is refused. | No chain of statements leads from an object back to itself. Adding a statement is refused only for a real loop, and then changes nothing. | The message, which statements are left when a pair is turned round or taken back, and loading saved labels. |
| Boxes are tight. | A box holds every pixel of its shape, and each side touches one. | |
| The hidden percentage is right. | An area is its number of pixels. A percentage is rounded to the nearest tenth, except that 0% and 100% are kept for none and all. | That it's taken from the right two areas. |

The proofs end at the rules in site/src/rules. Flagging, marking, the scenes, the exported files,
and all that the page shows and does are only tested. Of an exported picture, only the size is.

Where the brief is silent, the page goes by these:

- A pixel is in an object if its center is inside the outline. Corners stay inside the picture, and
  an outline with no pixel in it is refused. If an outline loops over itself, what it goes round
  twice is outside.
- Pixels that touch, even at a corner, are in one piece.
- Until you order an overlap, the page guesses, and starts with a new object at the back. It flags
  each guess that decides at least 1% of either object.
- Two outlines are likely duplicates if they share at least 70% of the pixels that either has,
  whatever their classes. **Keep both** lasts until one of them changes.
- Flags don't stop an export. They go in the files.
- In marking, each object earns its fit (the same share as for duplicates, from 40% up), less a
  quarter for the wrong class and a quarter for being wrongly in front. A missed or an extra object
  earns nothing, and the score is the average.
- Undo starts afresh when you change scenes or reload, or when another tab saves.

## Exports

The JSON is laid out as in COCO, though it hasn't been tried with COCO's own tools. It has one
annotation for each object. Boxes are `[x, y, width, height]` from the top left, outlines are
`[x, y, x, y, …]`, and masks are COCO's uncompressed run lengths.

| Fields | What they hold |
|-|-|
| `object`, `category_id` | Its number in the scene, and its class, which is 0 if it's unnamed. |
| `whole_outline`, `whole_segmentation`, `whole_bbox`, `whole_area` | The whole shape. |
| `segmentation`, `bbox`, `area` | The visible part. If there's none, the box is all zeros. |
| `visible_pieces` | Each piece's area, box and outlines. A pixel is in the piece if an odd number of those enclose it, which allows for holes. |
| `hidden_percent` | How much of it other outlined objects cover. |
| `behind` | The objects that it was said to lie behind. |
| `order_guessed_with`, `likely_duplicate_of` | What still needs a second look. |

The CSV has the figures without the shapes, and the PNG is the picture without labels.

## The code

In site/src, rules/ has the pixels and the order, scenes/ draws the shelves, and exports/ writes the
files. None of those has a var or a view. state/ has the vars, and views/ has the markup. To follow
the main rules, read rules/order.stet and then rules/survey.stet.

The page uses Stet's look, icons, data table, code view, dialogs, tabs, toasts, tooltips, shortcuts,
gestures and undo. It leaves these:

- **extra/zoomable's frame** takes drags, double clicks and arrow keys, which drawing needs. Its
  zoom rules and its buttons are used.
- **extra/sortable** would order every pair of objects, where a labeller can only see the order of
  those that overlap.
- **extra/panes** would add little, since the picture has a fixed shape and already fits the window.
