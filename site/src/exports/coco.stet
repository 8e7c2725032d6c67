// Labels as JSON, laid out as in the COCO dataset. COCO's own fields describe the visible part of
// an object, and the others are this page's. README.md lists them.
import json { Json }
import ../rules/geometry { Bounds, height, width }
import ../rules/mask { Mask }
import ../rules/measures
import ../rules/order { Id }
import ../rules/outline { Outline }
import ../rules/product { Product }
import ../rules/survey { Percent }
import ./sheet { Entry, Sheet, no_class, picture_name }

pub data Dataset { images: List<Image>, categories: List<Category>, annotations: List<Annotation> }
pub Dataset is Json

pub data Image { id: Int, file_name: Text, width: Int, height: Int }
pub data Category { id: Int, name: Text }
pub data RunLengths { size: List<Int>, counts: List<Int> }
pub data Piece { area: Int, bbox: List<Int>, outlines: List<List<Int>> }

pub data Annotation {
  id: Int,
  image_id: Int,
  category_id: Int,
  object: Id,
  hidden_percent: Percent,
  behind: List<Id>,
  order_guessed_with: List<Id>,
  likely_duplicate_of: List<Id>,
  whole_area: Int,
  whole_bbox: List<Int>,
  whole_outline: List<Int>,
  area: Int,
  bbox: List<Int>,
  iscrowd: Int = 0,
  visible_pieces: List<Piece>,
  segmentation: RunLengths,
  whole_segmentation: RunLengths,
}

pub fn write(sheets: [Sheet]) -> Text {
  images =
    sheets.map(it => Image { id: it.number, file_name: picture_name(it.number), width, height })
  var annotations = List<Annotation>()
  for sheet in sheets {
    for entry in sheet.entries {
      annotations.push(annotate(annotations.size + 1, sheet, entry))
    }
  }

  var categories =
    Product.all.map(product => Category { id: category_of(product), name: product.name })
  if annotations.any(it => it.category_id == 0) {
    categories.push(Category { id: 0, name: no_class })
  }

  json.encode(Dataset { images, categories, annotations })
}

fn annotate(id: Int, sheet: Sheet, entry: Entry) -> Annotation {
  figures = entry.figures
  Annotation {
    id,
    image_id: sheet.number,
    category_id: category_of(figures.product),
    object: figures.id,
    hidden_percent: figures.hidden,
    behind: sheet.labels.order.said_in_front_of(figures.id),
    order_guessed_with: sheet.review.guessed_with(figures.id),
    likely_duplicate_of: sheet.review.duplicates_of(figures.id),
    whole_area: figures.whole_area,
    whole_bbox: bbox(figures.whole_box),
    whole_outline: flat(figures.outline),
    area: figures.visible_area,
    bbox: bbox(figures.visible_box),
    visible_pieces: figures.pieces.map(describe_piece),
    segmentation: run_lengths(entry.shape.visible),
    whole_segmentation: run_lengths(entry.shape.whole),
  }
}

fn describe_piece(piece: measures.Piece) -> Piece {
  Piece { area: piece.area, bbox: bbox(piece.box), outlines: piece.rings.map(flat) }
}

fn category_of(product: Product?) -> Int { product.map(it => Int(it) + 1) else 0 }

// COCO's tools give an empty mask a box of zeros.
fn bbox(bounds: Bounds?) -> List<Int> {
  box = bounds else return [0, 0, 0, 0]
  [box.left, box.top, box.width(), box.height()]
}

fn flat(outline: Outline) -> List<Int> {
  outline.corners.flat_map(corner => [Int(corner.x), Int(corner.y)])
}

// COCO goes down each column in turn, and counts the pixels that are out, then in, then out again.
spec fn gives_back(runs: RunLengths, pixels: Mask) -> Bool {
  runs.size == [height, width]
    and runs.counts.all(count => count >= 0)
    and runs.counts.sum() == width * height
    and every x in 0..width {
      every y in 0..height { is_in(runs.counts, x * height + y) == pixels.has(x, y) }
    }
}

// Whether a position falls in the second run, or the fourth, and so on.
spec fn is_in(counts: [Int], position: Int) -> Bool {
  if counts.is_empty() { return false }
  earlier = counts[..counts.size - 1]
  if position < earlier.sum() { return is_in(earlier, position) }
  position < counts.sum() and counts.size % 2 == 0
}

fn run_lengths(pixels: Mask) -> RunLengths {
  claim gives_back(result, pixels)

  var counts = List<Int>(), counted = 0
  box = pixels.bounds() else Bounds { left: 0, top: 0, right: 0, bottom: 0 }
  for x in box.left..box.right {
    invariant is_counted_to(x * height, counts, counted, pixels)

    for y in box.top..box.bottom {
      invariant is_counted_to(x * height + y, counts, counted, pixels)

      if not pixels.has(x, y) { continue }
      position = x * height + y
      add_pixel(edit counts, position - counted)
      counted = position + 1
    }
  }

  if counted < width * height { counts.push(width * height - counted) }
  RunLengths { size: [height, width], counts }
}

// Adds `gap` pixels that are out, and then one that's in.
fn add_pixel(edit counts: List<Int>, gap: Int) {
  proved require gap >= 0 and counts.size % 2 == 0 and counts.all(count => count >= 0)
  spec added = (old counts).sum() + gap
  claim counts.size % 2 == 0 and counts.all(count => count >= 0) and counts.sum() == added + 1
  claim every position: Int {
    is_in(counts, position) == (position == added or is_in(old counts, position))
  }

  if counts.is_empty() or gap > 0 {
    counts.push(gap)
    counts.push(1)
  } else {
    counts[counts.size - 1] += 1
  }
}

spec fn is_counted_to(end: Int, counts: [Int], counted: Int, pixels: Mask) -> Bool {
  counts.size % 2 == 0
    and counts.all(count => count >= 0)
    and counts.sum() == counted
    and counted <= end
    and every x in 0..width {
      every y in 0..height {
        is_in(counts, x * height + y) == (x * height + y < end and pixels.has(x, y))
      }
    }
}
