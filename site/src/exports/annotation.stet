// One object in the JSON. COCO's own fields describe its visible part, and the others are this
// page's. README.md lists them.
import json { Json }
import ../rules/geometry { Bounds }
import ../rules/mask { Mask, is_tight }
import ../rules/measures
import ../rules/order { Id, Link }
import ../rules/outline { Outline }
import ../rules/product { Product }
import ../rules/survey { Percent, is_rounded, shape_stays_inside, shown_by_one, shows_pixel }
import ./runs { RunLengths, gives_back, is_in, run_lengths }
import ./sheet { Entry, Sheet }

pub data Piece { area: Int, bbox: List<Int>, outlines: List<List<Int>> }

pub data Annotation {
  id: Int,
  image_id: Int,
  category_id: Int,
  object: Id,
  hidden_percent: Percent,
  behind: List<Id>,
  order_guessed_with: List<Id>,
  likely_duplicate_of: List<Id>,
  whole_area: Int,
  whole_bbox: List<Int>,
  whole_outline: List<Int>,
  area: Int,
  bbox: List<Int>,
  iscrowd: Int = 0,
  visible_pieces: List<Piece>,
  segmentation: RunLengths,
  whole_segmentation: RunLengths,
}

pub Annotation is Json

pub spec fn Annotation.describes(self, sheet: Sheet, entry: Entry) -> Bool {
  opaque

  (whole, visible) = (entry.shape.whole, entry.shape.visible)
  @image_id == sheet.picture.id()
    and @object == entry.shape.id
    and sheet.labels.objects.get(@object) is some(object)
    and @category_id == (if object.product is some(product) { product.id() } else { 0 })
    and lists_corners(@whole_outline, object.outline)
    and gives_back(@whole_segmentation, whole, sheet.labels.size)
    and gives_back(@segmentation, visible, sheet.labels.size)
    and @whole_area == whole.pixel_count()
    and @area == visible.pixel_count()
    and is_rounded(@hidden_percent, @whole_area - @area, @whole_area)
    and is_box_of(@whole_bbox, whole)
    and is_box_of(@bbox, visible)
    and @visible_pieces.map(it => it.area) == entry.figures.pieces.map(it => it.area)
    and (every other: Id {
      @likely_duplicate_of.has(other) == sheet.review.pairs_up(@object, other)
    })
    and every front: Id {
      @behind.has(front) == sheet.labels.order.links.has(Link { back: @object, front })
    }
}

spec fn lists_corners(numbers: [Int], outline: Outline) -> Bool {
  numbers == outline.corners.flat_map(corner => [Int(corner.x), Int(corner.y)])
}

spec fn is_box_of(numbers: [Int], pixels: Mask) -> Bool {
  (numbers == [0, 0, 0, 0] and is_tight(none, pixels)) or any box: Bounds {
    is_tight(box, pixels)
      and numbers == [box.left, box.top, box.right - box.left, box.bottom - box.top]
  }
}

// What the team must never find in a file: a pixel of one picture that's visible for two objects.
pub proof fn no_pixel_is_exported_twice(
  sheet: Sheet,
  one: Annotation,
  other: Annotation,
  x: Int,
  y: Int,
) {
  require any entry in sheet.entries { one.describes(sheet, entry) }
  require any entry in sheet.entries { other.describes(sheet, entry) }
  require 0 <= x < sheet.labels.size.width, 0 <= y < sheet.labels.size.height

  spec position = x * sheet.labels.size.height + y
  claim if is_in(one.segmentation.counts, position) and is_in(other.segmentation.counts, position) {
    one.object == other.object
  }

  reads_as_labelled(sheet, one, x, y)
  reads_as_labelled(sheet, other, x, y)
  shown_by_one(sheet.labels, one.object, other.object, x, y)
}

// The visible mask in a file has just the pixels that the labels leave showing.
proof fn reads_as_labelled(sheet: Sheet, annotation: Annotation, x: Int, y: Int) {
  require any entry in sheet.entries { annotation.describes(sheet, entry) }
  require 0 <= x < sheet.labels.size.width, 0 <= y < sheet.labels.size.height
  claim is_in(annotation.segmentation.counts, x * sheet.labels.size.height + y)
    == shows_pixel(sheet.labels, annotation.object, x, y)
}

pub fn annotate(id: Int, sheet: Sheet, entry: Entry) -> Annotation {
  proved require entry.is_true_to(sheet.labels)
  claim result.id == id and result.describes(sheet, entry)

  proof shape_stays_inside(entry.shape, sheet.labels)
  figures = entry.figures
  Annotation {
    id,
    image_id: sheet.picture.id(),
    category_id: category_of(figures.product),
    object: figures.id,
    hidden_percent: figures.hidden,
    behind: sheet.labels.order.said_in_front_of(figures.id),
    order_guessed_with: sheet.review.guessed_with(figures.id),
    likely_duplicate_of: sheet.review.duplicates_of(figures.id),
    whole_area: figures.whole_area,
    whole_bbox: bbox(figures.whole_box),
    whole_outline: flat(figures.outline),
    area: figures.visible_area,
    bbox: bbox(figures.visible_box),
    visible_pieces: figures.pieces.map(describe_piece),
    segmentation: run_lengths(entry.shape.visible, sheet.labels.size),
    whole_segmentation: run_lengths(entry.shape.whole, sheet.labels.size),
  }
}

fn describe_piece(piece: measures.Piece) -> Piece {
  Piece { area: piece.area, bbox: bbox(piece.box), outlines: piece.rings.map(flat) }
}

fn category_of(product: Product?) -> Int { product.map(it => it.id()) else 0 }

// COCO's tools give an empty mask a box of zeros.
fn bbox(bounds: Bounds?) -> List<Int> {
  box = bounds else return [0, 0, 0, 0]
  [box.left, box.top, box.width(), box.height()]
}

fn flat(outline: Outline) -> List<Int> {
  outline.corners.flat_map(corner => [Int(corner.x), Int(corner.y)])
}
