// Labels as JSON, laid out as in the COCO dataset. COCO's own fields describe the visible part of
// an object, and the others are this page's. README.md lists them.
import json { Json }
import ../rules/classes { Classes, no_class }
import ../rules/geometry { Bounds, Dimensions }
import ../rules/mask { Mask, is_tight }
import ../rules/measures
import ../rules/order { Id, Link }
import ../rules/outline { Outline }
import ../rules/product { Product }
import ../rules/survey {
  Percent, is_rounded, shape_stays_inside, shown_by_one, shows_pixel, stays_inside,
}
import ./sheet { Entry, Sheet, Source }

part proofs/coco

pub data Image { id: Int, file_name: Text, width: Int, height: Int }
pub Image is Json

pub data Category { id: Int, name: Text }
pub Category is Json

pub data RunLengths { size: List<Int>, counts: List<Int> }
pub data Piece { area: Int, bbox: List<Int>, outlines: List<List<Int>> }

pub data Annotation {
  id: Int,
  image_id: Int,
  category_id: Int,
  object: Id,
  hidden_percent: Percent,
  behind: List<Id>,
  order_guessed_with: List<Id>,
  likely_duplicate_of: List<Id>,
  whole_area: Int,
  whole_bbox: List<Int>,
  whole_outline: List<Int>,
  area: Int,
  bbox: List<Int>,
  iscrowd: Int = 0,
  visible_pieces: List<Piece>,
  segmentation: RunLengths,
  whole_segmentation: RunLengths,
}

pub Annotation is Json

// A file can be too large for the page to hold, so it's written in parts: the opening, a part for
// each picture, and the closing. `first_ids` has the id of each picture's first annotation.
pub data Plan { opening: Text, first_ids: List<Int> }

pub const closing = "]}"

// However many pictures there are, their parts add up to a file that's true to them all.
pub proof fn parts_make_the_file(
  sources: [Source],
  classes: Classes,
  planned: Plan,
  sheets: [Sheet],
  parts: [Text],
) {
  require planned.is_for(sources, classes)
  require sheets.size == sources.size and parts.size == sources.size
  require every at, sheet in sheets {
    sheet.picture == sources[at].picture
      and identical(sheet.labels, sources[at].labels)
      and is_part(parts[at], sheet, planned.first_ids[at])
  }

  claim is_file_of(
    planned.opening.bytes + parts.flat_map(it => it.bytes) + closing.bytes,
    sources,
    classes,
    sheets,
  )

  prove every at in 0..=sheets.size {
    sources[..at].sum(it => it.object_count()) == sheets[..at].sum(it => it.entries.size)
  }

  parts_join(sheets, parts)
}

spec fn is_file_of(text: [u8], sources: [Source], classes: Classes, sheets: [Sheet]) -> Bool {
  any opening: Text, all: Listing {
    text == opening.bytes + listed(all.written) + "]}".bytes
      and opens(opening, sources, classes)
      and are_annotations_of(all.written.map(it => it.annotation), sheets)
  }
}

pub fn plan(sources: [Source], classes: Classes) -> Plan {
  claim result.is_for(sources, classes)

  var first_ids = List<Int>(), next_id = 1
  for done, source in sources {
    invariant next_id == 1 + sources[..done].sum(it => it.object_count())

    first_ids.push(next_id)
    next_id += source.object_count()
  }

  Plan { opening: write_opening(sources, classes), first_ids }
}

spec fn Plan.is_for(self, sources: [Source], classes: Classes) -> Bool {
  opens(@opening, sources, classes)
    and @first_ids.size == sources.size
    and every at, id in @first_ids { id == 1 + sources[..at].sum(it => it.object_count()) }
}

fn write_opening(sources: [Source], classes: Classes) -> Text {
  claim opens(result, sources, classes)

  var categories =
    classes.all().map(it => Category { id: it.id(), name: classes.exported_name(it) })
  if sources.any(it => it.labels.objects.any((_, object) => object.product is none)) {
    categories.push(Category { id: 0, name: no_class })
  }

  `{"images":`
    + json.encode(sources.map(image_of))
    + `,"categories":`
    + json.encode(categories)
    + `,"annotations":[`
}

spec fn opens(text: [u8], sources: [Source], classes: Classes) -> Bool {
  any images: List<Image>, categories: List<Category>, first: Text, second: Text {
    text == `{"images":` + first + `,"categories":` + second + `,"annotations":[`
      and json.spells(first, images)
      and json.spells(second, categories)
      and images.map(it => (it.id, it.file_name, it.width, it.height)) == sources.map(identity)
      and lists_classes(categories, classes)
  }
}

spec fn identity(source: Source) -> (Int, Text, Int, Int) {
  picture = source.picture
  (picture.id(), picture.file_name(), picture.size().width, picture.size().height)
}

spec fn lists_classes(categories: [Category], classes: Classes) -> Bool {
  every at, product in classes.all() {
    categories.get(at) is some(category)
      and category.id == product.id()
      and category.name == classes.exported_name(product)
  }
}

fn image_of(source: Source) -> Image {
  Dimensions { width, height } = source.labels.size
  Image { id: source.picture.id(), file_name: source.picture.file_name(), width, height }
}

pub fn write_part(sheet: Sheet, first_id: Int) -> Text {
  claim is_part(result, sheet, first_id)

  var text = "", written: ProofOnly<List<Written>> = proof_only([])
  for done, entry in sheet.entries {
    invariant text == listed(written) and written.size == done
    invariant are_written(written, sheet, first_id)

    annotation = annotate(first_id + done, sheet, entry)
    spelled = json.encode(annotation)
    if annotation.id > 1 { text.add(",") }
    text.add(spelled)
    written = proof_only(written + [Written { annotation, text: spelled }])
  }

  text
}

// An annotation and its JSON.
spec type Written { annotation: Annotation, text: [u8] }
  claim json.spells(@text, @annotation)

// A comma comes before each annotation but the file's first.
spec fn listed(written: [Written]) -> [u8] {
  written.flat_map(it => if it.annotation.id > 1 { ",".bytes + it.text } else { it.text })
}

spec fn is_part(text: [u8], sheet: Sheet, first_id: Int) -> Bool {
  any written: [Written] {
    text == listed(written)
      and written.size == sheet.entries.size
      and are_written(written, sheet, first_id)
  }
}

spec fn are_written(written: [Written], sheet: Sheet, first_id: Int) -> Bool {
  written.size <= sheet.entries.size and every at, it in written {
    it.annotation.id == first_id + at and it.annotation.describes(sheet, sheet.entries[at])
  }
}

// A file's annotations, which may be more than a list can hold.
spec data Listing { written: List<Written> }

// There's one annotation for each object of each sheet, and no two have the same id.
spec fn are_annotations_of(annotations: [Annotation], sheets: [Sheet]) -> Bool {
  annotations.map(it => (it.image_id, it.object))
      == sheets.flat_map(sheet => objects_of(sheet.picture.id(), sheet.entries))
    and are_all_true(annotations, sheets)
}

spec fn objects_of(image: Int, entries: [Entry]) -> [(Int, Id)] {
  entries.map(entry => (image, entry.shape.id))
}

spec fn are_all_true(annotations: [Annotation], sheets: [Sheet]) -> Bool {
  every at, annotation in annotations {
    annotation.id == at + 1 and any sheet in sheets {
      any entry in sheet.entries { annotation.describes(sheet, entry) }
    }
  }
}

spec fn Annotation.describes(self, sheet: Sheet, entry: Entry) -> Bool {
  opaque

  (whole, visible) = (entry.shape.whole, entry.shape.visible)
  @image_id == sheet.picture.id()
    and @object == entry.shape.id
    and sheet.labels.objects.get(@object) is some(object)
    and @category_id == (if object.product is some(product) { product.id() } else { 0 })
    and lists_corners(@whole_outline, object.outline)
    and gives_back(@whole_segmentation, whole, sheet.labels.size)
    and gives_back(@segmentation, visible, sheet.labels.size)
    and @whole_area == whole.pixel_count()
    and @area == visible.pixel_count()
    and is_rounded(@hidden_percent, @whole_area - @area, @whole_area)
    and is_box_of(@whole_bbox, whole)
    and is_box_of(@bbox, visible)
    and @visible_pieces.map(it => it.area) == entry.figures.pieces.map(it => it.area)
    and (every other: Id {
      @likely_duplicate_of.has(other) == sheet.review.pairs_up(@object, other)
    })
    and every front: Id {
      @behind.has(front) == sheet.labels.order.links.has(Link { back: @object, front })
    }
}

spec fn lists_corners(numbers: [Int], outline: Outline) -> Bool {
  numbers == outline.corners.flat_map(corner => [Int(corner.x), Int(corner.y)])
}

spec fn is_box_of(numbers: [Int], pixels: Mask) -> Bool {
  (numbers == [0, 0, 0, 0] and is_tight(none, pixels)) or any box: Bounds {
    is_tight(box, pixels)
      and numbers == [box.left, box.top, box.right - box.left, box.bottom - box.top]
  }
}

// What the team must never find in a file: a pixel of one picture that's visible for two objects.
pub proof fn no_pixel_is_exported_twice(
  sheet: Sheet,
  one: Annotation,
  other: Annotation,
  x: Int,
  y: Int,
) {
  require any entry in sheet.entries { one.describes(sheet, entry) }
  require any entry in sheet.entries { other.describes(sheet, entry) }
  require 0 <= x < sheet.labels.size.width, 0 <= y < sheet.labels.size.height

  spec position = x * sheet.labels.size.height + y
  claim if is_in(one.segmentation.counts, position) and is_in(other.segmentation.counts, position) {
    one.object == other.object
  }

  reads_as_labelled(sheet, one, x, y)
  reads_as_labelled(sheet, other, x, y)
  shown_by_one(sheet.labels, one.object, other.object, x, y)
}

// The visible mask in a file has just the pixels that the labels leave showing.
proof fn reads_as_labelled(sheet: Sheet, annotation: Annotation, x: Int, y: Int) {
  require any entry in sheet.entries { annotation.describes(sheet, entry) }
  require 0 <= x < sheet.labels.size.width, 0 <= y < sheet.labels.size.height
  claim is_in(annotation.segmentation.counts, x * sheet.labels.size.height + y)
    == shows_pixel(sheet.labels, annotation.object, x, y)
}

fn annotate(id: Int, sheet: Sheet, entry: Entry) -> Annotation {
  proved require entry.is_true_to(sheet.labels)
  claim result.id == id and result.describes(sheet, entry)

  proof shape_stays_inside(entry.shape, sheet.labels)
  figures = entry.figures
  Annotation {
    id,
    image_id: sheet.picture.id(),
    category_id: category_of(figures.product),
    object: figures.id,
    hidden_percent: figures.hidden,
    behind: sheet.labels.order.said_in_front_of(figures.id),
    order_guessed_with: sheet.review.guessed_with(figures.id),
    likely_duplicate_of: sheet.review.duplicates_of(figures.id),
    whole_area: figures.whole_area,
    whole_bbox: bbox(figures.whole_box),
    whole_outline: flat(figures.outline),
    area: figures.visible_area,
    bbox: bbox(figures.visible_box),
    visible_pieces: figures.pieces.map(describe_piece),
    segmentation: run_lengths(entry.shape.visible, sheet.labels.size),
    whole_segmentation: run_lengths(entry.shape.whole, sheet.labels.size),
  }
}

fn describe_piece(piece: measures.Piece) -> Piece {
  Piece { area: piece.area, bbox: bbox(piece.box), outlines: piece.rings.map(flat) }
}

fn category_of(product: Product?) -> Int { product.map(it => it.id()) else 0 }

// COCO's tools give an empty mask a box of zeros.
fn bbox(bounds: Bounds?) -> List<Int> {
  box = bounds else return [0, 0, 0, 0]
  [box.left, box.top, box.width(), box.height()]
}

fn flat(outline: Outline) -> List<Int> {
  outline.corners.flat_map(corner => [Int(corner.x), Int(corner.y)])
}

// COCO goes down each column in turn, and counts the pixels that are out, then in, then out again.
spec fn gives_back(runs: RunLengths, pixels: Mask, size: Dimensions) -> Bool {
  (width, height) = (Int(size.width), Int(size.height))
  runs.size == [height, width]
    and runs.counts.all(count => count >= 0)
    and runs.counts.sum() == width * height
    and every x in 0..width {
      every y in 0..height { is_in(runs.counts, x * height + y) == pixels.has(x, y) }
    }
}

// Whether a position falls in the second run, or the fourth, and so on.
spec fn is_in(counts: [Int], position: Int) -> Bool {
  if counts.is_empty() { return false }
  earlier = counts[..counts.size - 1]
  if position < earlier.sum() { return is_in(earlier, position) }
  position < counts.sum() and counts.size % 2 == 0
}

fn run_lengths(pixels: Mask, size: Dimensions) -> RunLengths {
  proved require stays_inside(pixels, size)
  claim gives_back(result, pixels, size)

  (width, height) = (Int(size.width), Int(size.height))
  var counts = List<Int>(), counted = 0
  box = pixels.bounds() else Bounds { left: 0, top: 0, right: 0, bottom: 0 }
  for x in box.left..box.right {
    invariant is_counted_to(x * height, counts, counted, pixels, size)

    for y in box.top..box.bottom {
      invariant is_counted_to(x * height + y, counts, counted, pixels, size)

      if not pixels.has(x, y) { continue }
      position = x * height + y
      add_pixel(edit counts, position - counted)
      counted = position + 1
    }
  }

  if counted < width * height { counts.push(width * height - counted) }
  RunLengths { size: [height, width], counts }
}

// Adds `gap` pixels that are out, and then one that's in.
fn add_pixel(edit counts: List<Int>, gap: Int) {
  proved require gap >= 0 and counts.size % 2 == 0 and counts.all(count => count >= 0)
  spec added = (old counts).sum() + gap
  claim counts.size % 2 == 0 and counts.all(count => count >= 0) and counts.sum() == added + 1
  claim every position: Int {
    is_in(counts, position) == (position == added or is_in(old counts, position))
  }

  if counts.is_empty() or gap > 0 {
    counts.push(gap)
    counts.push(1)
  } else {
    counts[counts.size - 1] += 1
  }
}

spec fn is_counted_to(
  end: Int,
  counts: [Int],
  counted: Int,
  pixels: Mask,
  size: Dimensions,
) -> Bool {
  (width, height) = (Int(size.width), Int(size.height))
  counts.size % 2 == 0
    and counts.all(count => count >= 0)
    and counts.sum() == counted
    and counted <= end
    and every x in 0..width {
      every y in 0..height {
        is_in(counts, x * height + y) == (x * height + y < end and pixels.has(x, y))
      }
    }
}
