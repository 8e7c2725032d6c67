// Labels as JSON, laid out as in the COCO dataset: the pictures, the classes, and an annotation for
// each object.
import json { Json }
import ../rules/classes { Classes, no_class }
import ../rules/geometry { Dimensions }
import ../rules/order { Id }
import ../rules/product { Product }
import ./annotation { Annotation, annotate }
import ./sheet { Entry, Sheet, Source }

part proofs/coco

pub data Image { id: Int, file_name: Text, width: Int, height: Int }
pub Image is Json

pub data Category { id: Int, name: Text }
pub Category is Json

// A file can be too large for the page to hold, so it's written in parts: the opening, a part for
// each picture, and the closing. `first_ids` has the id of each picture's first annotation.
pub data Plan { opening: Text, first_ids: List<Int> }

pub const closing = "]}"

// However many pictures there are, their parts add up to a file that's true to them all.
pub proof fn parts_make_the_file(
  sources: [Source],
  classes: Classes,
  planned: Plan,
  sheets: [Sheet],
  parts: [Text],
) {
  require planned.is_for(sources, classes)
  require sheets.size == sources.size and parts.size == sources.size
  require every at, sheet in sheets {
    sheet.picture == sources[at].picture
      and identical(sheet.labels, sources[at].labels)
      and is_part(parts[at], sheet, planned.first_ids[at])
  }

  claim is_file_of(
    planned.opening.bytes + parts.flat_map(it => it.bytes) + closing.bytes,
    sources,
    classes,
    sheets,
  )

  prove every at in 0..=sheets.size {
    sources[..at].sum(it => it.object_count()) == sheets[..at].sum(it => it.entries.size)
  }

  parts_join(sheets, parts)
}

spec fn is_file_of(text: [u8], sources: [Source], classes: Classes, sheets: [Sheet]) -> Bool {
  any opening: Text, all: Listing {
    text == opening.bytes + listed(all.written) + "]}".bytes
      and opens(opening, sources, classes)
      and are_annotations_of(all.written.map(it => it.annotation), sheets)
  }
}

pub fn plan(sources: [Source], classes: Classes) -> Plan {
  claim result.is_for(sources, classes)

  var first_ids = List<Int>(), next_id = 1
  for done, source in sources {
    invariant next_id == 1 + sources[..done].sum(it => it.object_count())

    first_ids.push(next_id)
    next_id += source.object_count()
  }

  Plan { opening: write_opening(sources, classes), first_ids }
}

spec fn Plan.is_for(self, sources: [Source], classes: Classes) -> Bool {
  opens(@opening, sources, classes)
    and @first_ids.size == sources.size
    and every at, id in @first_ids { id == 1 + sources[..at].sum(it => it.object_count()) }
}

fn write_opening(sources: [Source], classes: Classes) -> Text {
  claim opens(result, sources, classes)

  var categories =
    classes.all().map(it => Category { id: it.id(), name: classes.exported_name(it) })
  if sources.any(it => it.labels.objects.any((_, object) => object.product is none)) {
    categories.push(Category { id: 0, name: no_class })
  }

  `{"images":`
    + json.encode(sources.map(image_of))
    + `,"categories":`
    + json.encode(categories)
    + `,"annotations":[`
}

spec fn opens(text: [u8], sources: [Source], classes: Classes) -> Bool {
  any images: List<Image>, categories: List<Category>, first: Text, second: Text {
    text == `{"images":` + first + `,"categories":` + second + `,"annotations":[`
      and json.spells(first, images)
      and json.spells(second, categories)
      and images.map(it => (it.id, it.file_name, it.width, it.height)) == sources.map(identity)
      and lists_classes(categories, classes)
  }
}

spec fn identity(source: Source) -> (Int, Text, Int, Int) {
  picture = source.picture
  (picture.id(), picture.file_name(), picture.size().width, picture.size().height)
}

spec fn lists_classes(categories: [Category], classes: Classes) -> Bool {
  every product: Product {
    if product.id() <= classes.count() {
      categories.get(product.id() - 1) is some(category)
        and category.id == product.id()
        and category.name == classes.exported_name(product)
    }
  }
}

fn image_of(source: Source) -> Image {
  Dimensions { width, height } = source.labels.size
  Image { id: source.picture.id(), file_name: source.picture.file_name(), width, height }
}

pub fn write_part(sheet: Sheet, first_id: Int) -> Text {
  claim is_part(result, sheet, first_id)

  var text = "", written: ProofOnly<List<Written>> = proof_only([])
  for done, entry in sheet.entries {
    invariant text == listed(written) and written.size == done
    invariant are_written(written, sheet, first_id)

    annotation = annotate(first_id + done, sheet, entry)
    spelled = json.encode(annotation)
    if annotation.id > 1 { text.add(",") }
    text.add(spelled)
    written = proof_only(written + [Written { annotation, text: spelled }])
  }

  text
}

// An annotation and its JSON.
spec type Written { annotation: Annotation, text: [u8] }
  claim json.spells(@text, @annotation)

// A comma comes before each annotation but the file's first.
spec fn listed(written: [Written]) -> [u8] {
  written.flat_map(it => if it.annotation.id > 1 { ",".bytes + it.text } else { it.text })
}

spec fn is_part(text: [u8], sheet: Sheet, first_id: Int) -> Bool {
  any written: [Written] {
    text == listed(written)
      and written.size == sheet.entries.size
      and are_written(written, sheet, first_id)
  }
}

spec fn are_written(written: [Written], sheet: Sheet, first_id: Int) -> Bool {
  written.size <= sheet.entries.size and every at, it in written {
    it.annotation.id == first_id + at and it.annotation.describes(sheet, sheet.entries[at])
  }
}

// A file's annotations, which may be more than a list can hold.
spec data Listing { written: List<Written> }

// There's one annotation for each object of each sheet, and no two have the same id.
spec fn are_annotations_of(annotations: [Annotation], sheets: [Sheet]) -> Bool {
  annotations.map(it => (it.image_id, it.object))
      == sheets.flat_map(sheet => objects_of(sheet.picture.id(), sheet.entries))
    and are_all_true(annotations, sheets)
}

spec fn objects_of(image: Int, entries: [Entry]) -> [(Int, Id)] {
  entries.map(entry => (image, entry.shape.id))
}

spec fn are_all_true(annotations: [Annotation], sheets: [Sheet]) -> Bool {
  every at, annotation in annotations {
    annotation.id == at + 1 and any sheet in sheets {
      any entry in sheet.entries { annotation.describes(sheet, entry) }
    }
  }
}
