// Labels as JSON, laid out as in the COCO dataset: the pictures, the classes, and an annotation for
// each object.
import json { Json }
import ../rules/classes { Classes, no_class }
import ../rules/geometry { Dimensions }
import ../rules/order { Id }
import ../rules/product { Product }
import ./annotation { Annotation }
import ./coco_part { Numbering, Part, Written, are_written, first_id, is_part, listed }
import ./sheet { Entry, Sheet, Source }
import ./sheets

part proofs/coco

pub data Image { id: Int, file_name: Text, width: Int, height: Int }
pub Image is Json

pub data Category { id: Int, name: Text }
pub Category is Json

// A stretch of the file. Its `body` is whatever the caller made of its text.
pub type Held<B> { pub readonly body: B, text: ProofOnly<Text> }

// Gives the file as stretches to be joined. It can be too large for the page's memory, so each
// picture's goes to `hold` as soon as it's written.
pub fn write<B: Owned + Copy>(
  sources: [Source],
  classes: Classes,
  hold: fn(Str) -> B,
  on_picture_done: fn(),
) -> List<Held<B>> {
  // So long as the workers deliver, the stretches add up to a file that's true to every picture.
  claim if succeeds {
    any sheets.map<Part, HeldPart<B>>(asked, _, _) returned parts {
      identical(asked, sources)
        and if are_delivered(parts, sources) { is_true_file(result, sources, classes, parts) }
    }
  }

  numbering = Numbering(sources)

  // This step and the closures' claims show that only `sheets.map` could fail to deliver.
  prove identical(numbering.sources, sources)
  parts = await sheets.map(
    sources,
    (at, sheet) => {
      claim result.is_for(numbering.sources, at) and identical(result.sheet, sheet)

      numbering.part(at, sheet)
    },
    written => {
      claim identical(result.written, written)

      kept = HeldPart(written, hold)
      on_picture_done()
      kept
    },
  )

  enclose(parts, sources, classes, hold)
}

// Puts the opening before the parts, and the closing after them.
fn enclose<B: Copy + Owned>(
  parts: [HeldPart<B>],
  sources: [Source],
  classes: Classes,
  hold: fn(Str) -> B,
) -> List<Held<B>> {
  claim if are_delivered(parts, sources) { is_true_file(result, sources, classes, parts) }

  opening = write_opening(sources, classes)
  spec texts = parts.map(it => it.held.text)
  var file: List<Held<B>> = [Held(opening, hold)]
  for done, it in parts {
    invariant file.flat_map(one => one.text.bytes)
      == opening.bytes + texts[..done].flat_map(one => one.bytes)

    file.push(it.held)
  }

  file.push(Held("]}", hold))
  proof if are_delivered(parts, sources) {
    parts_make_the_file(sources, classes, opening, parts.map(it => it.written.sheet), texts)
  }

  file
}

spec fn is_true_file<B>(
  file: [Held<B>],
  sources: [Source],
  classes: Classes,
  parts: [HeldPart<B>],
) -> Bool {
  opaque

  is_file_of(
    file.flat_map(it => it.text.bytes),
    sources,
    classes,
    parts.map(it => it.written.sheet),
  )
}

// What `sheets.map` is trusted to do: each place gets the answer for that place's own sheet.
spec fn are_delivered<B>(parts: [HeldPart<B>], sources: [Source]) -> Bool {
  parts.size == sources.size and every at, it in parts {
    it.written.is_for(sources, at) and it.written.sheet.is_of(sources[at])
  }
}

fn Held.new<B>(text: Str, hold: fn(Str) -> B) -> Held<B> {
  claim result.text == text

  Held { body: hold(text), text: proof_only(text) }
}

// A part whose text has gone to `hold`. Only the proofs remember what was written.
type HeldPart<B> { held: Held<B>, written: ProofOnly<Part> }
  claim @held.text == @written.text

fn HeldPart.new<B>(written: Part, hold: fn(Str) -> B) -> HeldPart<B> {
  claim identical(result.written, written)

  HeldPart { held: Held(written.text, hold), written: proof_only(written) }
}

spec fn is_file_of(text: [u8], sources: [Source], classes: Classes, sheets: [Sheet]) -> Bool {
  any opening: Text, all: Listing {
    text == opening.bytes + listed(all.written) + "]}".bytes
      and opens(opening, sources, classes)
      and are_annotations_of(all.written.map(it => it.annotation), sheets)
  }
}

fn write_opening(sources: [Source], classes: Classes) -> Text {
  claim opens(result, sources, classes)

  var categories =
    classes.all().map(it => Category { id: it.id(), name: classes.exported_name(it) })
  if sources.any(it => it.labels.objects.any((_, object) => object.product is none)) {
    categories.push(Category { id: 0, name: no_class })
  }

  `{"images":`
    + json.encode(sources.map(image_of))
    + `,"categories":`
    + json.encode(categories)
    + `,"annotations":[`
}

spec fn opens(text: [u8], sources: [Source], classes: Classes) -> Bool {
  any images: List<Image>, categories: List<Category>, first: Text, second: Text {
    text == `{"images":` + first + `,"categories":` + second + `,"annotations":[`
      and json.spells(first, images)
      and json.spells(second, categories)
      and images.map(it => (it.id, it.file_name, it.width, it.height)) == sources.map(identity)
      and lists_classes(categories, classes)
  }
}

spec fn identity(source: Source) -> (Int, Text, Int, Int) {
  picture = source.picture
  (picture.id(), picture.file_name(), picture.size().width, picture.size().height)
}

spec fn lists_classes(categories: [Category], classes: Classes) -> Bool {
  every product: Product {
    if product.id() <= classes.count() {
      categories.get(product.id() - 1) is some(category)
        and category.id == product.id()
        and category.name == classes.exported_name(product)
    }
  }
}

fn image_of(source: Source) -> Image {
  Dimensions { width, height } = source.labels.size
  Image { id: source.picture.id(), file_name: source.picture.file_name(), width, height }
}

// A file's annotations, which may be more than a list can hold.
spec data Listing { written: List<Written> }

// There's one annotation for each object of each sheet, and no two have the same id.
spec fn are_annotations_of(annotations: [Annotation], sheets: [Sheet]) -> Bool {
  annotations.map(it => (it.image_id, it.object))
      == sheets.flat_map(sheet => objects_of(sheet.picture.id(), sheet.entries))
    and are_all_true(annotations, sheets)
}

spec fn objects_of(image: Int, entries: [Entry]) -> [(Int, Id)] {
  entries.map(entry => (image, entry.shape.id))
}

spec fn are_all_true(annotations: [Annotation], sheets: [Sheet]) -> Bool {
  every at, annotation in annotations {
    annotation.id == at + 1 and any sheet in sheets {
      any entry in sheet.entries { annotation.describes(sheet, entry) }
    }
  }
}
