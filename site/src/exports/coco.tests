import runs as waiting
import worker
import ../rules/album { Photo }
import ../rules/geometry { scene_size }
import ../rules/labels { Labels, Object }
import ../rules/sketches { Doodle, rectangle }
import ./annotation { Piece }
import ./runs { RunLengths, decoded, run_lengths }

with worker.Workers = worker.OnThisThread {}

pub data Dataset { images: List<Image>, categories: List<Category>, annotations: List<Annotation> }
pub Dataset is Json

// With no page open, code that waits needs a scope to run in.
fn text_of(sources: [Source], classes: Classes) -> Text {
  stretches = waiting.scope(() => await write(sources, classes, text => Text(text), () => {}))
  stretches.map(it => it.body).join("")
}

fn dataset_of(sources: [Source], classes: Classes = Classes()) -> Dataset {
  json.decode<Dataset>(text_of(sources, classes))
}

test "an object in two pieces is one annotation, with both its shapes" {
  var labels = Labels()
  bar = labels.add(Object { outline: rectangle(1, 2, 7, 4), product: :baguette })
  post = labels.add(Object { outline: rectangle(2, 0, 4, 9), product: :bottle })
  _ = labels.add(Object { outline: rectangle(6, 0, 8, 9) })
  labels.put_behind(bar, post)
  dataset =
    dataset_of([Source { picture: :scene(4), labels }, Source { picture: :scene(12), labels }])
  expect dataset.images[1] == Image { id: 12, file_name: "scene-12.png", width: 960, height: 600 }
  expect dataset.annotations.map(it => (it.id, it.image_id, it.category_id))
    == [(1, 4, 9), (2, 4, 1), (3, 4, 0), (4, 12, 9), (5, 12, 1), (6, 12, 0)]
  expect dataset.categories[8..]
    == [Category { id: 9, name: "baguette" }, Category { id: 0, name: "unnamed" }]
  expect dataset.annotations[0] == Annotation {
    id: 1,
    image_id: 4,
    category_id: 9,
    object: 1,
    hidden_percent: 50.0,
    behind: [2],
    order_guessed_with: [3],
    likely_duplicate_of: [],
    whole_area: 12,
    whole_bbox: [1, 2, 6, 2],
    whole_outline: [1, 2, 7, 2, 7, 4, 1, 4],
    area: 6,
    bbox: [1, 2, 5, 2],
    visible_pieces: [
      Piece { area: 4, bbox: [4, 2, 2, 2], outlines: [[4, 2, 6, 2, 6, 4, 4, 4]] },
      Piece { area: 2, bbox: [1, 2, 1, 2], outlines: [[1, 2, 2, 2, 2, 4, 1, 4]] },
    ],
    segmentation: RunLengths { size: [600, 960], counts: [602, 2, 1798, 2, 598, 2, 572_996] },
    whole_segmentation: run_lengths(rectangle(1, 2, 7, 4).fill(), scene_size),
  }
}

// The other tests and the claims read the file through its own types, so they'd miss a renamed
// field.
test "the file is spelled as the team's tools expect" {
  var labels = Labels()
  _ = labels.add(Object { outline: rectangle(1, 2, 2, 5), product: :jar })
  classes = "bottle can jar box carton bag apple banana baguette".words().list()
  categories = List.filled_by(9, at => `{"id":` + "{at + 1}" + `,"name":"` + classes[at] + `"}`)
  mask_text = `{"size":[600,960],"counts":[602,3,575395]}`
  expect text_of([Source { picture: :scene(4), labels }], Classes())
    == `{"images":[{"id":4,"file_name":"scene-04.png","width":960,"height":600}],`
      + `"categories":[`
      + categories.join(",")
      + "],"
      + `"annotations":[{"id":1,"image_id":4,"category_id":3,"object":1,"hidden_percent":0.0,`
      + `"behind":[],"order_guessed_with":[],"likely_duplicate_of":[],`
      + `"whole_area":3,"whole_bbox":[1,2,1,3],"whole_outline":[1,2,2,2,2,5,1,5],`
      + `"area":3,"bbox":[1,2,1,3],"iscrowd":0,`
      + `"visible_pieces":[{"area":3,"bbox":[1,2,1,3],"outlines":[[1,2,2,2,2,5,1,5]]}],`
      + `"segmentation":`
      + mask_text
      + `,"whole_segmentation":`
      + mask_text
      + "}]}"
}

test "a piece with a hole in it has both its outlines" {
  var labels = Labels()
  for outline in [rectangle(1, 1, 2, 2), rectangle(0, 0, 3, 3)] {
    _ = labels.add(Object { outline })
  }

  frame = dataset_of([Source { picture: :scene(1), labels }]).annotations[1]
  expect frame.visible_pieces.map(piece => piece.outlines)
    == [[[0, 0, 3, 0, 3, 3, 0, 3], [2, 1, 1, 1, 1, 2, 2, 2]]]
}

test "a duplicate that can't be seen is still written, and both of the pair are flagged" {
  var labels = Labels()
  for _ in 0..2 {
    _ = labels.add(Object { outline: rectangle(1, 2, 7, 4), product: :can })
  }

  annotations = dataset_of([Source { picture: :scene(1), labels }]).annotations
  expect annotations[0].likely_duplicate_of == [2] and annotations[1].likely_duplicate_of == [1]
  expect annotations[1].bbox == [0, 0, 0, 0] and annotations[1].hidden_percent == 100.0
}

test "in the file, each outlined pixel is visible for just one object" (
  doodles: [Doodle; 4],
  statements: List<(u8, u8)>,
) {
  set_time_limit(120s)
  var labels = Labels()
  for doodle in doodles {
    _ = labels.add(Object { outline: doodle.outline() }) catch _ { continue }
  }

  ids = labels.objects.keys()
  if ids.is_empty() { return }
  for (back, front) in statements {
    labels.reorder(ids[Int(back) % ids.size], ids[Int(front) % ids.size]) catch _ {}
  }

  var outlined = Set<Int>(), seen = List<Int>()
  for annotation in dataset_of([Source { picture: :scene(1), labels }]).annotations {
    (whole, visible) = (decoded(annotation.whole_segmentation), decoded(annotation.segmentation))
    expect whole.size == annotation.whole_area and visible.size == annotation.area
    expect annotation.visible_pieces.sum(piece => piece.area) == annotation.area
    for position in whole { _ = outlined.add(position) }
    seen += visible
  }

  expect seen.size == outlined.size and Set.of(seen) == outlined
}

test "a photo is written under its own name and id, at its own size" {
  var labels = Labels(Dimensions { width: 4000, height: 3000 })
  baguette = labels.add(Object { outline: rectangle(1000, 2000, 3800, 2400), product: :baguette })
  bottle = labels.add(Object { outline: rectangle(2000, 1500, 2400, 3000), product: :bottle })
  labels.put_behind(baguette, bottle)
  photo = Photo { id: 1007, name: "aisle.png", size: labels.size }
  dataset = dataset_of([Source { picture: :photo(photo), labels }])
  expect dataset.images == [Image { id: 1007, file_name: "aisle.png", width: 4000, height: 3000 }]
  expect dataset.annotations.map(it => it.image_id) == [1007, 1007]

  [back, front] = dataset.annotations else panic("there are two objects")
  expect back.whole_area == 1_120_000 and back.hidden_percent == 14.3
  expect back.visible_pieces.map(piece => piece.area) == [560_000, 400_000]
  for runs in [back.segmentation, back.whole_segmentation] {
    expect runs.size == [3000, 4000] and runs.counts[..3] == [3_002_000, 400, 2600]
  }

  expect front.bbox == [2000, 1500, 400, 1500]
}

test "every class is listed, used or not, and ours are as they were typed" {
  var classes = Classes(), labels = Labels()
  for name in ["Crate", `Tray, 6" deep`] { classes.add(name) }
  _ = labels.add(Object { outline: rectangle(1, 2, 2, 5), product: :own(11) })
  dataset = dataset_of([Source { picture: :scene(4), labels }], classes)
  expect dataset.categories[8..].map(it => "{it.id} {it.name}")
    == ["9 baguette", "10 Crate", `11 Tray, 6" deep`]
  expect dataset.annotations[0].category_id == 11
}
