import ../rules/labels { Labels, Object }
import ../rules/measures { measure }
import ../rules/pieces
import ../rules/review { Review }

test "every scene is fair, and has something that's cut into pieces" {
  set_time_limit(120s)
  answer = stock(each(1..=last_scene)).answer()
  shapes = survey.shapes(answer)
  expect shapes.size >= 5
  expect shapes.all(shape => shape.hidden() <= 75.0)
  expect shapes.any(shape => pieces.split(shape.visible).size > 1)
  expect Review(answer, shapes).duplicates.is_empty()

  // Nothing runs off the top of the picture, where it couldn't be outlined.
  expect answer.objects.all((_, object) => object.outline.extent().top > 0)
}

test "in every scene, a second outline round any visible piece is flagged" {
  set_time_limit(120s)
  answer = stock(each(1..=last_scene)).answer()
  for shape in survey.shapes(answer) {
    object = answer.objects[shape.id]
    for piece in measure(answer, shape).pieces {
      var twice = Labels()
      whole = twice.add(object)
      again = twice.add(Object { ..object, outline: piece.rings[0] })
      expect Review(twice, survey.shapes(twice)).duplicates_of(again) == [whole]
    }
  }
}

test "the scenes haven't moved from under people's saved labels" {
  set_time_limit(120s)
  var checksum = 0
  for number in 1..=last_scene {
    for corner in stock(number).items.flat_map(item => item.outline().corners) {
      checksum = (checksum * 31 + corner.x * 601 + corner.y) % 1_000_000_007
    }
  }

  expect checksum == 839456398
}

expect clutter_of(12) == :tidy and clutter_of(13) == :busy and clutter_of(36) == :jumbled
expect Clutter.busy.scenes().first() == 13 and Clutter.busy.scenes().last() == 24
