import ./labels { Object }
import ./sketches { rectangle, sketch }

test "a bar behind a post is one object, with the post's pixels missing" {
  var labels = Labels()
  bar = labels.add(Object { outline: rectangle(0, 1, 6, 3) })
  post = labels.add(Object { outline: rectangle(2, 0, 4, 4) })
  labels.put_behind(bar, post)
  [front, back] = shapes(labels) else panic("there are two objects")
  expect front.id == post and front.visible == front.whole and front.hidden() == 0.0
  expect back.visible == sketch("...... ##..## ##..##") and back.hidden() == 33.3
}

test "a pixel that two objects cover is hidden only once" {
  var labels = Labels()
  for right in [4, 6, 10, 5] {
    _ = labels.add(Object { outline: rectangle(0, 0, right, 1) })
  }

  expect shapes(labels).map(shape => "{shape.hidden()}") == ["0.0", "66.7", "60.0", "100.0"]
}

expect percent(1, 500_000) == 0.1
expect percent(499_999, 500_000) == 99.9
expect percent(0, 0) == 0.0
