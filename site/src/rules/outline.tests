import ./geometry { longest_side, scene_size }
import ./sketches { Doodle, polygon, rectangle, sketch, small }

expect rectangle(1, 1, 4, 3).fill() == sketch(".... .### .###")
expect polygon([(0, 0), (3, 3), (6, 6)]).fill() == Mask(6)
expect rectangle(0, 0, 960, 600).fill().area() == 576_000
expect rectangle(0, 0, 4096, 4096).fill().area() == 16_777_216

test "two triangles that share a side share no pixel, and leave no gap" {
  expect polygon([(0, 0), (3, 0), (3, 3)]).fill() == sketch("### .## ..#")
  expect polygon([(0, 0), (3, 3), (0, 3)]).fill() == sketch("... #.. ##.")
}

// Casts a ray to the right from the pixel's center, and counts the sides that it meets.
fn is_inside(outline: Outline, x: Int, y: Int) -> Bool {
  (center_x, center_y) = (F64(x) + 0.5, F64(y) + 0.5)
  var met = 0
  for corner in 0..outline.corners.size {
    (a, b) = outline.side(corner)
    if (F64(a.y) < center_y) == (F64(b.y) < center_y) { continue }
    if F64(a.x) + (center_y - F64(a.y)) * F64(b.x - a.x) / F64(b.y - a.y) > center_x { met += 1 }
  }

  met % 2 == 1
}

test "filling agrees with asking each pixel" (doodle: Doodle) {
  outline = doodle.outline()
  filled = outline.fill()
  for y in 0..=small {
    for x in 0..=small { expect filled.has(x, y) == is_inside(outline, x, y) }
  }
}

data Scrawl { corners: List<Point> } where 3 <= corners.size <= 8

test "so does filling an outline that runs all over the largest picture" (scrawl: Scrawl, y: u16) {
  outline = Outline { corners: scrawl.corners }
  (filled, line) = (outline.fill(), Int(y) % longest_side)
  for x in 0..longest_side { expect filled.has(x, line) == is_inside(outline, x, line) }
}

test "what an outline goes round twice is outside" {
  looped = polygon([(0, 0), (3, 0), (3, 2), (1, 2), (1, 1), (4, 1), (4, 3), (0, 3)])
  expect looped.fill() == sketch("###. #..# ####")
}

test "an outline that's moved stops at the edge, and keeps its shape" {
  expect rectangle(10, 10, 30, 50).moved(5, -4, scene_size) == rectangle(15, 6, 35, 46)
  expect rectangle(10, 10, 30, 50).moved(-99, 9999, scene_size) == rectangle(0, 560, 20, 600)
  expect rectangle(10, 10, 30, 50).moved(9999, -99, scene_size) == rectangle(940, 0, 960, 40)
  expect rectangle(10, 10, 30, 50).moved(9999, 9999, Dimensions { width: 300, height: 4096 })
    == rectangle(280, 4056, 300, 4096)
}
