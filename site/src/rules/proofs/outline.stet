// What the proofs about filling an outline need.
part of outline

spec fn up_to(x: Int, crossings: [X]) -> Int { crossings.count(crossing => crossing <= x) }

// A row gains one crossing if the side passes through it, and otherwise none.
spec fn gains_side(from: Point, to: Point, y: Int, before: [X], after: [X]) -> Bool {
  after.size == before.size + Int((from.y <= y) != (to.y <= y)) and every x: Int {
    up_to(x, after) == up_to(x, before) + Int(passes_to_left(from, to, x, y))
  }
}

proof fn counts_a_prefix(sorted: [X], x: Int, at: Int) {
  require 0 <= at < sorted.size
  require every later in 0..sorted.size {
    every earlier in 0..later { sorted[earlier] <= sorted[later] }
  }

  claim (sorted[at] <= x) == (at < up_to(x, sorted))

  if at < sorted.size - 1 { counts_a_prefix(sorted[..sorted.size - 1], x, at) }
}

// To the right of the box, each side that goes down through a row is matched by one that comes back
// up. Elsewhere outside it, no side passes to the left at all.
proof fn sides_cancel_outside(outline: Outline, box: Bounds, sides: Int, x: Int, y: Int) {
  spec corners = outline.corners

  require every corner in corners {
    box.left <= corner.x <= box.right and box.top <= corner.y <= box.bottom
  }

  require 0 <= sides <= corners.size, not box.has(x, y)

  claim (outline.sides_to_left(sides, x, y) % 2 == 1)
    == (x >= box.right and (corners[0].y <= y) != (corners[sides % corners.size].y <= y))

  if sides > 0 {
    sides_cancel_outside(outline, box, sides - 1, x, y)
    (from, to) = (corners[sides - 1], corners[sides % corners.size])
    side_stays_between(from, to, x, y)
    side_stays_between(to, from, x, y)
  }
}

proof fn side_stays_between(upper: Point, lower: Point, x: Int, y: Int) {
  claim if upper.y <= y < lower.y and x >= max(upper.x, lower.x) { is_past(upper, lower, x, y) }
  claim if upper.y <= y < lower.y and x < min(upper.x, lower.x) { not is_past(upper, lower, x, y) }
}
