// The places by which an outline can be dragged.
import ./geometry { Dimensions, Point }
import ./outline { Outline, fewest_corners }

// Dragging the middle of a side makes a new corner there.
pub type Grip = corner(Size) | side(Size) | body

pub data Handle { grip: Grip, place: Point }

// A side that's shorter than `shortest_side` has no room for a handle.
pub fn handles(outline: Outline, shortest_side: F64) -> List<Handle> {
  var found = List<Handle>()
  for at in 0..outline.corners.size {
    (from, to) = outline.side(at)
    found.push(Handle { grip: :corner(at), place: from })
    if from.distance_to(to) >= shortest_side {
      found.push(Handle { grip: :side(at), place: middle_of_side(outline, at) })
    }
  }

  found
}

pub fn middle_of_side(outline: Outline, at: Size) -> Point {
  (from, to) = outline.side(at)
  Point { x: (from.x + to.x) / 2, y: (from.y + to.y) / 2 }
}

pub fn dragged(outline: Outline, grip: Grip, from: Point, to: Point, size: Dimensions) -> Outline {
  claim if outline.fits(size) and size.holds(to) { result.fits(size) }

  var corners = outline.corners
  match grip {
    :corner(at) => corners[at] = to
    :side(at) => corners.insert(at + 1, to)
    :body => return outline.moved(to.x - from.x, to.y - from.y, size)
  }

  Outline { corners }
}

pub fn without_corner(outline: Outline, at: Size) -> Outline? {
  if outline.corners.size == fewest_corners { return none }
  Outline { corners: outline.corners[..at] + outline.corners[at + 1..] }
}
