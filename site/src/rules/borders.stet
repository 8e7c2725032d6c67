// Turns a mask back into outlines, which follow the edges of its pixels exactly.
import ./geometry { Point, X }
import ./mask { Mask }
import ./outline { Outline }
import ./row { Row }

data Edge { from_x: X, to: Point }

// The edges that start on each horizontal grid line. A line has only a few, so searching it is much
// quicker than hashing every point.
type Edges = List<List<Edge>>

// Gives closed rings, which run clockwise round pixels and the other way round holes. A pixel is in
// the mask just when an odd number of the rings enclose it.
pub fn rings(shape: Mask) -> List<Outline> {
  var edges = edges_of(shape)
  var found = List<Outline>()
  for y in 0..edges.size {
    while not edges[y].is_empty() {
      start = Point { x: edges[y][0].from_x, y }
      found.push(only_turns(follow(edit edges, start)))
    }
  }

  found
}

fn edges_of(shape: Mask) -> Edges {
  var edges = List.filled(shape.rows.size + 1, List<Edge>())
  for y, row in shape.rows {
    if row.is_empty() { continue }
    for span in exposed(shape, y, y - 1).spans { join(edit edges, span.from, y, span.to, y) }
    for span in exposed(shape, y, y + 1).spans {
      join(edit edges, span.to, y + 1, span.from, y + 1)
    }

    for span in row.spans {
      join(edit edges, span.to, y, span.to, y + 1)
      join(edit edges, span.from, y + 1, span.from, y)
    }
  }

  edges
}

// The pixels of row `y` that have no neighbor in the row `beside` it.
fn exposed(shape: Mask, y: Int, beside: Int) -> Row {
  var left = shape.rows[y]
  if shape.rows.get(beside) is some(neighbors) { left.remove(neighbors) }
  left
}

fn join(edit edges: Edges, x: Int, y: Int, to_x: Int, to_y: Int) {
  edges[y].push(Edge { from_x: x, to: Point { x: to_x, y: to_y } })
}

// Uses up edges until it's back at `start`.
fn follow(edit edges: Edges, start: Point) -> List<Point> {
  var path = List<Point>(), here = start
  loop {
    path.push(here)
    at = edges[here.y].find_where(edge => edge.from_x == here.x)
      else panic("as many edges leave a point as reach it")
    here = edges[here.y].remove(at).to
    if here == start { return path }
  }
}

fn only_turns(path: [Point]) -> Outline {
  var corners = List<Point>()
  for at, point in path {
    (before, after) = (path[(at - 1).floor_mod(path.size)], path[(at + 1) % path.size])
    if before.x != after.x and before.y != after.y { corners.push(point) }
  }

  Outline { corners }
}
