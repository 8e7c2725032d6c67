// Turns a mask back into outlines, which follow the edges of its pixels exactly.
import ./geometry { Point }
import ./mask { Mask }
import ./outline { Outline }
import ./row { Row }

// For each point, where the edges that start there end.
type Edges = Map<Point, List<Point>>

// Gives closed rings, which run clockwise round pixels and the other way round holes. A pixel is in
// the mask just when an odd number of the rings enclose it.
pub fn rings(shape: Mask) -> List<Outline> {
  var edges = edges_of(shape)
  var found = List<Outline>()
  for start in edges.keys() {
    while not edges[start].is_empty() { found.push(only_turns(follow(edit edges, start))) }
  }

  found
}

fn edges_of(shape: Mask) -> Edges {
  var edges: Edges = Map()
  for y, row in shape.rows {
    if row.is_empty() { continue }
    for span in exposed(shape, y, y - 1).spans { join(edit edges, span.from, y, span.to, y) }
    for span in exposed(shape, y, y + 1).spans {
      join(edit edges, span.to, y + 1, span.from, y + 1)
    }

    for span in row.spans {
      join(edit edges, span.to, y, span.to, y + 1)
      join(edit edges, span.from, y + 1, span.from, y)
    }
  }

  edges
}

// The pixels of row `y` that have no neighbor in the row `beside` it.
fn exposed(shape: Mask, y: Int, beside: Int) -> Row {
  var left = shape.rows[y]
  if shape.rows.get(beside) is some(neighbors) { left.remove(neighbors) }
  left
}

fn join(edit edges: Edges, x: Int, y: Int, to_x: Int, to_y: Int) {
  edges.get_or_insert(Point { x, y }, []).push(Point { x: to_x, y: to_y })
}

// Uses up edges until it's back at `start`.
fn follow(edit edges: Edges, start: Point) -> List<Point> {
  var path = List<Point>(), here = start
  loop {
    path.push(here)
    here = edges[here].pop() else panic("as many edges leave a point as reach it")
    if here == start { return path }
  }
}

fn only_turns(path: [Point]) -> Outline {
  var corners = List<Point>()
  for at, point in path {
    (before, after) = (path[(at - 1).floor_mod(path.size)], path[(at + 1) % path.size])
    if before.x != after.x and before.y != after.y { corners.push(point) }
  }

  Outline { corners }
}
