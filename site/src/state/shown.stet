// What follows from the labels.
import ../rules/geometry { Point }
import ../rules/measures
import ../rules/order { Id }
import ../rules/survey { Shape }
import ./work

pub live shapes = survey.shapes(work.labels)

// These run from front to back.
pub live objects = @shapes.map(shape => measures.measure(work.labels, shape))

// The objects that have this pixel, from front to back.
pub fn objects_at(point: Point) -> List<Id> {
  @shapes.filter_map(shape => if shape.whole.has(point.x, point.y) { some(shape.id) } else { none })
}

pub fn shape_of(id: Id) -> Shape? { @shapes.first_where(shape => shape.id == id) }
