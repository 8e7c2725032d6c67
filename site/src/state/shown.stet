// What follows from the labels, as they would be if the drag that's under way were dropped.
import ../rules/labels { Labels }
import ../rules/measures
import ../rules/order { Id }
import ../rules/review { Review }
import ../rules/survey { Shape }
import ./camera { Spot }
import ./reshaping
import ./work

live labels = with_preview(work.labels)

fn with_preview(take saved: Labels) -> Labels {
  (id, outline) = reshaping.preview else return saved

  // An outline that's been dragged flat is refused when it's dropped, so it shows as it was.
  saved.reshape(id, outline) catch _ {}
  saved
}

pub live shapes = survey.shapes(@labels)

// These run from front to back.
pub live objects = @shapes.map(shape => measures.measure(@labels, shape))

// This waits for the drop, so that questions don't come and go during a drag, or slow it down.
pub live flagged = {
  saved = work.labels
  Review(saved, survey.shapes(saved))
}

// The objects that have this pixel, from front to back.
pub fn objects_at(spot: Spot) -> List<Id> {
  @shapes.filter_map(shape => if shape.whole.has(spot.x, spot.y) { some(shape.id) } else { none })
}

pub fn shape_of(id: Id) -> Shape? { @shapes.first_where(shape => shape.id == id) }

// The objects that overlap this one, or that it has been ordered against. Without those, a
// statement about two objects that are apart could never be taken back.
pub fn neighbors_of(id: Id) -> List<Id> {
  own = shape_of(id) else return []
  said = work.labels.order
  var found = List<Id>()
  for other in @shapes {
    if other.id == id { continue }
    is_ordered = said.says(id, other.id) or said.says(other.id, id)
    if is_ordered or own.whole.shared_with(other.whole).area() > 0 { found.push(other.id) }
  }

  found.sorted()
}
