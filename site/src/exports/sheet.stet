// One labelled picture, with all that's been worked out from it, ready to be written.
import ../pictures { Picture }
import ../rules/labels { Labels, Object }
import ../rules/measures { Measured, measure }
import ../rules/order { Id }
import ../rules/review { Review }
import ../rules/survey { Shape }

// A picture and its labels, as they were at one moment.
pub data Source { picture: Picture, labels: Labels } where labels.size == picture.size()

pub fn Source.object_count(self) -> Int { @labels.order.front_to_back.size }

pub data Entry { shape: Shape, figures: Measured }

pub type Sheet {
  pub readonly picture: Picture,
  pub readonly labels: Labels,
  pub readonly entries: List<Entry>,
  pub readonly review: Review,
}
  claim @labels.size == @picture.size()
  // Each object has exactly one entry, and they're in order of their numbers.
  claim every id: Id {
    @labels.objects.has(id) == any entry in @entries { entry.shape.id == id }
  }
  claim @entries.size == @labels.order.front_to_back.size
  claim every later in 0..@entries.size {
    every earlier in 0..later { @entries[earlier].shape.id < @entries[later].shape.id }
  }
  claim every entry in @entries { entry.is_true_to(@labels) }
  claim any shapes: List<Shape> {
    are_shapes_of(shapes, @labels) and @review.has_just_the_duplicates(@labels, shapes)
  }

// This says what `survey.shapes` gives. If a claim of Sheet's called that, nearly every proof in
// the program would have to assume that it returns.
spec fn are_shapes_of(shapes: [Shape], labels: Labels) -> Bool {
  shapes.map(shape => shape.id) == labels.order.front_to_back
    and shapes.all(shape => shape.is_true_to(labels))
}

pub spec fn Entry.is_true_to(self, labels: Labels) -> Bool {
  @shape.is_true_to(labels)
    and @figures.describes(@shape)
    and labels.objects.get(@shape.id)
      == Object { outline: @figures.outline, product: @figures.product }
}

pub spec fn Sheet.is_of(self, source: Source) -> Bool {
  @picture == source.picture and identical(@labels, source.labels)
}

pub fn Sheet.new(picture: Picture, labels: Labels) -> Sheet {
  require labels.size == picture.size()
  claim result.picture == picture and identical(result.labels, labels)

  shapes = survey.shapes(labels)
  entries = shapes.map(shape => Entry { shape, figures: measure(labels, shape) })
  Sheet {
    picture,
    labels,
    entries: entries.sorted_by(it => it.shape.id),
    review: Review(labels, shapes),
  }
}
