// One labelled picture, with all that's been worked out from it, ready to be written.
import ../rules/labels { Labels }
import ../rules/measures { Measured, measure }
import ../rules/review { Review }
import ../rules/survey { Shape }

pub data Entry { shape: Shape, figures: Measured }

pub data Sheet { number: Int, labels: Labels, entries: List<Entry>, review: Review }

pub fn Sheet.new(number: Int, labels: Labels) -> Sheet {
  shapes = survey.shapes(labels)
  entries = shapes.map(shape => Entry { shape, figures: measure(labels, shape) })
  Sheet {
    number,
    labels,
    entries: entries.sorted_by(it => it.shape.id),
    review: Review(labels, shapes),
  }
}

pub fn file_stem(number: Int) -> Text { "scene-{number.zero_pad(2)}" }

pub fn picture_name(number: Int) -> Text { "{file_stem(number)}.png" }

pub const no_class = "unnamed"
