// Finds what deserves a second look. None of it stops an export, or changes a label.
import ./labels { Labels }
import ./mask { Mask }
import ./order { Id, Link }
import ./survey { Percent, Shape, likeness }

// Two outlines that are at least this alike may be of one object. Their classes don't matter, since
// an object that was outlined twice may have been named differently each time.
pub const duplicate_likeness: Percent = 70.0

pub data Duplicate { older: Id, newer: Id, likeness: Percent }

// An order that nobody has confirmed, and the pixels that go to its front object because of it.
pub data Guess { link: Link, pixels: Mask }

pub data Review {
  duplicates: List<Duplicate> = [],
  guesses: List<Guess> = [],
  unnamed: List<Id> = [],
}

pub fn Review.size(self) -> Int { @duplicates.size + @guesses.size + @unnamed.size }

// `shapes` are those of `labels`, from front to back.
pub fn Review.new(labels: Labels, shapes: [Shape]) -> Review {
  var review = Review {
    unnamed: labels.objects.keys().filter(id => labels.objects[id].product is none),
  }

  extents = shapes.map(shape => labels.objects[shape.id].outline.extent())
  for at, front in shapes {
    said_behind = labels.order.chains_to(front.id)
    for later in at + 1..shapes.size {
      if not extents[at].overlaps(extents[later]) { continue }
      back = shapes[later]

      // There's no use in ordering a pair until it's known to be two objects.
      if not labels.are_distinct(front.id, back.id) and as_duplicate(front, back) is some(pair) {
        review.duplicates.push(pair)
      } else if not said_behind.has(back.id) and as_guess(front, back) is some(guess) {
        review.guesses.push(guess)
      }
    }
  }

  // Answering one question mustn't shuffle the others.
  review.duplicates.sort_by(pair => (pair.older, pair.newer))
  review.guesses.sort_by(it => (min(it.link.back, it.link.front), max(it.link.back, it.link.front)))
  review
}

fn as_duplicate(one: Shape, other: Shape) -> Duplicate? {
  alike = likeness(one.whole, other.whole)
  if alike < duplicate_likeness { return none }
  Duplicate { older: min(one.id, other.id), newer: max(one.id, other.id), likeness: alike }
}

// Neighbors that are outlined by hand nearly always share a sliver. So the order is only asked for
// if it decides at least a hundredth of one of them.
fn as_guess(front: Shape, back: Shape) -> Guess? {
  pixels = front.visible.shared_with(back.whole)
  if pixels.area() * 100 < min(front.whole.area(), back.whole.area()) { return none }
  Guess { link: Link { back: back.id, front: front.id }, pixels }
}

pub fn Review.duplicates_of(self, id: Id) -> List<Id> {
  @duplicates.filter_map(pair => partner(id, pair.older, pair.newer))
}

pub fn Review.guessed_with(self, id: Id) -> List<Id> {
  @guesses.filter_map(guess => partner(id, guess.link.back, guess.link.front))
}

fn partner(id: Id, one: Id, other: Id) -> Id? {
  if id == one { other } else if id == other { one } else { none }
}
