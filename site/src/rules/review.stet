// Finds what deserves a second look. None of it stops an export, or changes a label.
import ./labels { Labels }
import ./mask { Mask, sharing_is_mutual }
import ./order { Id, Link }
import ./survey { Percent, Shape, likeness, share_inside }

// Two outlines that are at least this alike may be of one object. Their classes don't matter, since
// an object that was outlined twice may have been named differently each time.
pub const duplicate_likeness: Percent = 70.0

// An outline that has this much of it inside another of its class may be of a piece of that object.
const duplicate_share_inside: Percent = 90.0

// Why a pair is flagged. One that meets both rules is called alike.
pub type Evidence = alike(Percent) | inside(share: Percent, inner: Id, outer: Id)

pub data Duplicate { older: Id, newer: Id, evidence: Evidence }

// An order that nobody has confirmed, and the pixels that go to its front object because of it.
pub data Guess { link: Link, pixels: Mask }

pub data Review {
  duplicates: List<Duplicate> = [],
  guesses: List<Guess> = [],
  unnamed: List<Id> = [],
}

pub fn Review.size(self) -> Int { @duplicates.size + @guesses.size + @unnamed.size }

// `shapes` are those of `labels`, from front to back.
pub fn Review.new(labels: Labels, shapes: [Shape]) -> Review {
  proved require shapes.map(shape => shape.id) == labels.order.front_to_back
  proved require every shape in shapes { shape.is_true_to(labels) }

  claim result.has_just_the_duplicates(labels, shapes)

  var review = Review {
    unnamed: labels.objects.keys().filter(id => labels.objects[id].product is none),
  }

  extents = shapes.map(shape => labels.objects[shape.id].outline.extent())
  for at, front in shapes {
    invariant every pair in review.duplicates { is_deserved(pair, labels, shapes) }

    said_behind = labels.order.chains_to(front.id)
    for later in at + 1..shapes.size {
      invariant misses_none_before(at, later, review.duplicates, labels, shapes)

      prove if not extents[at].overlaps(extents[later]) {
        every x: Int, y: Int {
          not (front.whole.has(x, y) and shapes[later].whole.has(x, y))
        }
      }

      if not extents[at].overlaps(extents[later]) { continue }
      back = shapes[later]

      // There's no use in ordering a pair until it's known to be two objects.
      if not labels.are_distinct(front.id, back.id)
          and as_duplicate(labels, front, back) is some(pair) {
        review.duplicates.push(pair)
      } else if not said_behind.has(back.id) and as_guess(front, back) is some(guess) {
        review.guesses.push(guess)
      }
    }
  }

  // Answering one question mustn't shuffle the others.
  review.duplicates.sort_by(pair => (pair.older, pair.newer))
  review.guesses.sort_by(it => (min(it.link.back, it.link.front), max(it.link.back, it.link.front)))
  review
}

// Every likely duplicate is flagged as one, and nothing else is.
pub spec fn Review.has_just_the_duplicates(self, labels: Labels, shapes: [Shape]) -> Bool {
  opaque

  misses_none_before(shapes.size, 0, @duplicates, labels, shapes)
    and every pair in @duplicates { is_deserved(pair, labels, shapes) }
}

pub spec fn Review.pairs_up(self, one: Id, other: Id) -> Bool {
  any pair in @duplicates {
    (pair.older == one and pair.newer == other) or (pair.older == other and pair.newer == one)
  }
}

spec fn may_be_one(labels: Labels, one: Shape, other: Shape) -> Bool {
  not labels.are_distinct(one.id, other.id) and meet_a_rule(labels, one, other)
}

spec fn meet_a_rule(labels: Labels, one: Shape, other: Shape) -> Bool {
  opaque

  claim if result {
    any x: Int, y: Int { one.whole.has(x, y) and other.whole.has(x, y) }
  }

  mostly_overlap(one.whole, other.whole)
    or is_part_of(labels, one, other)
    or is_part_of(labels, other, one)
}

spec fn is_part_of(labels: Labels, inner: Shape, outer: Shape) -> Bool {
  labels.objects.get(inner.id)?.product is some(product)
    and labels.objects.get(outer.id)?.product == product
    and mostly_inside(inner.whole, outer.whole)
}

// They share 70% of the pixels that either has, once that's rounded to a tenth.
spec fn mostly_overlap(one: Mask, other: Mask) -> Bool {
  opaque

  both = one.shared_count(other)
  both > 0 and 10_000 * both >= 6995 * (one.pixel_count() + other.pixel_count() - both)
}

// 90% of the pixels of `inner` are in `outer`, once that's rounded to a tenth.
spec fn mostly_inside(inner: Mask, outer: Mask) -> Bool {
  opaque

  both = inner.shared_count(outer)
  both > 0 and 10_000 * both >= 8995 * inner.pixel_count()
}

spec fn Duplicate.is_of(self, one: Shape, other: Shape) -> Bool {
  @older == min(one.id, other.id) and @newer == max(one.id, other.id)
}

// This covers the pairs of places that come before (`end_at`, `end_later`).
spec fn misses_none_before(
  end_at: Int,
  end_later: Int,
  flagged: [Duplicate],
  labels: Labels,
  shapes: [Shape],
) -> Bool {
  every later in 0..shapes.size {
    every at in 0..later {
      if at < end_at or (at == end_at and later < end_later) {
        not may_be_one(labels, shapes[at], shapes[later])
          or any pair in flagged { pair.is_of(shapes[at], shapes[later]) }
      }
    }
  }
}

spec fn is_deserved(pair: Duplicate, labels: Labels, shapes: [Shape]) -> Bool {
  any later in 0..shapes.size {
    any at in 0..later {
      pair.is_of(shapes[at], shapes[later]) and may_be_one(labels, shapes[at], shapes[later])
    }
  }
}

fn as_duplicate(labels: Labels, one: Shape, other: Shape) -> Duplicate? {
  claim (result is not none) == meet_a_rule(labels, one, other)
  claim if result is some(pair) { pair.is_of(one, other) }

  evidence = if as_alike(one, other) is some(alike) {
    alike
  } else if not labels.have_same_class(one.id, other.id) {
    return none
  } else if one.whole.area() < other.whole.area() {
    try as_inside(one, other)
  } else {
    try as_inside(other, one)
  }

  Duplicate { older: min(one.id, other.id), newer: max(one.id, other.id), evidence }
}

fn as_alike(one: Shape, other: Shape) -> Evidence? {
  claim (result is not none) == mostly_overlap(one.whole, other.whole)

  share = likeness(one.whole, other.whole)
  if share < duplicate_likeness { return none }
  Evidence.alike(share)
}

fn as_inside(inner: Shape, outer: Shape) -> Evidence? {
  proved require inner.whole.pixel_count() <= outer.whole.pixel_count()
  claim (result is not none)
    == (mostly_inside(inner.whole, outer.whole) or mostly_inside(outer.whole, inner.whole))

  // Both shares count the same pixels, so only the smaller shape's has to be tried.
  proof sharing_is_mutual(inner.whole, outer.whole)

  share = share_inside(inner.whole, outer.whole)
  if share < duplicate_share_inside { return none }
  Evidence.inside(share, inner.id, outer.id)
}

// Neighbors that are outlined by hand nearly always share a sliver. So the order is only asked for
// if it decides at least a hundredth of one of them.
fn as_guess(front: Shape, back: Shape) -> Guess? {
  decided = front.visible.shared_area(back.whole)
  if decided * 100 < min(front.whole.area(), back.whole.area()) { return none }
  pixels = front.visible.shared_with(back.whole)
  Guess { link: Link { back: back.id, front: front.id }, pixels }
}

pub fn Review.duplicates_of(self, id: Id) -> List<Id> {
  claim every other: Id { result.has(other) == @pairs_up(id, other) }

  @duplicates.filter_map(pair => partner(id, pair.older, pair.newer))
}

pub fn Review.guessed_with(self, id: Id) -> List<Id> {
  @guesses.filter_map(guess => partner(id, guess.link.back, guess.link.front))
}

pub fn Review.lists(self, one: Id, other: Id) -> Bool {
  @duplicates_of(one).has(other) or @guessed_with(one).has(other)
}

fn partner(id: Id, one: Id, other: Id) -> Id? {
  if id == one { other } else if id == other { one } else { none }
}
