import ./geometry { scene_size }
import ./labels { Object }
import ./outline { Outline }
import ./product { Product }
import ./sketches { Small, polygon, rectangle, small }

// Objects that are one pixel high, so that their areas are their lengths.
fn strips(ends: [(Int, Int)]) -> Labels {
  var labels = Labels()
  for (left, right) in ends {
    _ = labels.add(Object { outline: rectangle(left, 0, right, 1) })
  }

  labels
}

pub fn review_of(labels: Labels) -> Review { Review(labels, survey.shapes(labels)) }

fn guessed(labels: Labels) -> List<(Int, Int)> {
  review_of(labels).guesses.map(guess => (Int(guess.link.back), Int(guess.link.front)))
}

test "outlines are likely duplicates from 70% alike, whatever their classes" {
  var labels = strips([(0, 100), (0, 70), (200, 300), (200, 269)])
  labels.classify(1, :can)
  labels.classify(2, :jar)
  labels.put_behind(1, 2)
  review = review_of(labels)
  expect review.duplicates == [Duplicate { older: 1, newer: 2, evidence: :alike(70.0) }]
  expect review.duplicates_of(2) == [1] and review.duplicates_of(3).is_empty()
  expect review.unnamed == [3, 4]
}

test "a pair that's been checked as two objects needs an order instead" {
  var labels = strips([(0, 100), (0, 100)])
  expect guessed(labels).is_empty()
  labels.mark_distinct(1, 2)
  expect review_of(labels).duplicates.is_empty() and guessed(labels) == [(2, 1)]
}

test "an order that follows from other statements isn't asked for" {
  var labels = strips([(0, 100), (50, 150), (300, 400)])
  labels.put_behind(1, 3)
  expect guessed(labels) == [(1, 2)]
  labels.put_behind(3, 2)
  expect guessed(labels).is_empty()
}

test "nor is one that decides just a sliver, or only pixels that a third object hides" {
  expect guessed(strips([(0, 200), (199, 500)])).is_empty()
  expect guessed(strips([(0, 200), (198, 500)])) == [(2, 1)]
  expect guessed(strips([(90, 130), (0, 120), (100, 220)])) == [(2, 1), (3, 1)]
}

test "a likeness counts as it's shown, to a tenth" {
  // These pairs are 69.951% and 69.948% alike.
  labels = strips([(0, 203), (0, 142), (300, 493), (300, 435)])
  expect review_of(labels).duplicates == [Duplicate { older: 1, newer: 2, evidence: :alike(70.0) }]
}

// The first object is in front.
fn evidence_for(first: (Product?, Outline), second: (Product?, Outline)) -> List<Evidence> {
  var labels = Labels()
  for (product, outline) in [first, second] { _ = labels.add(Object { outline, product }) }
  review_of(labels).duplicates.map(pair => pair.evidence)
}

test "an outline is a likely duplicate from 90% inside another of its class, in either order" {
  (large, little) = (rectangle(100, 100, 400, 400), rectangle(310, 100, 410, 200))
  expect evidence_for((:box, large), (:box, little)) == [:inside(90.0, 2, 1)]
  expect evidence_for((:box, little), (:box, large)) == [:inside(90.0, 1, 2)]
  expect evidence_for((:box, large), (:box, little.moved(1, 0, scene_size))).is_empty()
}

test "lying inside doesn't count if the classes differ, or if either is unnamed" {
  (large, little) = (rectangle(100, 100, 400, 400), rectangle(310, 100, 410, 200))
  expect evidence_for((:box, large), (:can, little)).is_empty()
  expect evidence_for((:box, large), (none, little)).is_empty()
  expect evidence_for((none, large), (:box, little)).is_empty()
  expect evidence_for((none, large), (none, little)).is_empty()
}

test "a share inside counts as it's shown, to a tenth" {
  // Of these, 1799 pixels in 2000 are inside, which is 89.95%, and 170 in 189, which is 89.947%.
  notched = polygon([(0, 0), (180, 0), (180, 9), (179, 9), (179, 99), (0, 99)])
  expect evidence_for((:box, notched), (:box, rectangle(0, 0, 200, 10))) == [:inside(90.0, 2, 1)]
  expect evidence_for((:box, notched), (:box, rectangle(10, 0, 199, 1))).is_empty()
}

test "a pair that meets both rules is listed once, as alike" {
  outline = rectangle(100, 100, 200, 300)
  expect evidence_for((:can, outline), (:can, outline)) == [:alike(100.0)]
  expect evidence_for((:can, outline), (:jar, outline)) == [:alike(100.0)]
}

type Side = Int where 1 <= it <= small

// With just two classes, a pair often has the same one.
type Class = Product where it is :can | :jar

data Block { left: Small, top: Small, across: Side, down: Side, product: Class? }

fn Block.area(self) -> Int { @across * @down }

fn Block.has(self, pixel: (Int, Int)) -> Bool {
  0 <= pixel.0 - @left < @across and 0 <= pixel.1 - @top < @down
}

test "the flags agree with asking each pixel" (
  blocks: [Block; 5],
  statements: [(u8, u8); 3],
  kept: (u8, u8),
) {
  var labels = Labels()
  for it in blocks {
    _ = labels.add(Object {
      outline: rectangle(it.left, it.top, it.left + it.across, it.top + it.down),
      product: it.product,
    })
  }

  for (back, front) in statements {
    labels.reorder(Int(back) % 5 + 1, Int(front) % 5 + 1) catch _ {}
  }

  kept_ids = [Int(kept.0) % 5 + 1, Int(kept.1) % 5 + 1]
  labels.mark_distinct(kept_ids[0], kept_ids[1])

  ids = labels.order.front_to_back
  pixels = List.filled_by(4 * small * small, at => (at % (2 * small), at / (2 * small)))
  var duplicates = List<(Id, Id)>(), guesses = List<(Int, Int)>()
  for at, front in ids {
    for back in ids[at + 1..] {
      (one, other) = (blocks[front - 1], blocks[back - 1])
      both = pixels.filter(it => one.has(it) and other.has(it))
      decided = both.count(it => not ids[..at].any(id => blocks[id - 1].has(it)))
      are_alike = 10 * both.size >= 7 * pixels.count(it => one.has(it) or other.has(it))
      is_inside = one.product is not none
        and one.product == other.product
        and 10 * both.size >= 9 * min(one.area(), other.area())
      if (are_alike or is_inside) and not (kept_ids.has(front) and kept_ids.has(back)) {
        duplicates.push((min(front, back), max(front, back)))
      } else if [one, other].any(it => 100 * decided >= it.area())
          and not labels.order.chains_to(front).has(back) {
        guesses.push((back, front))
      }
    }
  }

  expect review_of(labels).duplicates.map(it => (it.older, it.newer)) == duplicates.sorted()
  expect guessed(labels).sorted() == guesses.sorted()
}

test "our own classes count as the nine do" {
  (large, little) = (rectangle(100, 100, 400, 400), rectangle(310, 100, 410, 200))
  expect evidence_for((:own(10), large), (:own(10), little)) == [:inside(90.0, 2, 1)]
  expect evidence_for((:own(10), large), (:own(11), little)).is_empty()
}
