import ./labels { Object }
import ./sketches { rectangle }

// Objects that are one pixel high, so that their areas are their lengths.
fn strips(ends: [(Int, Int)]) -> Labels {
  var labels = Labels()
  for (left, right) in ends {
    _ = labels.add(Object { outline: rectangle(left, 0, right, 1) })
  }

  labels
}

fn review_of(labels: Labels) -> Review { Review(labels, survey.shapes(labels)) }

fn guessed(labels: Labels) -> List<(Int, Int)> {
  review_of(labels).guesses.map(guess => (Int(guess.link.back), Int(guess.link.front)))
}

test "outlines are likely duplicates from 70% alike, whatever their classes" {
  var labels = strips([(0, 100), (0, 70), (200, 300), (200, 269)])
  labels.classify(1, :can)
  labels.classify(2, :jar)
  labels.put_behind(1, 2)
  review = review_of(labels)
  expect review.duplicates == [Duplicate { older: 1, newer: 2, likeness: 70.0 }]
  expect review.duplicates_of(2) == [1] and review.duplicates_of(3).is_empty()
  expect review.unnamed == [3, 4]
}

test "a pair that's been checked as two objects needs an order instead" {
  var labels = strips([(0, 100), (0, 100)])
  expect guessed(labels).is_empty()
  labels.mark_distinct(1, 2)
  expect review_of(labels).duplicates.is_empty() and guessed(labels) == [(2, 1)]
}

test "an order that follows from other statements isn't asked for" {
  var labels = strips([(0, 100), (50, 150), (300, 400)])
  labels.put_behind(1, 3)
  expect guessed(labels) == [(1, 2)]
  labels.put_behind(3, 2)
  expect guessed(labels).is_empty()
}

test "nor is one that decides just a sliver, or only pixels that a third object hides" {
  expect guessed(strips([(0, 200), (199, 500)])).is_empty()
  expect guessed(strips([(0, 200), (198, 500)])) == [(2, 1)]
  expect guessed(strips([(90, 130), (0, 120), (100, 220)])) == [(2, 1), (3, 1)]
}
