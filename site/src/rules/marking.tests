import ./labels { Object }
import ./review { review_of }
import ./sketches { rectangle }

// Objects that are one pixel high, from front to back.
fn strips(objects: [(Product, Int, Int)]) -> Labels {
  var labels = Labels()
  for (product, left, right) in objects {
    _ = labels.add(Object { outline: rectangle(left, 0, right, 1), product })
  }

  labels
}

fn answer() -> Labels { strips([(:can, 0, 100), (:box, 80, 280)]) }

fn marked(given: Labels, truth: Labels) -> Marks { mark(given, review_of(given), truth) }

expect marked(answer(), answer()).score == 100 and marked(answer(), answer()).mistakes.is_empty()
expect marked(Labels(), answer()) == Marks { matches: [], missed: [1, 2], mistakes: [], score: 0 }

test "outlining only what's visible costs the hidden share" {
  marks = marked(strips([(:can, 0, 100), (:box, 120, 280)]), answer())
  expect marks.mistakes == [:poor_fit(2, 80.0)]
    and marks.score == 90
    and marks.average_fit() == 90.0
}

test "a wrong class and a wrong order each cost a quarter of an object" {
  marks = marked(strips([(:box, 80, 280), (:jar, 0, 100)]), answer())
  expect marks.mistakes == [:wrong_class(2, :can), :wrong_order(Link { back: 1, front: 2 })]
  expect marks.score == 75
}

test "the worse of two outlines of one object is extra, and counts against the score" {
  marks = marked(strips([(:can, 0, 90), (:can, 0, 100)]), answer())
  expect marks.mistakes == [:extra(1)] and marks.missed == [2] and marks.score == 33
}

test "an outline counts from a fit of 40%, and gets a remark below 85%" {
  marks = [39, 40, 84, 85].map(right => marked(strips([(:can, 0, right)]), answer()))
  expect marks.map(it => it.mistakes)
    == [[:extra(1)], [:poor_fit(1, 40.0)], [:poor_fit(1, 84.0)], []]
  expect marks.map(it => it.score) == [0, 20, 42, 42]
}

test "one outline round two objects finds only one of them" {
  marks = marked(strips([(:can, 0, 200)]), strips([(:can, 0, 90), (:can, 90, 200)]))
  expect marks.matches == [Match { given: 1, actual: 2, fit: 55.0 }] and marks.missed == [1]
}

test "a wrong order costs the object that's wrongly in front" {
  // The box earns three quarters of 50, and the can all of 100.
  expect marked(strips([(:box, 80, 180), (:can, 0, 100)]), answer()).score == 68
}

test "outlines that are apart are charged for a wrong order that's given, even through a chain" {
  var given = strips([(:box, 100, 280), (:can, 0, 100), (:jar, 400, 500)])
  given.put_behind(2, 3)
  expect marked(given, answer()).mistakes == [:extra(3)]
  given.put_behind(each(2, 3), 1)
  expect marked(given, answer()).mistakes == [:wrong_order(Link { back: 1, front: 2 }), :extra(3)]
}

test "an order that was taken back, or that decides only a sliver, costs nothing" {
  var given = strips([(:can, 0, 101), (:box, 100, 280)])
  given.put_behind(1, 2)
  given.forget_order(1, 2)
  expect given.order.is_before(2, 1) and marked(given, answer()).mistakes.is_empty()
}

test "a pair that's listed as a likely duplicate is charged for too" {
  given = strips([(:box, 0, 280), (:box, 0, 100)])
  expect review_of(given).duplicates_of(1) == [2]
  expect marked(given, answer()).mistakes.has(:wrong_order(Link { back: 1, front: 2 }))
}

test "of two outlines that fit equally, only the one in front is marked" {
  left = (Product.box, 80, 180)
  right = (Product.box, 180, 280)
  var given = strips([left, right, (:can, 0, 100)])
  given.put_behind(3, 1)
  expect marked(given, answer()).mistakes
    == [:poor_fit(1, 50.0), :wrong_order(Link { back: 1, front: 3 }), :extra(2)]

  given = strips([right, left, (:can, 0, 100)])
  given.put_behind(3, 2)
  expect marked(given, answer()).mistakes == [:poor_fit(1, 50.0), :extra(2)]
}

type Place = Int where 0 <= it <= 3

// Objects are drawn in order of `turn`, and two narrow outlines don't overlap.
data Attempt { turn: u8, is_narrow: Bool }

test "just the wrong orders that were given or asked for are charged, however they're drawn" (
  attempts: [Attempt; 4],
  statements: [(Place, Place); 3],
) {
  // In a row of four cans, each really lies behind the one on its left, and shares 40 pixels.
  places = [0, 1, 2, 3]
  row = strips(places.map(at => (Product.can, 60 * at, 60 * at + 100)))
  var given = Labels(), ids: List<Id> = [0, 0, 0, 0]
  for at in places.sorted_by(it => attempts[it].turn) {
    short = if attempts[at].is_narrow { 25 } else { 0 }
    outline = rectangle(60 * at + short, 0, 60 * at + 100 - short, 1)
    ids[at] = given.add(Object { outline, product: :can })
  }

  // This has each pair that the statements order, as (back, front).
  var said = places.map(at => (at, at))
  for (back, front) in statements {
    given.put_behind(ids[back], ids[front]) catch _ { continue }
    ahead = places.filter(at => said.has((front, at)))
    for behind in places.filter(at => said.has((at, back))) {
      said += ahead.map(at => (behind, at))
    }
  }

  asked = review_of(given).guesses.map(guess => guess.link)
  wrong = [1, 2, 3].filter(
    at => said.has((at - 1, at)) or asked.has(Link { back: ids[at - 1], front: ids[at] })
  )
  expect marked(given, row).mistakes.filter(it => it is :wrong_order(_))
    == wrong.map(at => Mistake.wrong_order(Link { back: ids[at], front: ids[at - 1] }))
}

test "one of our own classes is as wrong as any other" {
  marks = marked(strips([(:own(10), 0, 100), (:box, 80, 280)]), answer())
  expect marks.mistakes == [:wrong_class(1, :can)] and marks.score == 87
}
