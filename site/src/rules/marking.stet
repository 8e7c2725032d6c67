// Marks someone's labels against the true ones.
import ./labels { Labels }
import ./order { Id, Link, leads }
import ./product { Product }
import ./review { Review }
import ./survey { Percent, Shape, likeness }

// An outline that's less like an object than this isn't taken to be of it.
const least_fit: Percent = 40.0

// One that's less like it than this gets a remark.
const good_fit: Percent = 85.0

pub data Match { given: Id, actual: Id, fit: Percent }

// The ids are the labeller's, and an order is the one that they should have given.
pub type Mistake = wrong_class(Id, Product) | wrong_order(Link) | poor_fit(Id, Percent) | extra(Id)

// `missed` has the answer's ids, and `score` is out of 100.
pub data Marks { matches: List<Match>, missed: List<Id>, mistakes: List<Mistake>, score: Int }

// `second_look` is the review of `given` that the labeller is shown.
pub fn mark(given: Labels, second_look: Review, answer: Labels) -> Marks {
  // A wrong order is only charged for if it was given, or if Second look lists the pair.
  claim every mistake in result.mistakes {
    if mistake is :wrong_order(link) {
      is_contradicted(link, given) or is_listed(link, second_look)
    }
  }

  // With nothing left to settle, nobody pays for the order in which they happened to draw.
  claim every mistake in result.mistakes {
    if second_look.size() == 0 and mistake is :wrong_order(link) { is_contradicted(link, given) }
  }

  true_shapes = survey.shapes(answer)
  matches = pair_off(survey.shapes(given), true_shapes)
  missed = answer.objects.keys().filter(id => not matches.any(it => it.actual == id))
  extras = given.objects.keys().filter(id => not matches.any(it => it.given == id))

  var mistakes = List<Mistake>()
  for found in matches {
    if answer.objects[found.actual].product is some(product)
        and given.objects[found.given].product != product {
      mistakes.push(:wrong_class(found.given, product))
    }

    if found.fit < good_fit { mistakes.push(:poor_fit(found.given, found.fit)) }
  }

  // An answer is in order but states nothing, so its guesses are all the orders that can be seen.
  for seen in Review(answer, true_shapes).guesses {
    back = matches.first_where(it => it.actual == seen.link.back)?.given else continue
    front = matches.first_where(it => it.actual == seen.link.front)?.given else continue
    if not given.order.is_before(back, front) { continue }

    // The page has a guess for every pair, and the labeller only answers for those that it lists.
    if given.order.chains_to(back).has(front) or second_look.lists(back, front) {
      mistakes.push(:wrong_order(Link { back, front }))
    }
  }

  for id in extras { mistakes.push(:extra(id)) }

  possible = 1000 * (answer.objects.size + extras.size)
  score = if possible == 0 { 100 } else { 100 * matches.sum(it => credit(it, mistakes)) / possible }
  Marks { matches, missed, mistakes, score }
}

// The statements put this pair the other way round, directly or through a chain.
spec fn is_contradicted(link: Link, labels: Labels) -> Bool {
  any chain: List<Id> { leads(chain, link.front, link.back, labels.order.links) }
}

spec fn is_listed(link: Link, review: Review) -> Bool {
  review.pairs_up(link.back, link.front)
    or any guess in review.guesses { guess.link.is_of(link.back, link.front) }
}

// The best fits go first, and nothing is matched twice, so a duplicate is left over.
fn pair_off(given: [Shape], actual: [Shape]) -> List<Match> {
  claim all_fit(result)
  claim every later in 0..result.size {
    every earlier in 0..later {
      result[earlier].given != result[later].given
        and result[earlier].actual != result[later].actual
    }
  }

  var candidates = List<Match>()
  for one in given {
    invariant all_fit(candidates)

    for other in actual {
      fit = likeness(one.whole, other.whole)
      if fit >= least_fit {
        candidates.push(Match { given: one.id, actual: other.id, fit })
      }
    }
  }

  var matches = List<Match>()
  for next in candidates.sorted_by(it => -it.fit.units) {
    if not matches.any(it => it.given == next.given or it.actual == next.actual) {
      matches.push(next)
    }
  }

  matches.sorted_by(it => it.given)
}

spec fn all_fit(matches: [Match]) -> Bool { matches.all(it => 40.0 <= it.fit <= 100.0) }

// An object earns its fit, in thousandths. It loses a quarter of that for the wrong class, and
// another for standing in front of anything that it really lies behind.
fn credit(found: Match, mistakes: [Mistake]) -> Int {
  is_misnamed = mistakes.any(it => it is :wrong_class(id, _) and id == found.given)
  is_misplaced = mistakes.any(it => it is :wrong_order(link) and link.back == found.given)
  found.fit.units * (4 - Int(is_misnamed) - Int(is_misplaced)) / 4
}

pub fn Marks.average_fit(self) -> Percent? {
  if @matches.is_empty() { return none }
  Percent.units(@matches.sum(it => it.fit.units) / @matches.size)
}
