import ./sketches { polygon, rectangle }

fn three_objects() -> Labels {
  var labels = Labels()
  for left in 0..3 { _ = labels.add(Object { outline: rectangle(left, 0, 9, 9) }) }
  labels
}

test "an object is named by its class and a number that's never used again" {
  var labels = three_objects()
  labels.classify(2, :jar)
  expect labels.name(1, Classes()) == "Object 1" and labels.name(2, Classes()) == "Jar 2"
  labels.remove(3)
  expect labels.add(Object { outline: rectangle(0, 0, 1, 1) }) == 4
}

test "an outline has to enclose a pixel" {
  var labels = three_objects()
  line = polygon([(0, 0), (5, 0), (9, 0)])
  expect labels.add(Object { outline: line }) fails EnclosesNothing {}
  expect labels.reshape(1, line) fails EnclosesNothing {}
  expect labels == three_objects()
}

test "a pair can be turned round, unless other statements stand in the way" {
  var labels = three_objects()
  labels.put_behind(3, 1)
  labels.reorder(1, 3)
  labels.put_behind(1, 2)
  labels.put_behind(2, 3)
  expect labels.reorder(3, 1) fails WouldLoop { chain: [1, 2, 3] }
  expect labels.order.says(1, 3)
}

test "a checked pair is reopened when either outline changes" {
  var labels = three_objects()
  labels.mark_distinct(2, 1)
  labels.reshape(3, rectangle(0, 0, 5, 5))
  expect labels.are_distinct(1, 2)
  labels.reshape(each(1, 2), rectangle(0, 0, 5, 5))
  expect not labels.are_distinct(1, 2)
}

test "a merge keeps the larger whole area, whatever its box, and else the lower number" {
  (one, other) = each((1, 2), (2, 1))
  (second, stays) = each(
    (rectangle(0, 0, 11, 10), 2),
    (rectangle(1, 0, 11, 10), 1),
    (polygon([(0, 0), (12, 0), (0, 12)]), 1),
  )
  outlines = [rectangle(0, 0, 10, 10), second]
  var labels = Labels()
  for outline in outlines { _ = labels.add(Object { outline }) }
  labels.put_behind(stays, 3 - stays)
  expect labels.merge(one, other) == stays
  expect labels.objects.keys() == [stays] and labels.objects[stays].outline == outlines[stays - 1]
  expect labels.add(Object { outline: second }) == 3
}

test "the one that stays takes the other's class only if it has none" {
  choices: List<(Product?, Product?, Product?)> = [
    (:jar, :can, :jar),
    (:jar, none, :jar),
    (none, :own(10), :own(10)),
    (none, none, none),
  ]
  (own, others, expected) = choices[each(0..choices.size)]
  var labels = Labels()
  _ = labels.add(Object { outline: rectangle(0, 0, 9, 9), product: others })
  _ = labels.add(Object { outline: rectangle(0, 0, 10, 9), product: own })
  expect labels.merge(1, 2) == 2 and labels.objects[2].product == expected
}

test "a checked pair outlasts a merge only if its own object stays" {
  (checked, lasts) = each((1, true), (2, false))
  var labels = three_objects()
  labels.mark_distinct(checked, 3)
  expect labels.merge(1, 2) == 1
  expect labels.are_distinct(1, 3) == lasts and not labels.are_distinct(2, 3)
}

test "saved labels read back, but not if a loop or a stranger was written into them" {
  var labels = three_objects()
  labels.put_behind(2, 1)
  saved = json.encode(labels)
  expect json.try_decode<Labels>(saved) == labels
  link = each(`{"back":1,"front":2}`, `{"back":3,"front":3}`, `{"back":7,"front":1}`)
  expect json.try_decode<Labels>(saved.replace(`"links":[`, `"links":[` + link + ",")) is none
}

type Few = Int where 1 <= it <= 4
type Step = say(Few, Few) | replace(Few, Few) | take_back(Few, Few)

// Whether a chain of `said` leads from `back` to `front`. Each pair is (back, front).
fn lies_behind(said: [(Id, Id)], back: Id, front: Id) -> Bool {
  back == front or said.any(pair => pair.0 == back and lies_behind(said, pair.1, front))
}

test "the statements agree with a plain list of pairs" (steps: List<Step>) {
  var labels = three_objects(), said = List<(Id, Id)>()
  _ = labels.add(Object { outline: rectangle(3, 0, 9, 9) })
  for step in steps {
    match step {
      :say(back, front) | :replace(back, front) => {
        kept = said.filter(pair => step is :say(_, _) or pair != (front, back))
        var is_refused = false
        {
          if step is :say(_, _) {
            labels.put_behind(back, front)
          } else {
            labels.reorder(back, front)
          }
        } catch _ {
          is_refused = true
        }

        expect is_refused == lies_behind(kept, front, back)
        if not is_refused and not said.has((back, front)) { said = kept + [(back, front)] }
      }
      :take_back(one, other) => {
        labels.forget_order(one, other)
        said.retain(pair => pair != (one, other) and pair != (other, one))
      }
    }

    expect labels.order.links.map(link => (link.back, link.front)).sorted() == said.sorted()
    expect said.all(((back, front)) => labels.order.is_before(front, back))
  }

  expect json.try_decode<Labels>(json.encode(labels)) == labels
}

test "nor if an object is listed twice or not at all, or its number could be given out again" {
  saved = json.encode(three_objects())
  (right, wrong) = each(
    ("[1,2,3]", "[1,2,3,2]"),
    ("[1,2,3]", "[1,3]"),
    ("[1,2,3]", "[1,2,3,0]"),
    (`"next_id":4`, `"next_id":3`),
  )
  expect json.try_decode<Labels>(saved.replace(right, wrong)) is none
}

test "nor if a corner is outside their own picture" {
  var labels = Labels(Dimensions { width: 300, height: 500 })
  _ = labels.add(Object { outline: rectangle(200, 400, 300, 500) })
  saved = json.encode(labels)
  expect json.try_decode<Labels>(saved) == labels
  (right, wrong) = each((`"x":300`, `"x":301`), (`"y":500`, `"y":501`))
  expect json.try_decode<Labels>(saved.replace(right, wrong)) is none
}

test "labels that were saved before there were photos have a scene's size" {
  saved = `{"objects":[[1,{"outline":{"corners":[{"x":0,"y":0},{"x":960,"y":0},{"x":960,"y":600}]},`
    + `"product":"jar"}]],"order":{"front_to_back":[1],"links":[]},"distinct":[],"next_id":2}`
  var labels = Labels(Dimensions { width: 960, height: 600 })
  _ = labels.add(Object { outline: polygon([(0, 0), (960, 0), (960, 600)]), product: :jar })
  expect json.try_decode<Labels>(saved) == labels
  expect json.try_decode<Labels>(saved.replace("600", "601")) is none
}

// Each of the six pairs of four objects is left unordered, or ordered either way.
test "every merge among four objects agrees with renaming in a plain list of pairs" {
  pairs: List<(Id, Id)> = [(1, 2), (1, 3), (1, 4), (2, 3), (2, 4), (3, 4)]
  (kept, gone) = pairs[each(0..pairs.size)]
  for choice in 0..729 {
    var labels = Labels(), said = List<(Id, Id)>()
    for _ in 0..4 { _ = labels.add(Object { outline: rectangle(0, 0, 1, 1) }) }
    for at, (one, other) in pairs {
      way = choice / Int(3).pow(at) % 3
      (back, front) = if way == 1 { (one, other) } else { (other, one) }
      if way == 0 or lies_behind(said, front, back) { continue }
      labels.put_behind(back, front)
      said.push((back, front))
    }

    var merged = List<(Id, Id)>(), has_loop = false
    for (back, front) in said {
      pair = (if back == gone { kept } else { back }, if front == gone { kept } else { front })
      if pair.0 == pair.1 or merged.has(pair) { continue }
      if lies_behind(merged, pair.1, pair.0) { has_loop = true } else { merged.push(pair) }
    }

    before = copy labels
    if has_loop {
      expect labels.merge(gone, kept) fails WouldLoop { .. }
      expect labels == before
    } else {
      expect labels.merge(gone, kept) == kept
      expect labels.order.links.map(link => (link.back, link.front)).sorted() == merged.sorted()
      expect merged.all(((back, front)) => labels.order.is_before(front, back))
      expect json.try_decode<Labels>(json.encode(labels)) == labels
    }
  }
}
