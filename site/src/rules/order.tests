fn five_objects() -> Order {
  var order = Order()
  for id in 1..=5 { order.add(id) }
  order
}

test "an object can't lie behind itself" {
  var order = five_objects()
  expect order.put_behind(2, 2) fails WouldLoop { chain: [2] }
}

test "a loop is refused with its chain, and allowed once the chain is broken" {
  var order = five_objects()
  order.put_behind(1, 2)
  order.put_behind(2, 3)
  expect order.put_behind(2, 1) fails WouldLoop { chain: [1, 2] }
  expect order.put_behind(3, 1) fails WouldLoop { chain: [1, 2, 3] }
  order.remove(2)
  order.put_behind(3, 1)
}

test "an object takes what's behind it along, and confirming the order moves nothing" {
  var order = five_objects()
  order.put_behind(3, 1)
  expect order.front_to_back == [1, 2, 3, 4, 5]
  order.put_behind(1, 4)
  expect order.front_to_back == [2, 4, 5, 1, 3]
}

test "forgetting a pair leaves the other statements" {
  pair = each((1, 2), (2, 1))
  var order = five_objects()
  order.put_behind(1, 2)
  order.put_behind(1, 3)
  order.put_behind(1, 3)
  order.forget(pair.0, pair.1)
  expect order.links == [Link { back: 1, front: 3 }]
}

// Each pair is (back, front).
fn saying(pairs: [(Id, Id)]) -> Order {
  var order = five_objects()
  for (back, front) in pairs { order.put_behind(back, front) }
  order
}

fn pairs_of(order: Order) -> List<(Id, Id)> { order.links.map(it => (it.back, it.front)).sorted() }

test "a merge takes over statements on both sides, and keeps one that both had once" {
  var order = saying([(1, 2), (3, 2), (3, 4), (5, 3), (5, 2)])
  order.merge(1, 3)
  expect pairs_of(order) == [(1, 2), (1, 4), (5, 1), (5, 2)]
  expect order.front_to_back == [2, 4, 1, 5]
}

test "what was said between the two goes, and moves nothing else" {
  var order = saying([each((1, 3), (3, 1))])
  others = order.front_to_back.filter(id => id != 3)
  order.merge(1, 3)
  expect order.links.is_empty() and order.front_to_back == others
}

test "a merge is refused if anything lies between the two, even if they're ordered directly too" {
  (kept, gone) = each((1, 2), (2, 1))
  said: List<(Id, Id)> = [(1, 2), (5, 2), (1, 3), (3, 4), (4, 2)]
  before = saying(said[each(0, 1)..])
  var order = copy before
  expect order.merge(kept, gone) fails WouldLoop { chain: [1, 3, 4, 2] }
  expect order == before
  order.forget(3, 4)
  order.merge(kept, gone)
  expect pairs_of(order) == [(kept, 3), (4, kept), (5, kept)]
}
