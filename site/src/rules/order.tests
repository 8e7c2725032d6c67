fn five_objects() -> Order {
  var order = Order()
  for id in 1..=5 { order.add(id) }
  order
}

test "an object can't lie behind itself" {
  var order = five_objects()
  expect order.put_behind(2, 2) fails WouldLoop { chain: [2] }
}

test "a loop is refused with its chain, and allowed once the chain is broken" {
  var order = five_objects()
  order.put_behind(1, 2)
  order.put_behind(2, 3)
  expect order.put_behind(2, 1) fails WouldLoop { chain: [1, 2] }
  expect order.put_behind(3, 1) fails WouldLoop { chain: [1, 2, 3] }
  order.remove(2)
  order.put_behind(3, 1)
}

test "an object takes what's behind it along, and confirming the order moves nothing" {
  var order = five_objects()
  order.put_behind(3, 1)
  expect order.front_to_back == [1, 2, 3, 4, 5]
  order.put_behind(1, 4)
  expect order.front_to_back == [2, 4, 5, 1, 3]
}

test "forgetting a pair leaves the other statements" {
  pair = each((1, 2), (2, 1))
  var order = five_objects()
  order.put_behind(1, 2)
  order.put_behind(1, 3)
  order.put_behind(1, 3)
  order.forget(pair.0, pair.1)
  expect order.links == [Link { back: 1, front: 3 }]
}
