fn can(id: Id, x: Int, y: Int = 0) -> Wish {
  Wish {
    full: Tag { id, text: "Can {id}", x, y, half_width: 30 },
    short: Tag { id, text: "{id}", x, y, half_width: 12 },
  }
}

fn texts(wishes: [Wish]) -> List<Text> { arrange(wishes).map(tag => tag.text) }

expect texts([]).is_empty()

test "a tag that would cover another shrinks to its number, or else is left out" {
  expect [62, 61, 44, 43].map(x => texts([can(21, 0), can(7, x)]))
    == [["Can 21", "Can 7"], ["Can 21", "7"], ["Can 21", "7"], ["Can 21"]]
  expect [24, 23].map(y => texts([can(21, 0), can(7, 0, y)])) == [["Can 21", "Can 7"], ["Can 21"]]
}

test "a tag that's left out takes no room" {
  expect texts([can(1, 0), can(2, 40), can(3, 80)]) == ["Can 1", "Can 3"]
}
