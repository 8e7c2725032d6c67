import ../scenes/stocking { last_scene }

const size = Dimensions { width: 300, height: 500 }

expect first_photo_id > last_scene

test "a photo that takes a removed one's name doesn't take its id, even after a reload" {
  var album = Album()
  aisle = album.add("aisle.png", size)
  first = album.add("door.png", size)
  album.remove(first.id)
  album = json.decode<Album>(json.encode(album))
  second = album.add("door.png", size)
  expect album.photos == [aisle, second] and second.id > first.id
  expect [1, aisle.id, first.id, second.id, second.id + 1].filter(id => album.has_lost(id))
    == [first.id]
}

test "a saved album isn't read if a name or an id could stand for two pictures" {
  var album = Album()
  for name in ["a.png", "b.png"] { _ = album.add(name, size) }
  (right, wrong) = each(("b.png", "a.png"), ("1002", "1001"), ("1003", "1002"), ("1001", "36"))
  expect json.try_decode<Album>(json.encode(album).replace(right, wrong)) is none
}
