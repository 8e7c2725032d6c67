import ../rules/labels { Labels, Object }
import ../rules/sketches { rectangle }

fn file_of(sheets: [Sheet], classes: Classes) -> Text {
  write(sheets.map(sheet => Rows(sheet, classes)))
}

test "each object has a line, even one that can't be seen" {
  var labels = Labels()
  box = labels.add(Object { outline: rectangle(10, 20, 50, 30), product: :box })
  jar = labels.add(Object { outline: rectangle(5, 0, 20, 60), product: :jar })
  labels.put_behind(box, jar)
  _ = labels.add(Object { outline: rectangle(5, 0, 20, 50) })
  _ = labels.add(Object { outline: rectangle(30, 25, 40, 45), product: :can })
  expect file_of([Sheet(:scene(7), labels)], Classes()).lines()[1..] == [
    "scene-07.png,1,box,25.0,1,2,400,10,20,40,10,300,20,20,30,10,4,",
    "scene-07.png,2,jar,0.0,1,,900,5,0,15,60,900,5,0,15,60,,3",
    "scene-07.png,3,unnamed,100.0,0,,750,5,0,15,50,0,,,,,,2",
    "scene-07.png,4,can,25.0,1,,200,30,25,10,20,150,30,30,10,15,1,",
  ]
}

test "each scene's objects are under its own picture, with all that they lie behind" {
  var labels = Labels()
  for left in [0, 20, 40] {
    _ = labels.add(Object { outline: rectangle(left, 0, left + 9, 5) })
  }

  unordered = Sheet(:scene(12), labels)
  labels.put_behind(1, 3)
  labels.put_behind(1, 2)
  rows = csv.rows(
    file_of([Sheet(:scene(7), labels), Sheet(:scene(8), Labels()), unordered], Classes()),
    ',',
  )
  expect rows[1..].map(row => "{row[0]} {row[1]}: {row[5]}") == [
    "scene-07.png 1: 2 3", "scene-07.png 2: ", "scene-07.png 3: ",
    "scene-12.png 1: ", "scene-12.png 2: ", "scene-12.png 3: ",
  ]
}

test "a scene with no labels has just the headings" {
  expect file_of([Sheet(:scene(7), Labels())], Classes())
    == "picture,object,class,hidden_percent,pieces,behind,"
      + "whole_area,whole_x,whole_y,whole_width,whole_height,"
      + "visible_area,visible_x,visible_y,visible_width,visible_height,"
      + "order_guessed_with,likely_duplicate_of\n"
}
