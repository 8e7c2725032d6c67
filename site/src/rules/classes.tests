fn with_tray() -> Classes {
  var classes = Classes()
  classes.add(" Tray ")
  classes
}

test "the first nine keep their names and ids, and ours follow as they were typed" {
  var classes = with_tray()
  classes.add("\u{a0}éclair BOX\t")
  expect classes.all().map(it => "{it.id()} {classes.label(it)} {classes.exported_name(it)}") == [
    "1 Bottle bottle", "2 Can can", "3 Jar jar", "4 Box box", "5 Carton carton", "6 Bag bag",
    "7 Apple apple", "8 Banana banana", "9 Baguette baguette", "10 Tray Tray",
    "11 éclair BOX éclair BOX",
  ]
}

test "a name is refused if it's blank, too long or taken, whether it's added or given later" {
  (name, reason) = each(
    ("tray", BadName.taken),
    ("CAN", BadName.taken),
    (" Unnamed", BadName.taken),
    ("ÉCLAIR", BadName.taken),
    ("", BadName.blank),
    (" \u{3000} ", BadName.blank),
    ("x".repeat(41), BadName.too_long),
  )
  var classes = with_tray()
  for other in ["éclair", "Crate"] { classes.add(other) }
  var refusals = List<BadName>()
  classes.add(name) catch refusal { refusals.push(refusal) }
  classes.rename(12, name) catch refusal { refusals.push(refusal) }
  expect refusals == [reason, reason] and classes.own == ["Tray", "éclair", "Crate"]
}

test "a name may have 40 characters of any size, or differ from its old one only in case" {
  name = each("🥫".repeat(40), "TRAY", "x")
  var classes = with_tray()
  classes.rename(10, " {name} ")
  expect classes.label(:own(10)) == name
}

test "a name that's been given up can go to a new class, which has a new id" {
  var classes = with_tray()
  classes.rename(10, "Crate")
  classes.add("Tray")
  expect classes.label(:own(10)) == "Crate" and classes.label(:own(11)) == "Tray"
  expect json.try_decode<Classes>(json.encode(classes)) == classes
}
