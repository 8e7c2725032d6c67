fn with_tray() -> Classes {
  var classes = Classes()
  classes.add(" Tray ")
  classes
}

// Tries the name for a new class, and for class 12.
fn refusals_of(name: Str, edit classes: Classes) -> List<BadName> {
  var refusals = List<BadName>()
  classes.add(name) catch refusal { refusals.push(refusal) }
  classes.rename(12, name) catch refusal { refusals.push(refusal) }
  refusals
}

test "the first nine keep their names and ids, and ours follow as they were typed" {
  var classes = with_tray()
  classes.add("\u{a0}éclair BOX\t")
  expect classes.all().map(it => "{it.id()} {classes.label(it)} {classes.exported_name(it)}") == [
    "1 Bottle bottle", "2 Can can", "3 Jar jar", "4 Box box", "5 Carton carton", "6 Bag bag",
    "7 Apple apple", "8 Banana banana", "9 Baguette baguette", "10 Tray Tray",
    "11 éclair BOX éclair BOX",
  ]
}

test "a name is refused if it's blank, too long or taken, whether it's added or given later" {
  (name, reason) = each(
    ("tray", BadName.taken),
    ("CAN", BadName.taken),
    (" Unnamed", BadName.taken),
    ("ÉCLAIR", BadName.taken),
    ("", BadName.blank),
    (" \u{3000} ", BadName.blank),
    ("x".repeat(41), BadName.too_long),
  )
  var classes = with_tray()
  for other in ["éclair", "Crate"] { classes.add(other) }
  expect refusals_of(name, edit classes) == [reason, reason]
  expect classes.own == ["Tray", "éclair", "Crate"]
}

test "a name may have 40 characters of any size, or differ from its old one only in case" {
  name = each("🥫".repeat(40), "TRAY", "x")
  var classes = with_tray()
  classes.rename(10, " {name} ")
  expect classes.label(:own(10)) == name
}

test "a name that's been given up can go to a new class, which has a new id" {
  var classes = with_tray()
  classes.rename(10, "Crate")
  classes.add("Tray")
  expect classes.label(:own(10)) == "Crate" and classes.label(:own(11)) == "Tray"
  expect json.try_decode<Classes>(json.encode(classes)) == classes
}

test "a name that only looks blank, or just like another, is refused" {
  (name, reason) = each(
    ("\u{200b}", BadName.blank),
    ("\u{2060} \u{3164}", BadName.blank),
    ("Can\u{200b}", BadName.taken),
    ("tray  2", BadName.taken),
    ("Tray\u{a0}2", BadName.taken),
    ("object", BadName.taken),
  )
  var classes = Classes()
  for other in ["Tray 2", "Tray2", "Objects"] { classes.add(other) }
  expect refusals_of(name, edit classes) == [reason, reason]

  classes.rename(10, "TRAY 2")
  expect classes.rename(10, "Object") fails BadName.taken
  expect classes.own == ["TRAY 2", "Tray2", "Objects"]
}

test "an accepted name keeps what can't be seen, and that counts toward its length" {
  var classes = Classes()
  name = "A\u{200b}  " + "b".repeat(36)
  expect classes.add(name + "\u{200b}") fails BadName.too_long
  classes.add(" {name} ")
  expect classes.own == [name]
}
