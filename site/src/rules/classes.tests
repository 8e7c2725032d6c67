import ./labels { Labels, Object }
import ./sketches { rectangle }

fn with_tray() -> Classes {
  var classes = Classes()
  classes.add(" Tray ")
  classes
}

// Tries the name for a new class, and for class 12.
fn refusals_of(name: Str, edit classes: Classes) -> List<BadName> {
  var refusals = List<BadName>()
  classes.add(name) catch refusal { refusals.push(refusal) }
  classes.rename(12, name) catch refusal { refusals.push(refusal) }
  refusals
}

test "the first nine keep their names and ids, and ours follow as they were typed" {
  var classes = with_tray()
  classes.add("\u{a0}éclair BOX\t")
  expect classes.all().map(it => "{it.id()} {classes.label(it)} {classes.exported_name(it)}") == [
    "1 Bottle bottle", "2 Can can", "3 Jar jar", "4 Box box", "5 Carton carton", "6 Bag bag",
    "7 Apple apple", "8 Banana banana", "9 Baguette baguette", "10 Tray Tray",
    "11 éclair BOX éclair BOX",
  ]
}

test "a name is refused if it's blank, too long or taken, whether it's added or given later" {
  (name, reason) = each(
    ("tray", BadName.taken),
    ("CAN", BadName.taken),
    (" Unnamed", BadName.taken),
    ("ÉCLAIR", BadName.taken),
    ("", BadName.blank),
    (" \u{3000} ", BadName.blank),
    ("x".repeat(41), BadName.too_long),
  )
  var classes = with_tray()
  for other in ["éclair", "Crate"] { classes.add(other) }
  expect refusals_of(name, edit classes) == [reason, reason]
  expect classes.own == ["Tray", "éclair", "Crate"]
}

test "a name may have 40 characters of any size, or differ from its old one only in case" {
  name = each("🥫".repeat(40), "TRAY", "x")
  var classes = with_tray()
  classes.rename(10, " {name} ")
  expect classes.label(:own(10)) == name
}

test "a name that's been given up can go to a new class, which has a new id" {
  var classes = with_tray()
  classes.rename(10, "Crate")
  classes.add("Tray")
  expect classes.label(:own(10)) == "Crate" and classes.label(:own(11)) == "Tray"
  expect json.try_decode<Classes>(json.encode(classes)) == classes
}

test "a name that only looks blank, or just like another, is refused" {
  (name, reason) = each(
    ("\u{200b}", BadName.blank),
    ("\u{2060} \u{3164}", BadName.blank),
    ("Can\u{200b}", BadName.taken),
    ("tray  2", BadName.taken),
    ("Tray\u{a0}2", BadName.taken),
    ("object", BadName.taken),
  )
  var classes = Classes()
  for other in ["Tray 2", "Tray2", "Objects"] { classes.add(other) }
  expect refusals_of(name, edit classes) == [reason, reason]

  classes.rename(10, "TRAY 2")
  expect classes.rename(10, "Object") fails BadName.taken
  expect classes.own == ["TRAY 2", "Tray2", "Objects"]
}

test "an accepted name keeps what can't be seen, and that counts toward its length" {
  var classes = Classes()
  name = "A\u{200b}  " + "b".repeat(36)
  expect classes.add(name + "\u{200b}") fails BadName.too_long
  classes.add(" {name} ")
  expect classes.own == [name]
}

// These are some of each, from Unicode's lists.
const unseen: List<Text> = [
  "",
  "",
  "\u{ad}",
  "\u{34f}",
  "\u{115f}",
  "\u{180e}",
  "\u{200b}",
  "\u{200d}",
  "\u{202e}",
  "\u{2060}",
  "\u{3164}",
  "\u{fe0f}",
  "\u{feff}",
  "\u{ffa0}",
  "\u{e0041}",
]

const spaces: List<Text> = [" ", "\t", "\n", "\u{85}", "\u{a0}", "\u{2003}", "\u{2028}", "\u{3000}"]

// Spells a name so that it reads the same, in the way that `picks` chooses.
fn disguised(name: Str, picks: [u8]) -> Text {
  var text = "", at = 0
  for c in unicode.nfd(" {name} ").chars {
    pick = Int(picks[at % picks.size])
    if c == ' ' {
      text.add(spaces[pick % 8] + unseen[pick % 15] + spaces[pick / 32].repeat(pick % 2))
    } else {
      text.push_char(if pick % 2 == 0 { c } else { unicode.upper_char(c) })
      text.add(unseen[pick % 15])
    }

    at += 1
  }

  text
}

test "no disguise gets a name past the rules, or makes a new name look taken" (picks: [u8; 12]) {
  var labels = Labels(), classes = Classes()
  unnamed = labels.name(labels.add(Object { outline: rectangle(0, 0, 1, 1) }), classes).cut(' ').0
  for name in ["Tray 2", "éclair box", "Crate"] { classes.add(name) }
  for name in built_in.map(it => it.built_in_label) + ["Tray 2", "éclair box", no_class, unnamed] {
    expect refusals_of(disguised(name, picks), edit classes) == [BadName.taken, BadName.taken]
  }

  expect refusals_of(disguised("", picks), edit classes) == [BadName.blank, BadName.blank]
  for name in ["Tray2", "Tray 22", "eclair box", "C an"] { classes.add(disguised(name, picks)) }
}
