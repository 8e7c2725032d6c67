// Follows README.md's example, taking its keys and its figures from the file itself.
import test_tabs { BrowserTab, open_tab }
import ./steps { exported, questions, rows }

const readme: Str = embed "../../README.md"

// The example's indented lines.
fn shown_lines() -> List<Text> {
  after = readme.cut_text("### An example").1 else panic("README.md has an example")
  after.cut_text("\n## ").0
    .lines()
    .filter_map(line => line.strip_prefix("    ").map(it => Text(it)))
}

fn press_keys(tab: BrowserTab, line: Str) {
  for word in line.words() {
    (key, times) = word.cut_text("×")
    count = (times else "1").to_int() else panic("a number follows ×")
    for _ in 0..count { tab.press(key.lower_ascii()) }
  }
}

test "README.md's example runs as shown" with test_tabs {
  set_time_limit(120s)
  shown = shown_lines()
  tab = open_tab("/")
  tab.click("Next scene")
  expect rows(tab).is_empty()
  for keys in shown[..2] { press_keys(tab, keys) }
  expect questions(tab) == ["Does Bottle 2 lie behind Baguette 1?"]
  tab.click("No, in front")
  file = exported(tab, "Summary (CSV)")[0]
  expect file.name == "scene-02.csv" and file.text() == shown[2..].join("\n") + "\n"
}
