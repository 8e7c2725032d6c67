import test_tabs { BrowserTab, css }
import ../steps { choose, click_at, crossed, open_with, outline_of, stage }
import ./commands

with test_tabs

fn half_drawn() -> BrowserTab {
  tab = open_with(crossed())
  tab.click("Outline")
  click_at(tab, [(600, 100), (800, 100), (800, 200)])
  tab
}

test "looking at another object's figures doesn't cost a half-drawn outline" {
  tab = half_drawn()
  choose(tab, "Bottle 2")
  tab.click("Outline")
  expect tab.count(css(".corner")) == 3
}

test "the browser asks before a half-drawn outline is left" {
  tab = half_drawn()
  tab.reload()
  expect tab.browser_messages() == ["Leave site?"]
}

test "a half-drawn outline can be finished after any detour" {
  set_time_limit(120s)
  tab = half_drawn()
  detours: List<List<Text>> = [
    ["Select"],
    ["Next scene", "Outline", "Cancel", "Previous scene"],
    ["Next scene", "Outline", stage(), "Undo", "Previous scene"],
    ["Pulled apart", css(".exhibit:first-of-type")],
    [css(".row-link", text: "Bottle 2"), "Behind what I click", "Cancel"],
    [css(".row-link", text: "Bottle 2"), "Copy", "Undo"],
    ["Check my work", "Export", "Close"],
  ]
  for target in detours[each(0..detours.size)] { tab.click(target) }
  for button in ["Outline", "Finish"] { tab.click(button) }
  expect outline_of(tab, 3) == "M600 100L800 100L800 200Z"
}

test "no key touches a half-drawn outline while another tool is in hand" {
  set_time_limit(120s)
  tab = half_drawn()
  for command in commands.anywhere + commands.on_picture {
    tab.click("Select")
    tab.press_in(stage(), command.keys.replace("mod", "ctrl").replace("plus", "+"))
  }

  for button in ["Outline", "Finish"] { tab.click(button) }
  expect outline_of(tab, 3) == "M600 100L800 100L800 200Z"
}

test "an outline that's put aside still shows, and an export of its scene warns of it" {
  tab = half_drawn()
  tab.click("Select")
  expect tab.attribute(css(".draft"), "d") == "M600 100L800 100L800 200"
  expect tab.is_visible("Press Outline to go on with your unfinished outline.")

  warning = "The outline that you're drawing is left out until you finish it."
  for button in ["Next scene", "Export"] { tab.click(button) }
  expect not tab.is_visible(warning)
  tab.click("Include every labelled scene")
  expect tab.is_visible(warning)
}

test "nothing is left of an outline that's been finished or canceled" {
  tab = half_drawn()
  ending = each("Finish", "Cancel", "escape")
  if ending == "escape" { tab.press(ending) } else { tab.click(ending) }
  tab.click("Outline")
  expect tab.count(css(".corner")) == 0
  tab.reload()
  expect tab.browser_messages().is_empty()
}
