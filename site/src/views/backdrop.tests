import test_tabs { css, open_tab }
import ../steps { choose, label_door }

test "a cutout and the spotlight borrow whichever picture is open" with test_tabs {
  set_time_limit(120s)
  tab = open_tab("/")
  drawing = each(".item", "image")
  if drawing == "image" { label_door(tab) } else { choose(tab, "Bottle 1") }
  tab.click("Copy")
  tab.hover(css(".second-look li:first-child p"))
  for borrower in [".figures use", "#stage use"] {
    source = tab.attribute(css(borrower), "href") else panic("it borrows something")
    expect tab.count(css("#stage {source} {drawing}")) == if drawing == "image" { 1 } else { 7 }
  }
}
