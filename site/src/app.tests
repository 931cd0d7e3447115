import test_tabs { css, open_tab }
import ./steps { cell, cells_with }

with test_tabs

test "the page opens on a marked example" {
  tab = open_tab("/")
  expect cells_with(tab, "tone-2") == ["North coast", "South coast"]
  expect cells_with(tab, "wrong") == ["989"]
  expect tab.texts(cell("C9")) == ["blank"] and tab.texts(cell("F9")) == ["0"]
  expect tab.name_of(cell("D4", inside: " .sign")) == "Adds up"
  expect tab.name_of(cell("D9", inside: " .sign")) == "Parts missing"
}

test "the page fits a phone" {
  tab = open_tab("/")
  tab.resize(360, 740)
  expect not tab.overflows_horizontally(css("html"))
}

test "a letter that's typed in a menu marks nothing" {
  tab = open_tab("/")
  tab.click("Examples")
  for key in ["f", "u"] { tab.press(key) }
  expect tab.is_disabled("Undo")
}

test "the page survives being used at random" {
  set_time_limit(3m)
  open_tab("/").run_random_steps(60)
}
