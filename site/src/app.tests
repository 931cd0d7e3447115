import test_tabs { open_tab }
import ./steps { cell, cells_with }

with test_tabs

test "the page opens on a marked example" {
  tab = open_tab("/")
  expect cells_with(tab, "tone-2") == ["North coast", "South coast"]
  expect cells_with(tab, "wrong") == ["989"]
  expect tab.texts(cell("C9")) == ["blank"] and tab.texts(cell("F9")) == ["0"]
  expect tab.name_of(cell("D4", inside: " .sign")) == "Adds up"
  expect tab.name_of(cell("D9", inside: " .sign")) == "Parts missing"
}
