import test_tabs { css, open_tab }
import ../steps { cell, cells_with }

with test_tabs

test "a value lights up its headings, and a line joins it to each" {
  tab = open_tab("/")
  tab.click(cell("F9"))
  expect cells_with(tab, "lit") == ["2026ᵖ", "Shellfish", "South coast", "Wrenmouth"]

  value = tab.bounding_box(cell("F9"))
  lines = tab.bounding_boxes(css(".thread"))
  expect lines.size == 4
  for i, heading in ["E1", "F2", "A7", "A9"] {
    expect lines[i].overlaps(value) and lines[i].overlaps(tab.bounding_box(cell(heading)))
  }
}

test "a heading lights up its values, and a total its parts" {
  tab = open_tab("/")
  tab.click(cell("A8"))
  expect cells_with(tab, "lit") == ["610", "925", "648", "1,004"]
  tab.click(cell("E11"))
  expect cells_with(tab, "lit") == ["1,315", "790*", "648", "251"]
  tab.click(cell("A1"))
  expect cells_with(tab, "lit").is_empty()
}
