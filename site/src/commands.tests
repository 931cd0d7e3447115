import test_tabs { open_tab }
import ./steps { cell, cells_with, mark, open_example, select, selected_texts }

with test_tabs

test "a key marks what was dragged over, and that can be undone and redone" {
  tab = open_tab("/")
  tab.drag(cell("B9"), cell("F9"))
  tab.press("u")
  expect cells_with(tab, "wrong") == ["843", "1,768", "989", "2,948", "4,325", "3,004"]
  tab.press("ctrl+z")
  expect cells_with(tab, "wrong") == ["989"] and tab.is_disabled("Undo")
  tab.click("Redo")
  expect cells_with(tab, "wrong").size == 6
}

test "marking cells as what they already are changes nothing" {
  tab = open_tab("/")
  mark(tab, "B1:G2", "Headings")
  mark(tab, "A11:G11", "Totals")
  expect tab.is_disabled("Undo")
}

test "nothing can be marked while nothing is selected" {
  tab = open_tab("/")
  tab.press("escape")
  tab.press("u")
  expect tab.is_disabled("Values") and tab.is_disabled("Undo")
}

test "typing a range marks nothing, and one outside the table is refused" {
  tab = open_tab("/")
  select(tab, "f4, f8")
  expect selected_texts(tab) == ["298", "1,004"] and tab.is_disabled("Undo")
  select(tab, "H1")
  expect tab.is_visible("Type a range within A1:G13.")
  expect tab.value("Selected cells") == "F4 F8"
}

test "Undo brings back a table that was replaced, even if the selection won't fit it" {
  tab = open_example("Museum budget")
  tab.click(cell("A14"))
  tab.click("Undo")
  expect cells_with(tab, "wrong") == ["989"] and tab.value("Selected cells") == ""
}
