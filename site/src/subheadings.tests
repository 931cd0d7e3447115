// How far a guessed subheading reaches, from the paste to the export.
import test_tabs
import ./steps { exported, listed, mark, start }

with test_tabs

const table_h = "Town|Area|Population\n||Men|Women\nHull|71|130|135\nYork|272|98|104"
const table_r = "Region|Town|Pop\nNorth|Hull|3\nNorth|York|4\nAbroad||5"

test "a column with no subheading doesn't get its neighbor's, by hand or in a draft" {
  button = each("Start with a draft", "Mark it myself")
  tab = start(table_h, button)
  if button == "Mark it myself" {
    mark(tab, "B3:D4", "Values")
    mark(tab, "B1:D2", "Headings")
    mark(tab, "A3:A4", "Headings")
  }

  expect exported(tab, "heading_cells")[..3] == ["B1 A3", "C1 C2 A3", "C1 D2 A3"]
  expect exported(tab, "Level 2") == ["", "Men", "Women", "", "Men", "Women"] and listed(tab) == ""
}

test "nor does a row" {
  tab = start(table_r, "Start with a draft")
  expect exported(tab, "heading_cells") == ["C1 A2 B2", "C1 A3 B3", "C1 A4"]
  expect exported(tab, "Town") == ["Hull", "York", ""]
}

test "a word under one year is about that year alone" {
  tab = start("|2025|2024\n||Restated\nWages|70|60", "Start with a draft")
  expect exported(tab, "Level 2") == ["", "Restated"]
}
