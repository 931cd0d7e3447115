// How far a guessed subheading reaches, from the paste to the export.
import test_tabs
import ./steps { exported, listed, mark, paste, select, start }

with test_tabs

const area_and_people = "Town|Area|Population\n||Men|Women\nHull|71|130|135\nYork|272|98|104"
const towns_by_region = "Region|Town|Pop\nNorth|Hull|3\nNorth|York|4\nAbroad||5"

test "a column with no subheading doesn't get its neighbor's, by hand or in a draft" {
  button = each("Start with a draft", "Mark it myself")
  tab = start(area_and_people, button)
  if button == "Mark it myself" {
    mark(tab, "B3:D4", "Values")
    mark(tab, "B1:D2", "Headings")
    mark(tab, "A3:A4", "Headings")
  }

  expect exported(tab, "heading_cells")[..3] == ["B1 A3", "C1 C2 A3", "C1 D2 A3"]
  expect exported(tab, "Level 2") == ["", "Men", "Women", "", "Men", "Women"] and listed(tab) == ""
}

test "a row with no subheading doesn't get the one above it" {
  tab = start(towns_by_region, "Start with a draft")
  expect exported(tab, "heading_cells") == ["C1 A2 B2", "C1 A3 B3", "C1 A4"]
  expect exported(tab, "Town") == ["Hull", "York", ""]
}

test "a word under one year is about that year alone" {
  tab = start("|2025|2024\n||Restated\nWages|70|60", "Start with a draft")
  expect exported(tab, "Level 2") == ["", "Restated"]
}

const kept_in = "It keeps to its own outer heading, until you choose how it spreads."

test "a guessed spread keeps its ends after a reload, but a chosen one goes as far as you say" {
  tab = start(towns_by_region, "Start with a draft")
  tab.reload()
  select(tab, "B3")
  expect tab.is_visible(kept_in)
  tab.click("And down")
  expect not tab.is_visible(kept_in)
  mark(tab, "C2:C4", "Values")
  expect exported(tab, "Town") == ["Hull", "York", "York"]
  tab.click("Undo")
  expect exported(tab, "Town") == ["Hull", "York", ""]
}

test "a guessed spread follows the outer headings of the table that the marks are kept for" {
  tab = start(towns_by_region, "Start with a draft")
  paste(tab, "Region|Town|Pop\nNorth|Hull|3\nSouth||4\nSouth|Rye|5", "Keep my marks")
  expect exported(tab, "Town") == ["Hull", "", "Rye"]
}

test "a guessed spread ends at the outer heading of a new row of figures" {
  tab = start("Region|Town|Pop\nNorth|Hull|3\nNorth||4\nAbroad", "Start with a draft")
  expect listed(tab) == "A4 C2 C3"
  tab.click("It’s a row of figures")
  expect exported(tab, "Town") == ["Hull", "Hull", ""]
}

test "a unit under one year reaches the next once its spread is chosen" {
  tab = start("|2025|2024\n|£m\nWages|70|60", "Start with a draft")
  expect exported(tab, "heading_cells") == ["B1 B2 A3", "C1 A3"]
  mark(tab, "B2", "And right")
  expect exported(tab, "heading_cells") == ["B1 B2 A3", "C1 B2 A3"]
}
