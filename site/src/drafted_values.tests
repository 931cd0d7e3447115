// Which cells Draft takes for values, from the paste to the exports.
import test_tabs
import test_tabs { role }
import ./steps { cells_with, check_lines, exported, listed, mark, review, start, verdicts }

with test_tabs

test "a column that's mostly nil is values" {
  tab = start("Town|May|June\nHull|3|4\nRye|nil|2\nYork|nil|6", "Start with a draft")
  expect exported(tab, "value") == ["3", "4", "", "2", "", "6"]
  expect exported(tab, "heading_cells")[0] == "B1 A2"
  expect exported(tab, "value_type")[2..5] == ["text", "number", "text"]
}

test "a first row of dashes is values, and keeps its footnote to itself" {
  tab = start("|2025|2024\nRent|—|—*\nWages|70|60\nTotal|70|60\n* Waived.", "Start with a draft")
  expect exported(tab, "footnotes") == ["", "* Waived.", "", ""]
  expect exported(tab, "value") == ["", "", "70", "60"]
  mark(tab, "B2", "Read as zero")
  expect verdicts(tab, "B4:C4") == ["Adds up", "Adds up"] and listed(tab) == ""
}

test "a row of words among the figures is values, and heads no other row" {
  tab = start("Town|May|June\nHull|1|2\nYork|closed|flooded\nRye|3|4", "Start with a draft")
  expect exported(tab, "heading_cells") == ["B1 A2", "C1 A2", "B1 A3", "C1 A3", "B1 A4", "C1 A4"]
  expect review(tab) == ["Values that can’t be read as numbers. B3 C3"]
}

test "the row above an indented note is values" {
  tab = start("Town|May|June\nHull|1|2\nYork|3|4\n  Source: Survey", "Start with a draft")
  expect exported(tab, "value") == ["1", "2", "3", "4"]
  expect exported(tab, "table_notes")[0] == "Source: Survey"
  expect cells_with(tab, "is-total").is_empty() and listed(tab) == ""
}

test "a Total that has a column to itself heads only its own row" {
  tab = start("||May|June\n|Hull|1|2\n|York|3|4\nTotal||4|6", "Start with a draft")
  expect tab.texts(role(:tab))[0] == "Records 4" and listed(tab) == ""
  expect exported(tab, "heading_cells") == ["C1 B2", "D1 B2", "C1 B3", "D1 B3"]
  expect check_lines(tab)[1..] == ["C4,4,4,0,Adds up,,C2 C3,", "D4,6,6,0,Adds up,,D2 D3,"]
}

test "numbers in the first row are headings" {
  tab = start("Town|10|20\nHull|3|4", "Start with a draft")
  expect exported(tab, "value") == ["3", "4"] and exported(tab, "Level 1") == ["10", "20"]
}

test "numbers in the first column are labels" {
  tab = start("Code|Town|May\n101|Hull|3\n102|York|4", "Start with a draft")
  expect exported(tab, "cell") == ["C2", "C3"] and exported(tab, "Code") == ["101", "102"]
}

test "a number that looks like a year is a value among other figures" {
  tab = start("Town|May|June\nHull|1950|4\nYork|5|2010", "Start with a draft")
  expect exported(tab, "value") == ["1950", "4", "5", "2010"]
}

test "a group whose own figures are missing has totals that aren't given" {
  tab = start("|May|June\nNorth|..|nil\n  Hull|1|2\n  York|3|4", "Start with a draft")
  expect exported(tab, "Level 2") == List.filled(4, "North")
  expect check_lines(tab)[1..] == ["B2,,4,,No total given,,B3 B4,", "C2,,6,,No total given,,C3 C4,"]
}
