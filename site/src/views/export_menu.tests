import csv
import json
import test_tabs { open_tab }
import ../steps { cell, check_lines, export_as, mark, open_example, paste, start }

with test_tabs

test "the CSV has every record, even while a search hides some" {
  tab = open_tab("/")
  tab.type("Search", "ardmuir")
  export_as(tab, "Download CSV")
  file = tab.downloads()[0]
  text = file.text()
  lines = text.lines()
  expect file.name == "Fish landings.csv" and lines.size == 17
  expect lines[8]
    == "2026,Shellfish,North coast,Ardmuir,160,number,160,F5,E1 F2 A3 A5,,p Provisional.,"
  expect lines[14] == "2025,Shellfish,South coast,Wrenmouth,,blank,,C9,B1 C2 A7 A9,,,"
  expect tab.is_visible("Exported 16 records.")
}

test "an export warns of undecided values, and has the decision once it's made" {
  tab = open_example("Cycle counts")
  export_as(tab, "Copy for a spreadsheet")
  expect tab.is_visible("Copied 20 records, with 4 still flagged as undecided.")
  expect (tab.copied() else "").contains("\tD3\tD2 A3\tDays: Weekday (C1) or Weekend (E1)\t")

  tab.click(cell("D3"))
  tab.click("Weekday (C1)")
  export_as(tab, "Download JSON")
  records = json.parse(tab.downloads()[0].text())
  expect records.root().item(2).at("Days").text() == "Weekday"
}

test "a formula is defused in a copy for a spreadsheet, and unaltered in the CSV" {
  tab = open_tab("/")
  paste(tab, "Hull|=1+1|(5)", "Mark it myself")
  mark(tab, "B1:C1", "Values")
  export_as(tab, "Copy for a spreadsheet")
  copied = csv.rows(tab.copied() else "", '\t')
  expect copied[1..].map(row => row[..3].join("|")) == ["|text|'=1+1", "-5|number|(5)"]
  export_as(tab, "Download CSV")
  expect tab.downloads()[0].text().lines()[1] == ",text,=1+1,B1,,,,"
}

test "there's nothing to export until a value is marked" {
  tab = open_tab("/")
  mark(tab, "A1:G13", "Unmark")
  expect tab.is_disabled("Export")
}

test "the checks have original addresses and plain numbers, and need no records" {
  tab = open_example("Museum budget")
  tab.type("Starts at", "C10")
  tab.press("enter")
  expect check_lines(tab)[2] == "E11,2203.4,2203.4,0.0,Adds up,,E14 E15 E17 E18 E20 E21,"
  expect tab.downloads()[0].name == "Museum budget checks.csv"

  mark(tab, "D14:E15 D17:E18 D20:E21", "Unmark")
  expect check_lines(tab)[1] == "D11,2140.0,,,No parts found,,,"
  tab.click("Export")
  expect tab.is_disabled("Download CSV")
}

test "the downloads of a table with no name are named for what they hold" {
  tab = start("Stadt;Mai;Juni\rKiel;1,5;2,25\rUlm;3;4\rTotal;4,5;6,25", "Start with a draft")
  for choice in ["Download CSV", "Download JSON", "Download checks"] { export_as(tab, choice) }
  expect tab.downloads().map(file => "{file.name}") == ["records.csv", "records.json", "checks.csv"]
}
