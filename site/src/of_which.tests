import test_tabs { css }
import ./steps {
  cell, cells_with, check_lines, choose_parts, export_csv, exported, facts_of, listed, mark, paste,
  pick, record_lines, select, start, verdicts,
}

with test_tabs

const staff =
  "|Staff|Women|Agency|Total\nHull|10|4|5|15\nWick|3|1|2|5\nYork|20|9|1|21\nTotal|30|13|6|36"

test "“of which” lines are marked by hand, shown in the sheet, saved and taken back" {
  tab = start(staff, "Start with a draft")
  select(tab, "C3")
  tab.click("Mark row 3 as Of which")
  tab.click("Mark column C as Of which")
  expect tab.is_visible("It’s inside C2 and B3.")
  tab.reload()
  expect tab.texts(css("#sheet th:has(.of-which)")) == ["Cof which", "3 of which"]
  expect cells_with(tab, "of-which") == ["Women", "4", "Wick", "3", "1", "2", "5", "9", "13"]
  expect record_lines(tab)[4] == "C3 Women Wick 1 C2 B3"
  expect exported(tab, "part_of") == ["", "B2", "", "B2", "C2 B3", "D2", "", "B4", ""]
  expect listed(tab) == ""

  select(tab, "A3:E3")
  expect tab.count(css("#inspector [type=checkbox]")) == 1
  tab.click("Mark row 3 as Of which")
  expect listed(tab) == "B5 C5 D5 E5"
  tab.click("Undo")
  expect listed(tab) == ""
}

test "Keep my marks keeps the Of which mark, and Draft and Clear forget it" {
  tab = start(staff, "Start with a draft")
  select(tab, "B3:C4")
  tab.click("Mark 2 columns as Of which")
  paste(tab, staff, "Keep my marks")
  expect tab.count(css("#sheet th .of-which")) == 2
  tab.click(each("Draft", "Clear"))
  expect tab.count(css("#sheet th .of-which")) == 0
}

const spending = """
  |2024|2025
  Food|100|110
    of which: fruit|20|25
  Housing|200|210
  Transport|50|60
  Total|350|380
  """

test "an of which row costs no record, and is left out of the total" {
  tab = start(spending, "Start with a draft")
  expect verdicts(tab, "B6:C6") == ["Adds up", "Adds up"] and listed(tab) == ""
  expect exported(tab, "part_of") == ["", "", "B2", "C2", "", "", "", ""]
  tab.type("Starts at", "C10")
  tab.press("enter")
  expect exported(tab, "cell")[2] == "D12" and exported(tab, "part_of")[2] == "D11"

  select(tab, "D12")
  tab.click("Mark row 12 as Of which")
  expect exported(tab, "cell").size == 8 and not export_csv(tab).contains("part_of")
  tab.click(cell("B6"))
  expect tab.is_visible("It’s 20 less than its parts.")
}

const spending_by_sex = """
  |Men|Women|Total
  Food|60|40|100
    of which:
      Fruit|10|5|15
      Meat|20||20
  Housing|120|80|200
  Total|180|120|300
  """

test "rows under an of which title are passed over, and have their own totals" {
  tab = start(spending_by_sex, "Start with a draft")
  expect exported(tab, "cell") == ["B2", "C2", "B4", "C4", "B5", "C5", "B6", "C6"]
  expect exported(tab, "part_of") == ["", "", "B2", "C2", "B2", "C2", "", ""]
  expect verdicts(tab, "D2 D4 D6 B7:D7") == List.filled(6, "Adds up")
  expect listed(tab) == "D5" and verdicts(tab, "D5") == ["Parts missing"]
}

test "an of which column may be subtracted from its whole, but not added to it" {
  tab = start(
    "|Staff|of which women|Agency|Total\nHull|10|0|5|15\nYork|20|9|1|21",
    "Start with a draft",
  )
  expect exported(tab, "part_of") == ["", "B2", "", "", "B3", ""]
  expect verdicts(tab, "E2:E3") == ["Adds up", "Adds up"]
  choose_parts(tab, "E2:E3", "columns", "B C D")
  expect verdicts(tab, "E2:E3") == ["Counted twice", "Counted twice"]
  pick(tab, "Subtract columns", "C")
  expect verdicts(tab, "E2:E3") == ["Adds up", "Doesn’t add up"]
  expect facts_of(tab, "E3") == ["The table says 21", "Sum of 3 parts 12", "Parts B3, D3 minus C3"]
  expect tab.is_visible("It’s 9 more than its parts.")
}

const doctors_and_nurses = """
  |Doctors||Nurses||Total
  |All|of which women|All|of which women|All|of which women
  Hull|10|4|20|15|30|19
  York|8|3|12|9|20|12
  """

test "a total of the of which women columns adds those" {
  tab = start(doctors_and_nurses, "Start with a draft")
  expect record_lines(tab).size == 8 and listed(tab) == ""
  expect check_lines(tab)[1..] == [
    "F3,30,30,0,Adds up,,B3 D3,",
    "G3,19,19,0,Adds up,,C3 E3,",
    "F4,20,20,0,Adds up,,B4 D4,",
    "G4,12,12,0,Adds up,,C4 E4,",
  ]
}

test "in a list, an of which row that's marked as a total adds the rows like it" {
  women = "\n  of which women"
  tab = start(
    "|Hull\nDoctors|10{women}|4\nNurses|20{women}|15\nTotal|30{women}|19",
    "Start with a draft",
  )
  mark(tab, "B7", "Values")
  mark(tab, "B7", "Totals")
  expect check_lines(tab)[1..] == ["B6,30,30,0,Adds up,,B2 B4,", "B7,19,19,0,Adds up,,B3 B5,"]
}
