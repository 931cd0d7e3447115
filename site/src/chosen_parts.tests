import test_tabs { css, open_blank_tab, role }
import ./steps {
  cell, cells_with, choose_parts, facts_of, income_statement, listed, mark, open_results, paste,
  pick, record_lines, select, start, start_accounts, verdicts,
}

with test_tabs

test "operating income is checked against the rows that it adds and subtracts" {
  tab = start_accounts()
  expect record_lines(tab).size == 8
  expect verdicts(tab, "B8 B9 C9 C8") == ["Adds up", "Adds up", "Adds up", "Doesn’t add up"]
  expect listed(tab) == "C8"
  tab.click(cell("C8"))
  expect tab.is_visible("It’s 1 more than its parts.")
  tab.click("Allow for rounding in totals")
  tab.reload()
  expect verdicts(tab, "C8") == ["Within rounding"]
}

test "the sheet, the card and Checks all show which parts are subtracted" {
  tab = start_accounts()
  expect facts_of(tab, "B8") == ["The table says 60", "Sum of 2 parts 60", "Parts B4 minus B7"]
  expect cells_with(tab, "lit") == ["150", "90"] and cells_with(tab, "subtracted") == ["90"]
  expect tab.name_of(cell("B7", inside: " .minus")) == "Subtracted"
  open_results(tab, "Checks")
  expect tab.texts(css("#totals tbody tr"))[0] == "C8 Doesn’t add up ≠ 61 60 1 C4 minus C7"

  mark(tab, "B7", "Unmark")
  tab.click(cell("B8"))
  expect tab.is_visible("It can’t be checked, since there’s no value or total in B7.")
}

test "a total that counts a value twice is listed with it, though its figures add up" {
  tab = start("Town|Visits\nHull|10\nYork|0\nTotal|10\nCoast|10", "Start with a draft")
  mark(tab, "B5", "Totals")
  choose_parts(tab, "B5", "rows", "3 4")
  expect verdicts(tab, "B4:B5") == ["Adds up", "Counted twice"] and listed(tab) == "B5"
  expect tab.texts(css("#review .answers span")) == ["It counts B3 twice."]
  expect not tab.is_visible("Accept as printed")

  choose_parts(tab, "B5", "rows", "4")
  expect verdicts(tab, "B5") == ["Adds up"]
  choose_parts(tab, "B4", "rows", "5")
  expect verdicts(tab, "B4:B5") == ["Counted twice", "Counted twice"] and listed(tab) == "B4 B5"
  expect tab.texts(css("#review .answers span"))[1] == "Its parts lead in a circle, through B5."
}

const towns = "Town|May|June\nHull|1|10\nYork|2|20\nTotal|3|30\nRye|4|40"

test "parts are picked with the mouse, and the total goes back to the sum that it had" {
  tab = start(towns, "Start with a draft")
  tab.click(cell("B4"))
  tab.click("Chosen columns")
  tab.click("Chosen rows")
  tab.click("Add rows")
  expect tab.texts(role(:option)).first_items(4)
    == ["1 · May · June", "2 · Hull", "3 · York", "5 · Rye"]
  tab.click(role(:option, "5 · Rye"))
  tab.click("Subtract rows")
  tab.click(role(:option, "2 · Hull"))
  expect cells_with(tab, "lit") == ["1", "4"] and verdicts(tab, "B4") == ["Adds up"]

  // Escape closes an open list, and leaves the total selected.
  tab.click("Add rows")
  tab.press("escape")
  tab.click("Ordinary sum")
  expect cells_with(tab, "lit") == ["1", "2"]
  tab.click("Undo")
  expect cells_with(tab, "subtracted") == ["1"]
}

test "parts are picked with a finger on a phone" {
  tab = open_blank_tab()
  tab.add_touch_screen()
  tab.resize(360, 740)
  tab.visit("/")
  paste(tab, towns, "Start with a draft")
  tab.tap("Dismiss")  // The notice about the draft would cover the field.
  for target in [cell("B4"), "Chosen rows", "Add rows", role(:option, "5 · Rye")] {
    tab.tap(target)
  }

  expect cells_with(tab, "lit") == ["4"] and not tab.overflows_horizontally(css("html"))
  tab.tap(css(".chip-remove"))
  expect verdicts(tab, "B4") == ["No parts found"]
}

test "parts are picked with the keys alone, and typing a name marks nothing" {
  tab = start(towns, "Start with a draft")
  select(tab, "B4")
  tab.press_in("Chosen rows", "enter")
  for key in ["tab", "tab", "h", "u", "enter", "5", "enter"] { tab.press(key) }
  expect cells_with(tab, "lit") == ["1", "4"]
  tab.press("backspace")
  expect cells_with(tab, "lit") == ["1"]
}

test "a row is added or subtracted but never both, and goes by its original number" {
  tab = start(towns, "Start with a draft")
  tab.type("Starts at", "C10")
  choose_parts(tab, "D13", "rows", "11 14", less: "11")
  expect facts_of(tab, "B4")[2] == "Parts D14 minus D11"
}

test "totals choose rows together only if they're in one row, and then get the same ones" {
  tab = start_accounts()
  select(tab, "B8:C9")
  expect tab.is_disabled("Chosen rows") and tab.is_disabled("Chosen columns")
  choose_parts(tab, "C8", "rows", "2")
  select(tab, "B8:C8")
  expect tab.is_visible("Their parts differ. What you pick here replaces them all.")
  pick(tab, "Add rows", "3")
  expect facts_of(tab, "B8")[1] == "Sum of 1 part 30"
    and facts_of(tab, "C8")[1] == "Sum of 1 part 25"
}

test "a row of a long table is found by typing, however far away it is" {
  rows = List.filled_by(120, i => "Town {i}|{i}\n")
  tab = start("Town|May\n" + rows.join("") + "Total|99", "Start with a draft")
  choose_parts(tab, "B122", "rows", "2 101")
  expect tab.is_visible("It equals the sum of its parts.")
}

test "Keep my marks keeps chosen parts, and Draft and Clear forget them" {
  tab = start_accounts()
  paste(tab, income_statement.replace("|61", "|60"), "Keep my marks")
  expect verdicts(tab, "C8") == ["Adds up"]
  tab.click(each("Draft", "Clear"))
  mark(tab, "B8:C8", "Totals")
  expect tab.attribute("Ordinary sum", "aria-pressed") == "true"
}

test "a row of figures takes the chosen columns of the totals beside it" {
  tab = start("|In|Out|Total\nHull|5|2|3\nYork\nRye|9|1|8", "Start with a draft")
  choose_parts(tab, "D2 D4", "columns", "B", less: "C")
  open_results(tab, "To review")
  tab.click("It’s a row of figures")
  expect facts_of(tab, "D3")[2] == "Parts B3 minus C3"
}
