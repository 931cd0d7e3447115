import test_tabs { css, open_tab, role }
import ../steps { cell, listed, mark, open_example, paste, review, selected_texts }

with test_tabs

test "totals that fail are listed, and so is what the marks leave out" {
  tab = open_tab("/")
  mark(tab, "G4 A12", "Unmark")
  mark(tab, "A1:A2", "Values")
  expect review(tab) == [
    "Totals that don’t add up. G6 E10 G11",
    "Totals that can’t be checked, because a number is missing. D9 C10 C11",
    "Numbers that aren’t marked, and so won’t be exported. G4",
    "Values that their headings don’t tell apart. A1 A2",
    "Values that can’t be read as numbers. A1 A2",
    "Values with a marker that no footnote explains. E5",
  ]
}

test "a dispute leads to its decision, and then leaves the list" {
  tab = open_example("Cycle counts")
  expect review(tab)[0]
    == "Values claimed by “Weekday” and “Weekend”. Pick one to decide. D3 D4 D5 D6"
  tab.click(role(:button, "D5"))
  tab.click("Weekday (C1)")
  expect review(tab) == ["Totals that can’t be checked, because a number is missing. G6 F7"]
}

test "a sound table has nothing to review, until its numbers are read the wrong way" {
  tab = open_example("Museum budget")
  expect review(tab).is_empty() and tab.is_visible("Nothing needs a second look.")
  tab.type("Numbers", "1,234.5")
  expect review(tab)[1]
    == "Values that can’t be read as numbers. B5 C5 B6 C6 B8 C8 B9 C9 B11 C11 and 2 more"
  expect tab.texts(role(:tab)) == ["Records 12", "Checks 10", "To review 2"]
}

test "a marker that stands in for a figure needs no second look, once it's known to be one" {
  tab = open_tab("/")
  tab.paste(css("h1"), "\ta\tb\tc\td\nHull\t4\t(1)\tx\t<5\n(1) Too few\nx Withheld")
  tab.click("Start with a draft")
  expect listed(tab) == "C2 E2"
  tab.click("They’re markers")
  expect review(tab) == ["Values that can’t be read as numbers. E2"]
}

test "every cell that needs a look can be reached, though the first ten may never leave the list" {
  tab = open_tab("/")
  rows = List.filled_by(12, i => "Town {i}\t1\t{if i < 11 { "<5" } else { "1O4" }}\n")
  paste(tab, "Town\tMay\tJune\n" + rows.join(""), "Start with a draft")
  expect review(tab)[0].ends_with("C11 and 2 more")
  tab.click(role(:button, "and 2 more"))
  expect tab.is_focused(role(:button, "C12"))
  tab.click(role(:button, "C13"))
  expect selected_texts(tab) == ["1O4"]

  tab.click(cell("C2"))
  tab.press("u")
  expect tab.is_focused(css("#sheet"))
}

test "whatever the trouble and however many cells have it, each can get a link" {
  count = each(10, 11, 40)
  tab = open_tab("/")
  paste(tab, "x†\t1\t1\t3\n".repeat(count), "Mark it myself")
  mark(tab, "A1:A{count} C1:C{count}", "Values")
  mark(tab, "D1:D{count}", "Totals")
  expect review(tab).size == 5
  for row in 1..=5 {
    more = css("#review li:nth-child({row}) button", showing: "more")
    if tab.count(more) == 1 { tab.click(more) }
  }

  // Unchecked totals, unmarked numbers, look-alikes in two columns, texts and lone markers.
  links = List.filled_by(5, i => tab.count(css("#review li:nth-child({i + 1}) button")))
  expect links == [count, count, 2 * count, count, count]
}
