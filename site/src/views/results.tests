import test_tabs { css, open_tab, role }
import ../steps { cells_with, mark, open_example, open_results, record_lines }

with test_tabs

test "every value has a record, and no total has" {
  expect record_lines(open_example("Museum budget")) == [
    "B5 Budget Collections Conservation Staff 480.0",
    "C5 Actual Collections Conservation Staff 492.8",
    "B6 Budget Collections Conservation Materials 140.0",
    "C6 Actual Collections Conservation Materials 162.4 (a) Includes emergency work on the flooded map room.",
    "B8 Budget Collections Storage Rent 700.0",
    "C8 Actual Collections Storage Rent 700.0",
    "B9 Budget Collections Storage Climate control 75.0",
    "C9 Actual Collections Storage Climate control 76.5",
    "B11 Budget Visitors Guides 905.0",
    "C11 Actual Visitors Guides 948.1",
    "B12 Budget Visitors Shop -160.0",
    "C12 Actual Visitors Shop -176.4",
  ]
}

test "records can be searched, and each leads back to its cell" {
  tab = open_tab("/")
  tab.type("Search", "wrenmouth shellfish")
  expect record_lines(tab) == [
    "C9 2025 Shellfish South coast Wrenmouth blank",
    "F9 2026 Shellfish South coast Wrenmouth 0 p Provisional.",
  ]
  tab.click(role(:button, "C9"))
  expect cells_with(tab, "lit") == ["2025", "Shellfish", "South coast", "Wrenmouth"]
}

test "an undecided value is listed under neither rival" {
  expect record_lines(open_example("Cycle counts"))[2] == "D3 undecided Evening Canal path 39.5"
}

test "the checks are listed, with the worst first" {
  tab = open_tab("/")
  open_results(tab, "Checks")
  expect tab.texts(css("#totals tbody tr"))[..5] == [
    "E10 Doesn’t add up ≠ 989 899 90 E8, E9",
    "D9 Parts missing … 233 233 + ? ? B9, C9",
    "C10 Parts missing … 925 925 + ? ? C8, C9",
    "C11 Parts missing … 1,377 1,377 + ? ? C4, C5, C8, C9",
    "D4 Adds up ✓ 1,550 1,550 0 B4, C4",
  ]
}

test "with nothing marked, each list says what to do" {
  tab = open_tab("/")
  mark(tab, "A1:G13", "Unmark")
  expect tab.is_visible("Mark some cells as values, and their records will appear here.")
  open_results(tab, "Checks")
  expect tab.is_visible("Mark some cells as totals, and they’ll be checked against their parts.")
}

test "records sort by their amounts, and show their original addresses" {
  tab = open_example("Museum budget")
  tab.type("Starts at", "B3")
  tab.click(css("#records th button", showing: "Value"))
  expect tab.texts(css("#records .row-link"))[..4] == ["D14", "C14", "C11", "D11"]
}
