import test_tabs { css, open_tab }
import ./steps {
  cell, check_lines, income_statement, listed, mark, open_results, paste, pick, select,
  start_accounts, verdicts,
}

with test_tabs

test "an accepted total leaves To review until its parts change, and Undo brings that back" {
  tab = start_accounts()
  mark(tab, "C8", "Accept as printed")
  tab.reload()
  expect listed(tab) == "" and verdicts(tab, "C8") == ["Doesn’t add up"]
  expect tab.name_of(cell("C8", inside: " .ok")) == "Accepted"
  expect check_lines(tab) == [
    "cell,stated,computed,difference,verdict,accepted,added,subtracted",
    "B4,150,150,0,Adds up,,B2 B3,",
    "C4,135,135,0,Adds up,,C2 C3,",
    "B7,90,90,0,Adds up,,B5 B6,",
    "C7,75,75,0,Adds up,,C5 C6,",
    "B8,60,60,0,Adds up,,B4,B7",
    "C8,61,60,1,Doesn’t add up,yes,C4,C7",
    "B9,80,80,0,Adds up,,B6 B8,",
    "C9,76,76,0,Adds up,,C6 C8,",
  ]

  open_results(tab, "Checks")
  expect tab.texts(css("#totals tbody tr"))[0] == "C8 Doesn’t add up ≠ accepted 61 60 1 C4 minus C7"

  select(tab, "C8")
  tab.click("Remove: 4 · Total revenue")
  pick(tab, "Add rows", "2 3")
  expect tab.is_visible("It’s 1 more than its parts.") and listed(tab) == "C8"
  for _ in 0..3 { tab.click("Undo") }
  expect listed(tab) == ""
    and tab.is_visible("It’s 1 more than its parts. You’ve accepted it as printed.")

  // Choosing the old parts again is no acceptance.
  tab.click("Remove: 4 · Total revenue")
  pick(tab, "Add rows", "4")
  expect listed(tab) == "C8"
}

test "Keep my marks keeps the parts, but not the acceptance" {
  tab = start_accounts()
  mark(tab, "C8", "Accept as printed")
  paste(tab, income_statement.replace("|90|", "||"), "Keep my marks")
  expect verdicts(tab, "B8 B9 C8") == ["Parts missing", "Adds up", "Doesn’t add up"]
  expect listed(tab) == "C8 B7 B8"
  expect check_lines(tab)[3..7] == [
    "B7,,90,,No total given,,B5 B6,",
    "C7,75,75,0,Adds up,,C5 C6,",
    "B8,60,,,Parts missing,,B4,B7",
    "C8,61,60,1,Doesn’t add up,,C4,C7",
  ]
}

test "all the listed totals in a selection are accepted at once, and any can be withdrawn" {
  tab = open_tab("/")
  mark(tab, "A1:G10", "Accept as printed (3 totals)")
  expect listed(tab) == "C11"
  mark(tab, "D9", "Withdraw acceptance")
  expect listed(tab) == "D9 C11"
  tab.click("Draft")
  expect listed(tab).contains("E10 D9 C10 C11")
}
