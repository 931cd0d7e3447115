import test_tabs { css, open_tab }
import ../steps { cell, cells_with, facts_of, open_example, paste, select }

with test_tabs

test "a value's card has its headings, and its own and their footnotes" {
  tab = open_tab("/")
  expect facts_of(tab, "E5")
    == ["Year 2026 E1", "Catch Whitefish E2", "Region North coast A3", "Port Ardmuir A5"]
  expect tab.texts(css("#inspector p"))
    == ["790", "* Estimated from logbooks while the scales were out of order.", "p Provisional."]
  tab.click(cell("C9"))
  expect tab.texts(css(".figure")) == ["Blank"]
  tab.click(cell("A13"))
  expect tab.is_visible("It goes with 8 records.")
}

test "a total's card says how far out it is, or why it can't be checked" {
  tab = open_tab("/")
  expect facts_of(tab, "E10") == ["The table says 989", "Sum of 2 parts 899"]
  expect tab.is_visible("It’s 90 more than its parts.")
  expect facts_of(tab, "C11") == ["The table says 1,377", "Sum of 3 parts 1,377"]
  expect tab.is_visible("It can’t be checked, since there’s no number in C9.")
}

test "a subtotal's parts stop at its group, though the group before has no subtotal" {
  tab = open_tab("/")
  table = "Town|Visits\nEast\n  Deal|9\nNorth\n  Hull|1\n  York|2\n  Total|3"
  paste(tab, table, "Start with a draft")
  expect facts_of(tab, "B7") == ["The table says 3", "Sum of 2 parts 3"]
}

test "rivals are flagged until they're decided, for one value or for all" {
  tab = open_example("Cycle counts")
  expect cells_with(tab, "disputed") == ["39.5", "60.8", "84.4", "16.0"]
  tab.click(cell("D4"))
  expect cells_with(tab, "rival") == ["Weekday", "Weekend"]
  tab.click("For all 4 values they claim")
  tab.click("Weekend (E1)")
  expect cells_with(tab, "disputed") == ["39.5", "84.4", "16.0"]

  tab.click(cell("D3"))
  tab.click("Weekday (C1)")
  expect cells_with(tab, "disputed").is_empty()
  expect facts_of(tab, "D6")[0] == "Days Weekday C1 Decide again"
  expect facts_of(tab, "D4")[0] == "Days Weekend E1 Decide again"
  tab.click("Decide again")
  expect cells_with(tab, "disputed") == ["60.8"]
}

test "a heading's reach can be changed" {
  tab = open_tab("/")
  tab.click(cell("B1"))
  expect tab.is_visible("It governs 8 values.")
  expect tab.texts(css("#inspector [aria-pressed=true]")) == ["↓ down", "And right"]
  tab.click("Own column")
  expect cells_with(tab, "lit") == ["1,240", "865", "610", "233"]
  tab.click("↑ up")
  expect tab.is_visible("It governs 0 values.")
}

test "a heading that's moved to another level can be a rival there" {
  tab = open_tab("/")
  tab.click(cell("A8"))
  tab.type("Level", "Year")
  expect cells_with(tab, "disputed") == ["610", "925", "648", "1,004"]
  tab.type("Level", "A new level")
  expect facts_of(tab, "B8")[3..] == ["Port none reaches it", "Level 5 Saltcombe A8"]
}

test "what a total adds can be changed" {
  tab = open_tab("/")
  tab.click(cell("B10"))
  tab.click("Grand total")
  expect tab.is_visible("It’s 2,105 less than its parts.")
  tab.click(cell("G10"))
  tab.click("left")
  expect cells_with(tab, "lit") == ["989", "1,004"]
  tab.click("Add only figures with the same heading")
  expect tab.is_visible("No values were found for it to add.")
}

test "a selection is counted by role, with overlaps counted once" {
  tab = open_tab("/")
  select(tab, "A3:D4 B4:B5")
  expect tab.texts(css("#inspector p")) == ["3 values, 2 headings, 1 total, 3 unmarked"]
  select(tab, "A2")
  expect tab.texts(css("#inspector > b")) == ["Region and port"]
}
