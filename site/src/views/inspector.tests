import test_tabs { css, open_tab }
import ../steps { cell, cells_with, facts_of, open_example }

with test_tabs

test "a value's card has its headings, and its own and their footnotes" {
  tab = open_tab("/")
  expect facts_of(tab, "E5")
    == ["Year 2026 E1", "Catch Whitefish E2", "Region North coast A3", "Port Ardmuir A5"]
  expect tab.texts(css("#inspector p"))
    == ["790", "* Estimated from logbooks while the scales were out of order.", "p Provisional."]
  tab.click(cell("C9"))
  expect tab.texts(css(".figure")) == ["Blank"]
  tab.click(cell("A13"))
  expect tab.is_visible("It goes with 8 records.")
}

test "a total's card says how far out it is, or why it can't be checked" {
  tab = open_tab("/")
  expect facts_of(tab, "E10") == ["The table says 989", "Sum of 2 parts 899"]
  expect tab.is_visible("It’s 90 more than its parts.")
  expect facts_of(tab, "C11") == ["The table says 1,377", "Sum of 3 parts 1,377"]
  expect tab.is_visible("It can’t be checked, since there’s no number in C9.")
}

test "rivals are flagged until they're decided, for one value or for all" {
  tab = open_example("Cycle counts")
  expect cells_with(tab, "disputed") == ["39.5", "60.8", "84.4", "16.0"]
  tab.click(cell("D4"))
  expect cells_with(tab, "rival") == ["Weekday", "Weekend"]
  tab.click("For all 4 values they claim")
  tab.click("Weekend (E1)")
  expect cells_with(tab, "disputed") == ["39.5", "84.4", "16.0"]

  tab.click(cell("D3"))
  tab.click("Weekday (C1)")
  expect cells_with(tab, "disputed").is_empty()
  expect facts_of(tab, "D6")[0] == "Days Weekday C1 Decide again"
  expect facts_of(tab, "D4")[0] == "Days Weekend E1 Decide again"
  tab.click("Decide again")
  expect cells_with(tab, "disputed") == ["60.8"]
}
