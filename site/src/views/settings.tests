import test_tabs { css, open_tab }
import ../steps { cells_with, facts_of, open_example, select, selected_texts }

with test_tabs

test "a level's new name is kept when the next click is in the sheet" {
  tab = open_tab("/")
  tab.type("Name of level 4", "Harbour")
  expect facts_of(tab, "B4")[3] == "Harbour Skerry Haven A4"
  tab.click("Select the headings of Region")
  expect selected_texts(tab) == ["North coast", "South coast"]
}

test "a level that isn't nested runs on into the next group" {
  tab = open_example("Museum budget")
  expect facts_of(tab, "B11")[2] == "Department none reaches it"
  tab.click("Department ends where an outer group does")
  expect facts_of(tab, "B11")[2] == "Department Storage A7"
}

test "every address follows where the table started" {
  tab = open_tab("/")
  tab.type("Starts at", "nowhere")
  tab.press("enter")
  expect tab.is_visible("Type a cell’s address, such as B4.")
  tab.type("Starts at", "c10")
  expect facts_of(tab, "B4")[0] == "Year 2025 D10"
  expect tab.texts(css("#sheet th[scope]"))[6..8] == ["I", "10"]
  select(tab, "E13")
  expect selected_texts(tab) == ["310"]
}

test "totals that are a little out only pass while rounding is allowed" {
  tab = open_example("Cycle counts")
  expect cells_with(tab, "wrong").is_empty()
  tab.click("Allow for rounding in totals")
  expect cells_with(tab, "wrong") == ["172.2", "200.6"]
}
