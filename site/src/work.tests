import test_tabs { BrowserTab, open_blank_tab, open_tab }
import ./steps { cell, cells_with, mark, open_example, paste, record_lines, start }

with test_tabs

test "the table, its marks and its decisions outlast a reload, and an undone step doesn't" {
  tab = open_example("Cycle counts")
  tab.click(cell("D3"))
  tab.click("Weekday (C1)")
  tab.click("Clear")
  tab.click("Undo")
  tab.reload()
  expect record_lines(tab)[2] == "D3 Weekday Evening Canal path 39.5"
}

test "two tabs build on each other's marks, and neither can undo the other's" {
  (first, second) = (open_tab("/"), open_tab("/"))
  mark(first, "B4", "Unmark")
  mark(second, "C4", "Unmark")
  expect record_lines(first).size == 14 and record_lines(second).size == 14
  expect first.is_disabled("Undo")
}

test "work goes on when the browser has no room to save it" {
  tab = open_tab("/")
  tab.set_storage_full(true)
  mark(tab, "B4", "Unmark")
  mark(tab, "C4", "Unmark")
  expect record_lines(tab).size == 14
  expect tab.screen().contains("saved")
}

test "a saved table that's ragged or empty is ignored" {
  tab = open_blank_tab()
  rows = each(`[]`, `[[{"text":"a"}],[]]`)
  tab.store(:local, "report", `{"sheet":{"rows":` + rows + "}}")
  tab.visit("/")
  expect cells_with(tab, "wrong") == ["989"]
}

const towns = "Town|Visits\nHull|10\nYork|\nRye|30\nTotal|40"

fn choose_example(tab: BrowserTab, title: Str) {
  tab.click("Examples")
  tab.click(title)
}

fn saved_text(tab: BrowserTab) -> Text { tab.stored(:local, "report") else "" }

test "a table that an example replaces is still in the browser after a reload" {
  tab = start(towns, "Start with a draft")
  choose_example(tab, "Cycle counts")
  tab.reload()
  expect saved_text(tab).contains("York")
}

test "whatever replaces it, and whichever examples are looked at next, it's still saved" {
  way = each("Cycle counts", "Mark it myself", "Start with a draft", "Keep my marks")
  tab = start(towns, "Start with a draft")
  if way == "Cycle counts" {
    for title in [way, "Museum budget", "Fish landings"] { choose_example(tab, title) }
  } else {
    paste(tab, towns.replace("York", "Deal").replace("|", "\t"), way)
  }

  tab.reload()
  expect saved_text(tab).contains("York")
}
