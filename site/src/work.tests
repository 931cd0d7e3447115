import test_tabs { BrowserTab, open_blank_tab, open_tab }
import ./steps {
  cell, cells_with, choose_example, export_csv, exported, mark, open_example, open_results, paste,
  record_lines, review, start, verdicts,
}

with test_tabs

test "the table, its marks and its decisions outlast a reload, and an undone step doesn't" {
  tab = open_example("Cycle counts")
  tab.click(cell("D3"))
  tab.click("Weekday (C1)")
  tab.click("Clear")
  tab.click("Undo")
  tab.reload()
  expect record_lines(tab)[2] == "D3 Weekday Evening Canal path 39.5"
}

test "two tabs build on each other's marks, and neither can undo the other's" {
  (first, second) = (open_tab("/"), open_tab("/"))
  mark(first, "B4", "Unmark")
  mark(second, "C4", "Unmark")
  expect record_lines(first).size == 14 and record_lines(second).size == 14
  expect first.is_disabled("Undo")
}

test "work goes on when the browser has no room to save it" {
  tab = open_tab("/")
  tab.set_storage_full(true)
  mark(tab, "B4", "Unmark")
  mark(tab, "C4", "Unmark")
  expect record_lines(tab).size == 14
  expect tab.screen().contains("saved")
}

test "a saved table that's ragged or empty is ignored" {
  tab = open_blank_tab()
  rows = each(`[]`, `[[{"text":"a"}],[]]`)
  tab.store(:local, "report", `{"sheet":{"rows":` + rows + "}}")
  tab.visit("/")
  expect cells_with(tab, "wrong") == ["989"]
}

const towns = "Town|Visits\nHull|10\nYork|\nRye|30\nTotal|40"

fn saved_text(tab: BrowserTab) -> Text { tab.stored(:local, "report") else "" }

test "a table that an example replaces is still in the browser after a reload" {
  tab = start(towns, "Start with a draft")
  choose_example(tab, "Cycle counts")
  tab.reload()
  expect saved_text(tab).contains("York")
}

test "a replaced table is still saved, whatever replaces it and whichever examples come next" {
  way = each("Cycle counts", "Mark it myself", "Start with a draft", "Keep my marks")
  tab = start(towns, "Start with a draft")
  if way == "Cycle counts" {
    for title in [way, "Museum budget", "Fish landings"] { choose_example(tab, title) }
  } else {
    paste(tab, towns.replace("York", "Deal"), way)
  }

  tab.reload()
  expect saved_text(tab).contains("York")
}

const bring_back = "Bring back the replaced table"

test "a replaced table comes back as it was, after two examples and a reload" {
  tab = start(towns, "Start with a draft")
  expect not tab.is_visible(bring_back)
  open_results(tab, "To review")
  tab.click("It’s a title")
  tab.click("Undo")
  tab.click("It’s a row of figures")
  before = export_csv(tab)
  choose_example(tab, "Cycle counts")
  choose_example(tab, "Museum budget")
  tab.reload()
  tab.click(bring_back)
  expect export_csv(tab) == before and not tab.is_visible(bring_back)
}

test "two tables change places with their answers, and undoing that loses neither" {
  tab = start(towns, "Start with a draft")
  open_results(tab, "To review")
  tab.click("It’s a title")
  paste(tab, "|May\nDeal|7", "Start with a draft")
  tab.click(bring_back)
  expect exported(tab, "cell") == ["B2", "B4"] and review(tab).is_empty()
  tab.click("Undo")
  tab.reload()
  expect record_lines(tab) == ["B2 May Deal 7"]
  tab.click(bring_back)
  expect record_lines(tab).size == 2
  tab.click(bring_back)
  expect record_lines(tab) == ["B2 May Deal 7"]
}

test "an example is kept once it's changed, and another tab can bring it back" {
  (first, second) = (open_tab("/"), open_tab("/"))
  mark(first, "B4", "Unmark")
  choose_example(first, "Museum budget")
  second.click(bring_back)
  expect record_lines(first).size == 15 and record_lines(second).size == 15
}

// Stores filler until the browser has room for only about this many more characters.
fn leave_room(tab: BrowserTab, room: Int) {
  used = saved_text(tab).char_count()
  tab.store(:local, "filler", "x".repeat(5 * 1024 * 1024 - used - room))
}

test "with no room for both tables, the open one is saved, and the page says so" {
  tab = start(towns + "\n\nNote: " + "long ".repeat(1000), "Start with a draft")
  leave_room(tab, 200)
  paste(tab, "|May\nDeal|7", "Start with a draft")
  expect tab.screen().contains("no room for both tables")
  expect tab.screen().split_text("saved").size == 2  // No notice says that the save failed.
  expect saved_text(tab).contains("Deal") and not saved_text(tab).contains("York")

  // It can still be brought back until the page is reloaded.
  tab.click(bring_back)
  tab.reload()
  expect record_lines(tab).size == 2 and not tab.is_visible(bring_back)
}

test "a table that the version before answers saved still opens" {
  tab = open_blank_tab()
  tab.store(
    :local,
    "report",
    `{"title":"Old","sheet":{"rows":[[{"text":"1.200","mark":"value"}]]},"decimal_mark":"comma"}`,
  )
  tab.visit("/")
  expect record_lines(tab) == ["A1 1200"] and review(tab).size == 1
}

test "a total that was saved before parts could be chosen is an ordinary sum" {
  tab = open_blank_tab()
  total = `{"text":"7","mark":{"total":{"toward":"left","rank":"subtotal"}}}`
  tab.store(:local, "report", `{"sheet":{"rows":[[{"text":"7","mark":"value"},` + total + "]]}}")
  tab.visit("/")
  expect verdicts(tab, "B1") == ["Adds up"]
}
