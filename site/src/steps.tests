// Steps and questions that the page tests share.
import test_tabs { BrowserTab, css, open_tab, role }
import ./rules/helpers { at }

// The sheet's cell at this address, counting from its own corner.
pub fn cell(address: Str, inside: Str = "") -> Text {
  css("#cell-{at(address).row}-{at(address).column}{inside}")
}

// What's written in each of the sheet's cells that has this class.
pub fn cells_with(tab: BrowserTab, class: Str) -> List<Text> {
  tab.texts(css("#sheet td.{class} .text"))
}

pub fn selected_texts(tab: BrowserTab) -> List<Text> {
  tab.texts(css("#sheet td[aria-selected=true] .text"))
}

pub fn select(tab: BrowserTab, ranges: Str) {
  tab.type("Selected cells", ranges)
  tab.press("enter")
}

pub fn mark(tab: BrowserTab, ranges: Str, button: Str) {
  select(tab, ranges)
  tab.click(role(:button, button))
}

pub fn paste(tab: BrowserTab, text: Str, button: Str) {
  tab.paste(css("h1"), text)
  tab.click(button)
}

// Opens the page and pastes a table whose cells are separated by bars.
pub fn start(table: Str, button: Str) -> BrowserTab {
  tab = open_tab("/")
  paste(tab, table.replace("|", "\t"), button)
  tab
}

pub fn open_example(title: Str) -> BrowserTab {
  tab = open_tab("/")
  tab.click("Examples")
  tab.click(title)
  tab
}

// Clicks a cell, and reads the names and figures that the side panel lists for it.
pub fn facts_of(tab: BrowserTab, address: Str) -> List<Text> {
  tab.click(cell(address))
  tab.texts(css("#inspector .facts > div"))
}

pub fn open_results(tab: BrowserTab, label: Str) { tab.click(css("[role=tab]", showing: label)) }
pub fn record_lines(tab: BrowserTab) -> List<Text> { tab.texts(css("#records tbody tr")) }

pub fn review(tab: BrowserTab) -> List<Text> {
  open_results(tab, "To review")
  tab.texts(css("#review li"))
}

// The addresses that To review links to.
pub fn listed(tab: BrowserTab) -> Text {
  open_results(tab, "To review")
  tab.texts(css("#review .link")).join(" ")
}
