// Steps and questions that the page tests share.
import csv
import test_tabs { BrowserTab, css, open_tab, role }
import ./rules/helpers { at, cells_in, with_tabs }

// The sheet's cell at this address, counting from its own corner.
pub fn cell(address: Str, inside: Str = "") -> Text {
  css("#cell-{at(address).row}-{at(address).column}{inside}")
}

// What's written in each of the sheet's cells that has this class.
pub fn cells_with(tab: BrowserTab, class: Str) -> List<Text> {
  tab.texts(css("#sheet td.{class} .text"))
}

pub fn selected_texts(tab: BrowserTab) -> List<Text> {
  tab.texts(css("#sheet td[aria-selected=true] .text"))
}

pub fn select(tab: BrowserTab, ranges: Str) {
  tab.type("Selected cells", ranges)
  tab.press("enter")
}

pub fn mark(tab: BrowserTab, ranges: Str, button: Str) {
  select(tab, ranges)
  tab.click(role(:button, button))
}

// Pastes a table whose cells are separated by bars, and clicks a way to start.
pub fn paste(tab: BrowserTab, table: Str, button: Str) {
  tab.paste(css("h1"), with_tabs(table))
  tab.click(button)
}

// Opens the page and pastes a table.
pub fn start(table: Str, button: Str) -> BrowserTab {
  tab = open_tab("/")
  paste(tab, table, button)
  tab
}

pub fn choose_example(tab: BrowserTab, title: Str) {
  tab.click("Examples")
  tab.click(title)
}

pub fn open_example(title: Str) -> BrowserTab {
  tab = open_tab("/")
  choose_example(tab, title)
  tab
}

// Clicks a cell, and reads the names and figures that the side panel lists for it.
pub fn facts_of(tab: BrowserTab, address: Str) -> List<Text> {
  tab.click(cell(address))
  tab.texts(css("#inspector .facts > div"))
}

pub fn open_results(tab: BrowserTab, label: Str) { tab.click(css("[role=tab]", showing: label)) }
pub fn record_lines(tab: BrowserTab) -> List<Text> { tab.texts(css("#records tbody tr")) }

pub fn export_as(tab: BrowserTab, choice: Str) {
  tab.click("Export")
  tab.click(choice)
}

fn download(tab: BrowserTab, choice: Str) -> Text {
  export_as(tab, choice)
  (tab.downloads().last() else panic("nothing was downloaded")).text()
}

pub fn export_csv(tab: BrowserTab) -> Text { download(tab, "Download CSV") }

pub fn check_lines(tab: BrowserTab) -> List<Text> {
  download(tab, "Download checks").lines().map(line => "{line}")
}

// What the export has in one of its columns.
pub fn exported(tab: BrowserTab, column: Str) -> List<Text> {
  rows = csv.rows(export_csv(tab), ',')
  position = rows[0].find(column) else panic("there's no such column")
  rows[1..].map(row => row[position])
}

// What each item of To review says, and its links.
pub fn review(tab: BrowserTab) -> List<Text> {
  open_results(tab, "To review")
  List.filled_by(tab.count(css("#review li")), i => {
    tab.texts(css("#review li:nth-child({i + 1}) :is(p, .link)")).join(" ")
  })
}

// The addresses that To review links to.
pub fn listed(tab: BrowserTab) -> Text {
  open_results(tab, "To review")
  tab.texts(css("#review .link")).join(" ")
}

// Types each row's number or column's letter into a field such as "Add rows".
pub fn pick(tab: BrowserTab, field: Str, names: Str) {
  for name in names.words() {
    tab.type(field, name)
    tab.press("enter")
  }
}

// `lines` is "rows" or "columns". Any parts that were chosen before are dropped.
pub fn choose_parts(tab: BrowserTab, totals: Str, lines: Str, added: Str, less: Str = "") {
  select(tab, totals)
  tab.click("Ordinary sum")
  tab.click("Chosen {lines}")
  pick(tab, "Add {lines}", added)
  pick(tab, "Subtract {lines}", less)
}

// The verdict that the sheet shows for each of these totals.
pub fn verdicts(tab: BrowserTab, ranges: Str) -> List<Text> {
  cells_in(ranges).map(it => tab.name_of(cell(it.address(), inside: " .sign:first-child")))
}

pub const income_statement = """
  |2025|2024
  Products|120|110
  Services|30|25
  Total revenue|150|135
  Wages|70|60
  Depreciation|20|15
  Total costs|90|75
  Operating income|60|61
  Before depreciation|80|76
  """

// The income statement, with its last two rows marked as the totals that they are.
pub fn start_accounts() -> BrowserTab {
  tab = start(income_statement, "Start with a draft")
  mark(tab, "B8:C9", "Totals")
  choose_parts(tab, "B8:C8", "rows", "4", less: "7")
  choose_parts(tab, "B9:C9", "rows", "6 8")
  tab
}

pub const trial = """
  |Drug||Placebo||Total
  |n|%|n|%|n|%
  Male|30|60.0|20|40.0|50|50.0
  Female|20|40.0|30|60.0|50|50.0
  """
