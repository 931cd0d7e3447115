// A symbol that means zero, from the selection to the exports.
import test_tabs { BrowserTab, css, open_tab }
import ./steps { check_lines, exported, listed, mark, paste, select, start, verdicts }

with test_tabs

const costs = """
  |2025|2024|2023
  Wages|70|60|50
  Rent|—|15|..
  Fines|5|—*|2
  Total|75|76|52
  * Waived.
  """

fn symbols(tab: BrowserTab) -> List<Text> { tab.texts(css("#zero-symbols button")) }

// What's written in each cell that the sheet shows as a zero.
fn zeros(tab: BrowserTab) -> List<Text> { tab.texts(css("#sheet td:has(.zero) .text")) }

fn start_with_dash() -> BrowserTab {
  tab = start(costs, "Start with a draft")
  mark(tab, "B3", "Read as zero")
  tab
}

test "one dash makes zeros of all like it, which keep their text and footnotes" {
  tab = start_with_dash()
  expect exported(tab, "value") == ["70", "60", "50", "0", "15", "", "5", "0", "2"]
  expect exported(tab, "value_type")[3..8] == ["number", "number", "text", "number", "number"]
  expect exported(tab, "as_written")[3..8] == ["—", "15", "..", "5", "—*"]
  expect exported(tab, "footnotes")[7] == "* Waived."
  expect check_lines(tab)[1..3]
    == ["B5,75,75,0,Adds up,,B2 B3 B4,", "C5,76,75,1,Doesn’t add up,,C2 C3 C4,"]
  expect listed(tab) == "C5 D5 D3"
  expect zeros(tab) == ["—", "—*"] and symbols(tab) == ["—"]
  expect tab.is_visible("It’s written “—”, which you read as zero.")
}

test "a symbol outlasts a reload and Draft, and removing it can be undone" {
  tab = start_with_dash()
  tab.reload()
  expect verdicts(tab, "B5") == ["Adds up"]
  tab.click("Draft")
  expect verdicts(tab, "B5") == ["Adds up"]
  tab.click("Stop reading — as zero")
  expect exported(tab, "value_type")[3..8] == ["text", "number", "text", "number", "text"]
  expect verdicts(tab, "B5:C5") == ["Parts missing", "Parts missing"] and zeros(tab).is_empty()
  tab.click("Undo")
  expect verdicts(tab, "B5") == ["Adds up"]
}

test "Keep my marks keeps the symbol and not its place, and a fresh start has none" {
  tab = start_with_dash()
  next = costs.replace("—|15|..", "9|15|—")
  paste(tab, next, "Keep my marks")
  expect exported(tab, "value")[3..6] == ["9", "15", "0"]
  checks = check_lines(tab)
  expect checks[1] == "B5,75,84,-9,Doesn’t add up,,B2 B3 B4,"
  expect checks[3] == "D5,52,52,0,Adds up,,D2 D3 D4,"
  paste(tab, next, "Start with a draft")
  expect exported(tab, "value_type")[5] == "text" and symbols(tab).is_empty()
}

test "nil is one symbol in any case, even in a total, and <5 is none" {
  tab = start("Town|May|June|Total\nHull|3|NIL|3\nYork|Nil|0|nil\nRye|<5|2|6", "Start with a draft")
  mark(tab, "B2:B4", "Read as zero")
  expect symbols(tab) == ["nil"] and zeros(tab) == ["NIL", "Nil", "nil"]
  expect exported(tab, "cell") == ["B2", "C2", "B3", "C3", "B4", "C4"]
  expect exported(tab, "value") == ["3", "0", "0", "0", "", "2"]
  expect check_lines(tab)[2] == "D3,0,0,0,Adds up,,B3 C3,"
  expect verdicts(tab, "D2 D4") == ["Adds up", "Parts missing"]
  expect not tab.is_visible("Read as zero")
}

test "each dash is chosen by itself, and is exact, and a minus sign stays one" {
  tab = start(
    "|May|June|July\nHull|1.2|1.2|-1.2\nYork|–|–|-\nRye|2.3|2.3|2.3\nTotal|3.6|3.7|1.1",
    "Start with a draft",
  )
  tab.click("Allow for rounding in totals")
  mark(tab, "B3", "Read as zero")
  expect verdicts(tab, "B5:D5") == ["Within rounding", "Doesn’t add up", "Parts missing"]
  mark(tab, "D3", "Read as zero")
  expect exported(tab, "value")[2] == "-1.2" and verdicts(tab, "D5") == ["Adds up"]
}

test "the whole table gives all its symbols in one step, and Clear keeps them" {
  tab = start(costs, "Start with a draft")
  select(tab, "A1:D6")
  expect tab.is_visible("“—”, “..” will mean zero in every value and total.")
  tab.click("Read as zero")
  expect symbols(tab) == ["—", ".."] and listed(tab) == "C5"
  tab.click("Clear")
  expect symbols(tab) == ["—", ".."] and zeros(tab).is_empty()
  for _ in 0..2 { tab.click("Undo") }
  expect symbols(tab).is_empty() and exported(tab, "cell").size == 9
}

test "an acceptance lapses when a part becomes zero, and stays lapsed without the symbol" {
  tab = start(costs, "Start with a draft")
  mark(tab, "C5:D5", "Accept as printed (2 totals)")
  mark(tab, "B3", "Read as zero")
  expect listed(tab) == "C5 D3"
  tab.click("Stop reading — as zero")
  expect listed(tab) == "B5 C5 B3 D3 C4"
}

test "the keys still work once the button that adds or removes a symbol has gone" {
  tab = start_with_dash()
  tab.press("ctrl+z")
  expect symbols(tab).is_empty()
  tab.click("Read as zero")
  tab.click("Stop reading — as zero")
  tab.press("ctrl+z")
  expect symbols(tab) == ["—"]
}

test "a cell with only a character of no width stays blank, and its total isn't passed" {
  (filler, is_html) =
    each(("\u{200b}", false), ("\u{200b}", true), ("\u{2060}", true), ("\u{feff}", false))

  text = "Item\t2025\t2024\nWages\t70\t60\nRent\t{filler}\t—\nTotal\t70\t60"
  html = "<table><tr><td>" + text.replace("\t", "<td>").replace("\n", "<tr><td>")
  tab = open_tab("/")
  tab.paste(css("h1"), text, html: if is_html { html } else { "" })
  tab.click("Start with a draft")
  mark(tab, "A1:C4", "Read as zero")
  expect symbols(tab) == ["—"]
  expect exported(tab, "value") == ["70", "60", "", "0"]
  expect exported(tab, "value_type")[2] == "blank"
  expect verdicts(tab, "B4:C4") == ["Parts missing", "Adds up"]
}
