import test_tabs { BrowserTab, css, open_tab, role }
import ../steps { cell, cells_with, exported, mark, paste, record_lines, review, start, verdicts }

with test_tabs

const rain = "\tMay\tJune\nHull\t40\t\nYork\t35\t50\nBoth\t75\t50"

test "a table is pasted and marked by hand, from start to finish" {
  tab = open_tab("/")
  paste(tab, rain, "Mark it myself")
  for (from, to, key) in [
    ("B2", "C4", "v"), ("B1", "C1", "h"), ("A2", "A4", "h"), ("B4", "C4", "t"),
  ] {
    tab.drag(cell(from), cell(to))
    tab.press(key)
  }

  expect record_lines(tab)
    == ["B2 May Hull 40", "C2 June Hull blank", "B3 May York 35", "C3 June York 50"]
  expect tab.texts(css("#sheet .sign")) == ["✓", "…"]
}

test "a paste into the dialog's field is read from its HTML" {
  tab = open_tab("/")
  tab.click("Paste a table")
  html = "<table><tr><td><td>May<tr><td>Hull<td>40<sup>1</sup></table><p>1 Estimated"
  tab.paste("Your table’s text", "\tMay\nHull\t401", html: html)
  expect tab.is_visible("3 rows by 2 columns")
  tab.click("Start with a draft")
  expect record_lines(tab) == ["B2 May Hull 40 1 Estimated"]
}

const marked_text = "\tMay\nHull\t401"
const marked_html = "<table><tr><td><td>May<tr><td>Hull<td>40<sup>1</sup></table>"

test "a marker stays out of its figure when the footnotes are a table of their own" {
  tab = open_tab("/")
  html = marked_html + "<table><tr><td>1 Estimated</table>"
  tab.paste(css("h1"), marked_text + "\n1 Estimated", html: html)
  tab.click("Start with a draft")
  expect record_lines(tab) == ["B2 May Hull 40 1 Estimated"]
}

test "a marker stays out of its figure when the text is edited, or more is pasted into it" {
  tab = open_tab("/")
  tab.paste(css("h1"), marked_text, html: marked_html)
  tab.type("Your table’s text", tab.value("Your table’s text") + "\n")
  tab.paste("Your table’s text", "Rye\t501", html: "<table><td>Rye<td>50<sup>1</sup></table>")
  tab.type("Your table’s text", tab.value("Your table’s text") + "\n1 Estimated")
  tab.click("Start with a draft")
  expect record_lines(tab) == ["B2 May Hull 40 1 Estimated", "B3 May Rye 50 1 Estimated"]
}

const towns_text = "Town\tMay\tJune\nHull\t3\t4\nYork\t5\t6"
const towns_html = "<table><tr><td>" + towns_text.replace("\t", "<td>").replace("\n", "<tr><td>")

test "a table that's pasted over text with Windows line ends takes none of its digits" {
  text = "Town,May\r\nRye,10\r\nDeal,25" + each("\r\n", "")
  tab = open_tab("/")
  if each(true, false) {
    tab.add_file("old.csv", "text/csv", text.bytes)
    tab.drop_files(css("h1"), ["old.csv"])
  } else {
    tab.paste(css("h1"), text)
  }

  tab.press_in("Your table’s text", "ctrl+a")
  tab.paste("Your table’s text", towns_text, html: towns_html)
  tab.click("Start with a draft")
  expect exported(tab, "value") == ["3", "4", "5", "6"] and tab.value("Name") == ""
}

test "whatever the line ends, a paste replaces just the lines that are selected" {
  set_time_limit(2m)
  (first, second) = each(("\n", "\n"), ("\r\n", "\r\n"), ("\r", "\r"), ("\r\n", "\r"))
  lines: List<Text> = ["Côte\t1\n", "Rye\t22\n", "Deal\t333\n"]
  text = "Côte\t1{first}Rye\t22{second}Deal\t333{first}"
  tab = open_tab("/")
  for from in 0..=lines.size {
    for to in from..=lines.size {
      tab.paste(css("h1"), text)
      tab.press_in("Your table’s text", "ctrl+home")
      for i in 0..to {
        tab.press(if i < from { "down" } else { "shift+down" })
      }

      tab.paste("Your table’s text", "York\t6", html: "<table><td>York<td>6</table>")
      expect tab.value("Your table’s text")
        == lines[..from].join("") + "York\t6" + lines[to..].join("")
      tab.click("Cancel")
    }
  }
}

test "there's a warning when only the plain text can be read" {
  is_nested = each(true, false)
  tab = open_tab("/")
  tab.paste(
    css("h1"),
    marked_text,
    html: (if is_nested { "<table><td>" } else { "" }) + marked_html,
  )
  expect tab.screen().contains("120¹ becomes 1201") == is_nested
}

test "marks can be kept for another table of the same size" {
  tab = open_tab("/")
  tab.paste(css("h1"), rain)
  expect not tab.is_visible("Keep my marks")
  tab.click("Start with a draft")
  mark(tab, "C1:C4", "Unmark")
  paste(tab, rain.replace("40", "41"), "Keep my marks")
  expect record_lines(tab) == ["B2 May Hull 41", "B3 May York 35"]
  expect cells_with(tab, "wrong") == ["75"]
}

const july = "|Juli|August\nKiel|1.250|2.350\nUlm|3.150|4.550"

fn open_with_decimal_commas() -> BrowserTab {
  tab = open_tab("/")
  paste(tab, "|Mai|Juni\nKiel|1.200|2.300\nUlm|3.100|4.500", "Start with a draft")
  tab.type("Numbers", "1.234,5")
  tab
}

test "kept marks keep the way that numbers are read" {
  tab = open_with_decimal_commas()
  paste(tab, july, "Keep my marks")
  expect exported(tab, "value") == ["1250", "2350", "3150", "4550"]
  expect tab.value("Numbers") == "comma"
}

test "a start that doesn't keep the marks guesses the decimal mark afresh" {
  tab = open_with_decimal_commas()
  paste(tab, july, each("Mark it myself", "Start with a draft"))
  expect tab.value("Numbers") == "point"
}

test "a paste that's canceled or refused changes nothing" {
  tab = open_tab("/")
  paste(tab, rain, "Cancel")
  tab.paste(css("h1"), "a\t1\n\"b\t2")
  expect tab.texts(css("dialog .alert")) == ["Line 2 can’t be read: a quote isn't closed."]
  expect not tab.is_visible("Mark it myself")
  tab.press("escape")
  expect tab.count(role(:dialog)) == 0 and tab.is_disabled("Undo")
}

test "a dropped CSV file is opened, and a workbook gets advice" {
  tab = open_tab("/")
  tab.add_file("rain.xlsx", "application/zip", [0x50, 0x4b, 0xff])
  tab.drop_files(css("h1"), ["rain.xlsx"])
  expect tab.has_text(css("dialog .alert"), "copy its cells")
  tab.click("Cancel")
  tab.add_file("rain.csv", "text/csv", rain.replace("\t", ",").bytes)
  tab.drop_files(css("h1"), ["rain.csv"])
  tab.click("Start with a draft")
  expect record_lines(tab).size == 4 and tab.value("Name") == "rain"
}

test "Clear takes off every mark, and Draft guesses them again" {
  tab = open_tab("/")
  before = record_lines(tab)
  tab.click("Clear")
  expect tab.count(css("#sheet td[id]:not(.is-unmarked)")) == 0
  tab.click("Draft")
  expect record_lines(tab) == before
}

test "a paste with semicolons, decimal commas and only carriage returns is read" {
  tab = start("Stadt;Mai;Juni\rKiel;1,5;2,25\rUlm;3;4\rTotal;4,5;6,25", "Start with a draft")
  expect exported(tab, "value") == ["1.5", "2.25", "3", "4"]
  expect verdicts(tab, "B4:C4") == ["Adds up", "Adds up"] and review(tab).is_empty()
}

test "a paste of too many cells is refused, with no way to start" {
  tab = open_tab("/")
  tab.paste(css("h1"), "a\t1\n".repeat(10_001))
  expect tab.texts(css("dialog .alert"))
    == ["That’s more than 20,000 cells. Paste a part at a time."]
  for way in ["Start with a draft", "Mark it myself", "Keep my marks"] {
    expect not tab.is_visible(way)
  }
}

test "a table with no figures is opened with no marks, and the page says why" {
  tab = start("Just|words\nand|more", "Start with a draft")
  expect tab.is_visible("This table’s layout couldn’t be guessed, so mark it by hand.")
  expect cells_with(tab, "is-unmarked") == ["Just", "words", "and", "more"]
  expect tab.is_disabled("Export")
}
