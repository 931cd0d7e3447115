// Rows that hold only a label, from the paste to the records.
import test_tabs { BrowserTab, css, role }
import ./steps {
  export_csv, exported, facts_of, listed, mark, open_results, paste, record_lines, review, select,
  selected_texts, start, verdicts,
}

with test_tabs

const towns = "Town|Visits\nHull|10\nYork|\nRye|30\nTotal|40"
const indented_total = "Town|Visits\nHull|10\nRye|30\nYork|\n  Total|40"
const last_label = "Town|May|June\nHull|1|2\nYork|3|4\nRye\nSource: Survey"
const closed = "Town|May|June\nHull|1|2\nYork\nRye|closed|closed\nSource: Survey"
const indented_group = "|May|June\nNorth\n  Hull|1|2\n  York||\n  Rye|3|4\n  Total|4|6"
const flush_groups = "|May|June\nNorth\nHull|1|2\nYork|3|4\nSouth\nRye|5|6"
const spaced_groups = "||May||June\nNorth\n|Hull|1||2\n\nSouth\n|Rye|3||4\n|Deal"

const unchecked = "Totals that can’t be checked, because a number is missing."
const doubtful = "Each of these is taken for a title, but may be a row of missing figures."

test "a missing figure that's marked as a value has a record, and its total isn't passed" {
  tab = start(towns, "Mark it myself")
  mark(tab, "B2:B4", "Values")
  mark(tab, "B5", "Totals")
  mark(tab, "B1", "Headings")
  mark(tab, "A2:A5", "Headings")
  expect record_lines(tab) == ["B2 Visits Hull 10", "B3 Visits York blank", "B4 Visits Rye 30"]
  expect facts_of(tab, "B4") == ["Level 1 Visits B1", "Town Rye A4"]
  expect verdicts(tab, "B5") == ["Parts missing"]
}

test "a group keeps its row of missing figures, by hand or in a draft" {
  button = each("Mark it myself", "Start with a draft")
  tab = start(indented_group, button)
  if button == "Mark it myself" {
    mark(tab, "B2:C6", "Values")
    mark(tab, "B6:C6", "Totals")
    mark(tab, "B1:C1", "Headings")
    mark(tab, "A2:A6", "Headings")
  }

  expect record_lines(tab) == [
    "B3 May North Hull 1", "C3 June North Hull 2", "B4 May North York blank",
    "C4 June North York blank", "B5 May North Rye 3", "C5 June North Rye 4",
  ]
  expect verdicts(tab, "B6:C6") == ["Parts missing", "Parts missing"]
  expect review(tab) == ["{unchecked} B6 C6"]
}

test "titles without an indent still head their groups, and are listed while they do" {
  tab = start(flush_groups, "Start with a draft")
  expect record_lines(tab) == [
    "B3 May North Hull 1", "C3 June North Hull 2", "B4 May North York 3", "C4 June North York 4",
    "B6 May South Rye 5", "C6 June South Rye 6",
  ]
  expect review(tab) == ["{doubtful} A2 A5"]
  tab.click(role(:button, "A5"))
  expect selected_texts(tab) == ["South"]
  tab.click("Own row")
  expect review(tab) == ["{doubtful} A2"]
}

test "every doubtful title has a link, however many there are" {
  groups = List.filled_by(12, i => "Region {i}\nHull|1")
  tab = start("Town|Visits\n" + groups.join("\n"), "Start with a draft")
  expect review(tab) == ["{doubtful} A2 A4 A6 A8 A10 A12 A14 A16 A18 A20 A22 A24"]
}

test "a missing figure that a draft takes for a title is listed until it's put right" {
  tab = start(towns, "Start with a draft")
  expect review(tab) == ["{doubtful} A3"]
  mark(tab, "B3", "Values")
  expect review(tab) == ["{doubtful} A3", "{unchecked} B5"]
  mark(tab, "A3", "Unmark")
  mark(tab, "A3", "Headings")
  expect review(tab) == ["{unchecked} B5"]
  expect facts_of(tab, "B3") == ["Level 1 Visits B1", "Town York A3"]
}

test "plain titles, blank rows and blank columns are skipped, but a last lone label isn't" {
  tab = start(spaced_groups, "Mark it myself")
  mark(tab, "C2:E7", "Values")
  expect record_lines(tab) == ["C3 1", "E3 2", "C6 3", "E6 4", "C7 blank", "E7 blank"]
}

test "a row with only a label is listed, though an indented total makes it look like a title" {
  expect listed(start(indented_total, "Start with a draft")) == "A4"
}

test "a last row that Draft takes for a footnote is listed, but a plain note isn't" {
  (table, rows) = each((last_label, "A4"), (closed, "A3 A4"))
  expect listed(start(table, "Start with a draft")) == rows
}

fn answer(tab: BrowserTab, address: Str, button: Str) {
  open_results(tab, "To review")
  tab.click(css("#review [aria-label={address}] button", text: button))
}

test "a row that's said to be what it was taken for leaves the list, and no mark changes" {
  (table, address, button) = each(
    (towns, "A3", "It’s a title"),
    (indented_total, "A4", "It’s a title"),
    (last_label, "A4", "It’s a footnote"),
  )
  tab = start(table, "Start with a draft")
  before = export_csv(tab)
  answer(tab, address, button)
  expect review(tab).is_empty() and export_csv(tab) == before
  tab.click("Undo")
  expect listed(tab) == address
  tab.click("Redo")
  tab.reload()
  expect review(tab).is_empty()

  // Next month's row may be another matter.
  paste(tab, table, "Keep my marks")
  expect listed(tab) == address
}

test "each row is answered on its own, and a new draft asks again" {
  tab = start(flush_groups, "Start with a draft")
  answer(tab, "A2", "It’s a title")
  expect listed(tab) == "A5"
  tab.press("ctrl+z")
  expect listed(tab) == "A2 A5"
  answer(tab, "A5", "It’s a title")
  tab.click("Draft")
  expect listed(tab) == "A2 A5"
}

test "a footnote that's marked by hand isn't listed" {
  tab = start(last_label, each("Mark it myself", "Start with a draft"))
  tab.click("Clear")
  mark(tab, "B2:C3", "Values")
  mark(tab, "B1:C1 A2:A3", "Headings")
  select(tab, "A4:C5")
  tab.press("f")
  expect exported(tab, "table_notes")[0].starts_with("Rye") and review(tab).is_empty()
}

const figures = "It’s a row of figures"

// The records as the CSV has them, from the levels to `heading_cells`.
fn rows_of(tab: BrowserTab) -> List<Text> {
  export_csv(tab).lines()[1..].map(line => line.cut_text(",,,").0)
}

test "a doubtful title can be made a row of figures, even after it was said to be a title" {
  tab = start(towns, "Start with a draft")
  answer(tab, "A3", "It’s a title")
  expect exported(tab, "value") == ["10", "30"] and review(tab).is_empty()
  tab.click("Undo")
  answer(tab, "A3", figures)
  expect rows_of(tab) == [
    "Visits,Hull,10,number,10,B2,B1 A2",
    "Visits,York,,blank,,B3,B1 A3",
    "Visits,Rye,30,number,30,B4,B1 A4",
  ]
  expect verdicts(tab, "B5") == ["Parts missing"] and listed(tab) == "B5"
  tab.click("Undo")
  expect exported(tab, "value") == ["10", "30"] and listed(tab) == "A3"
}

test "a label above an indented total can be made a row of figures, and leaves no level empty" {
  tab = start(indented_total, "Start with a draft")
  answer(tab, "A4", figures)
  expect rows_of(tab) == [
    "Visits,Hull,10,number,10,B2,B1 A2",
    "Visits,Rye,30,number,30,B3,B1 A3",
    "Visits,York,,blank,,B4,B1 A4",
  ]
  expect verdicts(tab, "B5") == ["Parts missing"] and listed(tab) == "B5"
}

test "a footnote can be made a row of figures, whose words are then its values" {
  tab = start(closed, "Start with a draft")
  for label in ["A4", "A3"] { answer(tab, label, figures) }
  expect export_csv(tab).lines()[5..] == [
    "May,Rye,,text,closed,B4,B1 A4,,,Source: Survey",
    "June,Rye,,text,closed,C4,C1 A4,,,Source: Survey",
  ]
  expect review(tab) == ["Values that can’t be read as numbers. B4 C4"]
}

test "a footnote stays listed when the one below it becomes a row of figures" {
  tab = start("Town|Visits\nHull|1\nRye\nDeal", "Start with a draft")
  answer(tab, "A4", figures)
  expect listed(tab) == "A3"
}

test "a last row with one word is values, unless a blank row sets it apart as a note" {
  tab = start("Town|May|June\nHull|1|2\nPrepared by|Finance", "Start with a draft")
  expect exported(tab, "cell") == ["B2", "C2", "B3", "C3"] and listed(tab) == "B3"
  expect exported(tab, "value_type") == ["number", "number", "text", "blank"]

  paste(tab, "Town|May|June\nHull|1|2\n\nPrepared by|Finance", "Start with a draft")
  expect exported(tab, "table_notes") == List.filled(2, "Prepared by | Finance")
  expect review(tab).is_empty()
}
