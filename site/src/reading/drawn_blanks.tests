// What has to hold of a cell that shows nothing, whatever it's filled with.
import json
import ../guess/draft { draft }
import ../guess/outcomes { with_draft }
import ../rules/flat { Flat }
import ../rules/flat_checks { flat_checks }
import ../rules/helpers { with_tabs }
import ../rules/records { Tidy }
import ../rules/report { Report }
import ../rules/totals { check_all }
import ../rules/zeros { read_as_zero }
import ./pasted { Pasted }

table Filler      | text: Str {
  space           | " "
  no_break        | "\u{a0}"
  ideographic     | "\u{3000}"
  zero_width      | "\u{200b}"
  non_joiner      | "\u{200c}"
  joiner          | "\u{200d}"
  left_to_right   | "\u{200e}"
  isolate         | "\u{2068}"
  word_joiner     | "\u{2060}"
  byte_order_mark | "\u{feff}"
  soft_hyphen     | "\u{ad}"
  selector        | "\u{fe0f}"
  hangul          | "\u{3164}"
  braille         | "\u{2800}"
  control         | "\u{1f}"
}

// Each _ is an empty cell: a corner, under a spreading heading, beside a title, a figure, a total,
// a row before the notes, and the last row and column.
const accounts = """
  _|2025|_|_
  Item|May|June|_
  Costs|_|_|_
   Wages|70|60|_
   Rent|_|—|_
   Total|70|_|_
  _|_|_|_
  Source: Accounts|_|_|_
  _|_|_|_
  """

fn from_page(text: Str) -> Report {
  rows = text.replace("|", "<td>").replace("\n ", "\n&nbsp;").replace("\n", "<tr><td>")
  Pasted { html: "<table><tr><td>{rows}" }.report()
}

// The table's size, records and checks, once it's drafted and all of it is read as zero.
fn exports(pasted: Report) -> List<Text> {
  var report = with_draft(pasted)
  read_as_zero(edit report, pasted.sheet.whole().cells(), [])
  tidy = Tidy(report)
  checks = flat_checks(report, check_all(report, tidy.levels, tidy.notes))
  [report.sheet.last_cell().address(), Flat(report, tidy).to_csv(), checks.to_csv()]
    + report.zero_symbols.keys()
}

test "a cell that shows nothing is as good as an empty one, however it's pasted or opened" (
  fillers: List<Filler>,
) {
  text = accounts.replace("_", fillers.first_items(4).map(it => it.text).join(""))
  expected = exports(Pasted { text: with_tabs(accounts.replace("_", "")) }.report())
  expect exports(Pasted { text: text.replace("|", each("\t", ",")) }.report()) == expected
  expect exports(from_page(text)) == expected
}

test "a cell that shows nothing is blank, even in a table that was saved with it read as zero" (
  filler: Filler,
) {
  text = json.encode("{filler.text}")
  saved =
    `{"sheet":{"rows":[[{"text":` + text + `,"mark":"value"}]]},"zero_symbols":[` + text + "]}"
  report = json.decode<Report>(saved)
  expect Tidy(report).records[0].reading == :blank and draft(report) is none
}

test "a cell that shows only a marker has no symbol, whatever it's filled with" (filler: Filler) {
  report = Pasted { text: "\tMay\nHull\t1\nRye\t{filler.text}*" }.report()
  expect exports(report).size == 3
}

test "a cell that a page's styles leave empty is as good as any other" {
  style =
    each("display:none", "visibility: hidden", "opacity:0", "color:transparent", "font-size:0")
  filler = "<span style='{style}'><b>{each("0", "—")}</b></span>&nbsp;"
  expect exports(from_page(accounts.replace("_", filler)))
    == exports(from_page(accounts.replace("_", "")))
}
