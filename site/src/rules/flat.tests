import ./headings { Dispute }
import ./helpers { at, cells_in, head, paint, report_of }
import ./mark { Sum }
import ./sheet { Sheet }

fn flat(report: Report) -> Flat { Flat(report, Tidy(report)) }

fn catches() -> Report {
  var report = report_of("Wick, N|Rye|Looe|All\n1,200*||n/a†|1,200\n* Estimated\nSource: logs")
  report.origin = at("C5")
  head(edit report, "Port", "A1:D1", :down, :straight)
  paint(edit report.sheet, "A2:C2", :value)
  paint(edit report.sheet, "D2", :total(Sum { toward: :left }))
  paint(edit report.sheet, "A3:A4", :footnote)
  report
}

test "the CSV has footnotes and original addresses, and nothing for a blank" {
  expect flat(catches()).to_csv().lines() == [
    "Port,value,value_type,as_written,cell,heading_cells,undecided,footnotes,table_notes",
    `"Wick, N",1200,number,"1,200*",C6,C5,,* Estimated,Source: logs`,
    "Rye,,blank,,D6,D5,,,Source: logs",
    "Looe,,text,n/a†,E6,E5,,†,Source: logs",
  ]
}

test "in JSON a number is a number, and a blank is null" {
  records = json.parse(flat(catches()).to_json())
  expect [0, 1, 2].map(i => "{records.root().item(i).at("value").json()}")
    == ["1200", "null", "null"]
  expect records.root().item(0).at("Port").text() == "Wick, N"
}

test "an undecided value is exported with its rivals, and under neither until it's decided" {
  var report = report_of("a||b\n|1")
  head(edit report, "Group", "A1:C1", :down, :both_ways)
  paint(edit report.sheet, "B2", :value)
  expect flat(report).to_csv().lines()[1] == ",1,number,1,B2,,Group: a (A1) or b (C1),,"

  report.decisions[Dispute { cell: at("B2"), rivals: cells_in("A1 C1") }] = at("C1")
  expect flat(report).to_csv().lines()[1] == "b,1,number,1,B2,C1,,,"
}

test "a value that's disputed at two levels is exported with all of its rivals" {
  var report = report_of("a||b\nx|1|y\n|c")
  report.origin = at("Z9")
  head(edit report, "Group", "A1:C1", :down, :both_ways)
  head(edit report, "Group", "B3", :up, :straight)
  head(edit report, "Side", "A2", :right, :straight)
  head(edit report, "Side", "C2", :left, :straight)
  paint(edit report.sheet, "B2", :value)
  undecided = "Group: a (Z9) or b (AB9) or c (AA11) | Side: x (Z10) or y (AB10)"
  expect flat(report).to_csv().lines()[1] == ",,1,number,1,AA10,,{undecided},,"
}

test "no two columns have the same name" {
  var report = report_of("a\nb\n1")
  head(edit report, "value", "A1", :down, :straight)
  head(edit report, "value 2", "A2", :down, :straight)
  expect flat(report).columns[..3] == ["value 2", "value 2 2", "value"]
}

// Text that a writer has to quote, or might be tempted to alter.
table Piece       | text: Str {
  word            | "é"
  digit           | "7"
  fraction        | ".50"
  minus           | "-"
  equals          | "="
  comma           | ","
  quote           | "\""
  backslash       | "\\"
  tab             | "\t"
  line_feed       | "\n"
  carriage_return | "\r"
}

// Each text is a heading, a value and a footnote in a row of its own, and the first names the
// level.
fn awkward(cells: [List<Piece>]) -> Flat {
  texts = cells.first_items(8).map(pieces => pieces.map(it => it.text).join("")) + ["end"]
  var report = Report { sheet: Sheet(texts.map(text => List.filled(3, text))) }
  head(edit report, texts[0], "A1:A9", :right, :straight)
  paint(edit report.sheet, "B1:B9", :value)
  paint(edit report.sheet, "C1:C9", :footnote)
  flat(report)
}

test "every field reads back from the CSV" (cells: List<List<Piece>>) {
  written = awkward(cells)
  lines = csv.rows(written.to_csv(), ',')
  expect lines[0] == written.columns
  expect lines[1..] == written.rows.map(row => row.map(field => field.as_text()))
}

test "every field reads back from the JSON" (cells: List<List<Piece>>) {
  written = awkward(cells)
  document = json.parse(written.to_json())
  rows = document.root().list(object => written.columns.map(column => {
    node = object.get(column) else panic("a column is missing")
    if not node.has_value() { return Field.missing }
    node.as_text().map(text => Field.text(text)) else Field.number(node.json())
  }))

  expect rows == written.rows
}
