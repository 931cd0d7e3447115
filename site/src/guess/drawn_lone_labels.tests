// What has to hold of rows with only a label, wherever they stand in a table.
import ../rules/cell { Block, Cell }
import ../rules/helpers { addresses, report_of }
import ../rules/records { Tidy }
import ../rules/review { concerns }
import ../rules/totals { check_all }
import ./marking { mark_as }
import ./outcomes { drafted, listed_rows }
import ./row_of_figures { mark_row_of_figures }

// Where a label starts, from left to right. Labels are in columns A and B.
table Place      | column: Int | indent: Int {
  flush          | 0           | 0
  indented       | 0           | 1
  deep           | 0           | 2
  later          | 1           | 0
  later_indented | 1           | 1
}

// Figures are in columns C and E, with a blank column between them.
table Figures | text: Str {
  both        | "1||1"
  first       | "1||"
  second      | "||1"
}

type Row = empty | label(Place) | full(Place, Figures) | unlabeled(Figures)

// The rows come after a row of headings and before a total, which leaves out what's missing.
data Drawn { rows: List<Row> }

fn Drawn.new(rows: [Row]) -> Drawn { Drawn { rows: rows.first_items(12) } }

fn Drawn.text(self) -> Text {
  lines = @rows.map(row => match row {
    :empty => ""
    :label(place) => label_at(place)
    :full(place, figures) => "{label_at(place)}|{figures.text}"
    :unlabeled(figures) => "||{figures.text}"
  })

  (may, june) = (lines.count(it => it.contains("1|")), lines.count(it => it.ends_with("1")))
  "||May||June\n" + lines.map(line => "{line}\n").join("") + "Total||{may}||{june}"
}

fn label_at(place: Place) -> Text {
  label = " ".repeat(place.indent) + "York"
  if place.column == 0 { "{label}|" } else { "|{label}" }
}

fn Drawn.is_plain_title(self, i: Int) -> Bool {
  :label(place) = @rows[i] else return false
  match @rows[i + 1..].first_where(row => row != :empty) {
    some(:label(next) | :full(next, _)) => Int(next) > Int(place)
    some(_) => true
    none => false
  }
}

fn Drawn.doubtful_labels(self) -> List<Cell> {
  var labels = List<Cell>()
  for i, row in @rows {
    if row is :label(place) and not @is_plain_title(i) {
      labels.push(Cell { row: i + 1, column: place.column })
    }
  }

  labels
}

fn Drawn.columns(self, left: Int, right: Int) -> Block {
  Block { top: 1, left, bottom: @rows.size + 1, right }
}

test "each cell that's marked as a value has one record, unless it's in a gap" (rows: List<Row>) {
  drawn = Drawn(rows)
  var report = report_of(drawn.text())
  (left, right) = each((2, 4), (2, 2), (4, 4))
  block = drawn.columns(left, right)
  mark_as(edit report, [block], :value)

  expected = block.cells().filter(cell => {
    i = cell.row - 1
    is_gap = drawn.rows.get(i) is some(row) and (row == :empty or drawn.is_plain_title(i))
    not is_gap and cell.column != 3
  })

  expect addresses(Tidy(report).records.map(it => it.cell)) == addresses(expected)
}

test "a doubtful row of values is in every column of totals" (rows: List<Row>) {
  drawn = Drawn(rows)
  var report = report_of(drawn.text())
  mark_as(edit report, [drawn.columns(2, each(2, 4))], :value)
  mark_as(edit report, [drawn.columns(each(3, 4), 4)], :total)
  totals = report.sheet.cells_marked(:total)
  for label in drawn.doubtful_labels() {
    expect totals.filter(it => it.row == label.row) == [Cell { ..label, column: 4 }]
  }
}

test "a doubtful row of values is headed by its label, and no row below is" (rows: List<Row>) {
  drawn = Drawn(rows)
  var report = report_of(drawn.text())
  mark_as(edit report, [drawn.columns(2, 4)], :value)
  labels = drawn.columns(0, 1)
  one_by_one = labels.cells().map(cell => cell.block())
  for block in each([labels], one_by_one, one_by_one.reversed()) {
    mark_as(edit report, [block], :heading)
    records = Tidy(report).records
    for label in drawn.doubtful_labels().filter(it => report.sheet.mark_at(it) != :unmarked) {
      governed = records.filter(record => record.heading_cells().has(label))
      expect governed.map(it => it.cell.row).filter(row => row >= label.row)
        == [label.row, label.row]
    }
  }
}

test "a draft either keeps a doubtful row's blanks, or lists it for review" (rows: List<Row>) {
  drawn = Drawn(rows)
  report = drafted(drawn.text())
  tidy = Tidy(report)
  checks = check_all(report, tidy.levels, tidy.notes)
  listed = concerns(report, tidy, checks)
    .filter(concern => concern.trouble != :idle_title)
    .flat_map(concern => concern.cells)
    .filter(cell => report.sheet.mark_at(cell).role() == :heading)

  // Where the heading "Total" spreads over a row, its blanks are totals, as its figures would be.
  kept = tidy.records.map(it => it.cell) + checks.map(it => it.cell)
  dropped = drawn.doubtful_labels().filter(label => kept.count(it => it.row == label.row) != 2)
  expect addresses(listed) == addresses(dropped)
}

table Ending | text: Str {
  nothing    | ""
  total      | "\n   Total||9||9"
  closed     | "\nRye||closed||closed\nDeal"
  set_apart  | "\nDeal\nRye||closed||closed"
}

// The first row has figures, and no row is blank, so none of them is set apart as a note.
test "however a table ends, each row has figures or heads some, or else it's listed" (
  rows: List<Row>,
  ending: Ending,
) {
  drawn = Drawn([Row.full(:flush, :both)] + rows.filter(row => row != :empty))
  report = drafted(drawn.text().cut_last('\n').0 + ending.text)
  tidy = Tidy(report)
  headings = tidy.records.flat_map(record => record.heading_cells())
  listed = concerns(report, tidy, []).flat_map(concern => concern.cells)
  seen = Set.of((report.sheet.figures() + headings + listed).map(cell => cell.row))
  for row in 1..report.sheet.height() { expect seen.has(row) }
}

test "a title is still listed if a total under it was only fitted to rows with the same label" {
  rows = "York||1||1\n York\n|York|1\n  York||1\n||1\n| York|||1"
  report = drafted("||May||June\n{rows}")
  expect addresses(listed_rows(report)) == "A3"
}

test "any listed row that's said to be figures has its own records, and passes no total" (
  rows: List<Row>,
  ending: Ending,
) {
  drawn = Drawn([Row.full(:flush, :both)] + rows)
  start = drafted(drawn.text().cut_last('\n').0 + ending.text)
  for label in listed_rows(start) {
    var report = copy start
    mark_row_of_figures(edit report, label.row)
    tidy = Tidy(report)
    governed = tidy.records.filter(record => record.heading_cells().has(label))
    expect governed.map(it => it.cell) == [Cell { ..label, column: 2 }, Cell { ..label, column: 4 }]
    expect not listed_rows(report).has(label)
    for check in check_all(report, tidy.levels, tidy.notes) {
      expect not (check.verdict.is_good() and check.parts.any(part => part.row == label.row))
    }
  }
}
