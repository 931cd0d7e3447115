// A first draft of all of a table's marks, for a person to correct.
import unicode
import ../rules/cell { Block, Cell }
import ../rules/report { Report }
import ./body { is_number, is_year }
import ./likely_totals { mark_likely_totals }
import ./marking { mark_as }

pub fn without_marks(report: Report) -> Report {
  var cleared = Report { ..copy report, level_settings: Map(), decisions: Map() }
  for cell in report.sheet.whole().cells() { cleared.sheet.set_mark(cell, :unmarked) }

  cleared
}

// Returns none if the table seems to have no figures, or too many rows of headings.
pub fn draft(report: Report) -> Report? {
  with_guessed_marks(without_marks(report)) catch _ { none }
}

fn with_guessed_marks(take report: Report) -> Report? {
  body = try find_body(report)
  whole = report.sheet.whole()
  beside = Block { ..whole, left: body.left, bottom: body.bottom }
  rows = filled(report, beside).group_by(cell => cell.row)
  heading_rows = rows.keys().filter(row => row < body.top or is_heading_row(report, rows[row]))
  value_rows = rows.keys().filter(row => not heading_rows.has(row))
  first_label = heading_rows.filter(row => row < body.top).last().map(row => row + 1) else 0
  labels = Block { top: first_label, left: 0, bottom: body.bottom, right: body.left - 1 }

  mark_as(edit report, [Block { ..whole, top: body.bottom + 1 }], :footnote)
  mark_as(edit report, [body], :value)
  mark_as(edit report, heading_rows.map(row => Block { ..beside, top: row, bottom: row }), :heading)
  mark_as(edit report, [labels], :heading)
  mark_likely_totals(edit report)
  if value_rows.is_empty() { none } else { report }
}

fn filled(report: Report, block: Block) -> List<Cell> {
  block.cells().filter(cell => not report.sheet.is_blank(cell))
}

// The first column always holds labels, and so does each next one until figures outnumber words.
fn find_body(report: Report) -> Block? {
  whole = report.sheet.whole()
  columns = filled(report, whole).group_by(cell => cell.column)
  left = try columns.keys().sorted()[1..].first_where(column => {
    start = columns[column].find_where(cell => is_figure(report, cell)) else return false
    below = columns[column][start..]
    below.count(cell => is_figure(report, cell)) >= below.count(cell => is_wordy(report, cell))
  })

  beside = filled(report, Block { ..whole, left })
  first = try beside.first_where(cell => is_figure(report, cell))
  last = try beside.last_where(cell => not is_wordy(report, cell))
  Block { top: first.row, left, bottom: last.row, right: whole.right }
}

// A number in the first row is taken for a heading, as a year is.
fn is_figure(report: Report, cell: Cell) -> Bool {
  cell.row > 0 and is_number(report, cell) and not is_year(report.sheet.text_at(cell))
}

// Whether a cell has more letters than a placeholder such as "n/a" does.
fn is_wordy(report: Report, cell: Cell) -> Bool {
  report.sheet.text_at(cell).char_list().count(unicode.is_letter) > 2
}

// A row with no numbers heads another panel if it has different words in every cell.
fn is_heading_row(report: Report, row: [Cell]) -> Bool {
  texts = Set.of(row.map(cell => "{report.sheet.text_at(cell)}"))
  row.size > 1 and texts.size == row.size and row.all(cell => is_wordy(report, cell))
}
