// A first draft of all of a table's marks, for a person to correct.
import unicode
import ../rules/cell { Block, Cell, Index }
import ../rules/footnotes { is_placeholder }
import ../rules/lone_cells { LoneCells, doubtful_titles }
import ../rules/of_which { OfWhich }
import ../rules/records { Tidy }
import ../rules/report { Report }
import ./body { is_year }
import ./likely_of_which { mark_of_which_columns, mark_of_which_rows }
import ./likely_totals { mark_likely_totals }
import ./marking { mark_as }
import ./reach { possible_groups }

pub fn without_marks(report: Report) -> Report {
  claim every cell: Cell { result.sheet.mark_at(cell) == :unmarked }

  // An old decision mustn't settle a dispute between new marks.
  claim result.decisions.size == 0 and result.settled_rows.size == 0
  claim result.of_which.is_empty() and result.acceptances.size == 0
  claim result.zero_symbols == report.zero_symbols

  var cleared = Report {
    ..copy report,
    level_settings: Map(),
    decisions: Map(),
    first_drafted_note: none,
    settled_rows: Map(),
    of_which: OfWhich {},
    acceptances: Map(),
  }

  for cell in report.sheet.whole().cells() { cleared.sheet.set_mark(cell, :unmarked) }

  cleared
}

// Returns none if the table seems to have no figures, or too many rows of headings.
pub fn draft(report: Report) -> Report? {
  with_guessed_marks(without_marks(report)) catch _ { none }
}

// A doubtful row is tried as a title if its indent allows. One that then heads nothing would vanish
// without a trace, so it's marked again as a row of missing figures.
fn with_guessed_marks(take unmarked: Report) -> Report? {
  layout = try find_layout(unmarked)

  // These rows come first, since they change what the indents mean.
  mark_of_which_rows(edit unmarked, layout.labels)
  doubtful = LoneCells(unmarked.sheet).doubtful.filter(cell => layout.labels.has(cell))
  var titles = possible_groups(unmarked, doubtful)
  loop {
    var report = copy unmarked
    mark_layout(edit report, layout, titles)
    over_totals = mark_likely_totals(edit report)
    if titles.is_empty() { return report }

    in_use = Set.of(doubtful_titles(report.sheet, Tidy(report)) + over_totals)
    if titles.all(title => in_use.has(title)) { return report }
    titles.retain(title => in_use.has(title))
  }
}

data Layout { heading_rows: List<Block>, labels: Block, values: Block, notes: Block }

fn mark_layout(edit report: Report, layout: Layout, titles: [Cell]) {
  mark_as(edit report, [layout.notes], :footnote)
  report.first_drafted_note = layout.notes.top
  mark_as(edit report, [layout.values], :value)
  mark_as(edit report, titles.map(title => row_of(layout.values, title.row)), :unmarked)
  mark_as(edit report, layout.heading_rows, :heading)
  mark_as(edit report, [layout.labels], :heading)
  mark_of_which_columns(edit report)
}

fn row_of(block: Block, row: Index) -> Block { Block { ..block, top: row, bottom: row } }

fn find_layout(report: Report) -> Layout? {
  body = try find_body(report)
  whole = report.sheet.whole()
  beside = Block { ..whole, left: body.left, bottom: body.bottom }
  rows = filled(report, beside).group_by(cell => cell.row)
  heading_rows = rows.keys().filter(row => row < body.top or is_heading_row(report, rows[row]))
  if heading_rows.size == rows.size { return none }

  first_label = heading_rows.filter(row => row < body.top).last().map(row => row + 1) else 0
  labels = Block { top: first_label, left: 0, bottom: body.bottom, right: body.left - 1 }
  has_names = labels.top < body.top and opens_with_names(report, labels)
  Layout {
    heading_rows: heading_rows.map(row => row_of(beside, row)),
    labels,
    values: Block { ..body, top: if has_names { labels.top + 1 } else { labels.top } },
    notes: Block { ..whole, top: body.bottom + 1 },
  }
}

// Several columns of labels may have their names in a row of its own, under a blank corner. The row
// after that has every label too, since it has none above it to leave out.
fn opens_with_names(report: Report, labels: Block) -> Bool {
  opening = filled(report, Block { ..labels, top: max(labels.top - 1, 0), bottom: labels.top + 1 })
  labels.right > labels.left and opening == Block { ..labels, bottom: labels.top + 1 }.cells()
}

fn filled(report: Report, block: Block) -> List<Cell> {
  block.cells().filter(cell => not report.sheet.is_blank(cell))
}

// The first column always holds labels, and so does each next one until figures outnumber words.
// Columns just before that may have all their figures missing.
fn find_body(report: Report) -> Block? {
  columns = filled(report, report.sheet.whole()).group_by(cell => cell.column)
  lefts = columns.keys().sorted()
  if lefts.is_empty() { return none }
  var first = 1 + try lefts[1..].find_where(column => {
    start = columns[column].find_where(cell => is_figure(report, cell)) else return false
    below = columns[column][start..]
    below.count(cell => is_figure(report, cell)) >= below.count(cell => is_wordy(report, cell))
  })

  body = try body_from(report, lefts[first])
  while first > 1 and is_missing_column(report, columns[lefts[first - 1]], body) { first -= 1 }

  body_from(report, lefts[first])
}

// The body begins at its first figure, or at the rows of placeholders just above that.
fn body_from(report: Report, left: Index) -> Block? {
  whole = report.sheet.whole()
  beside = filled(report, Block { ..whole, left })
  figure = try beside.first_where(cell => is_figure(report, cell))
  heading = beside.last_where(cell => cell.row < figure.row and not is_missing(report, cell))
  first = try beside.first_where(cell => cell.row > (heading?.row else 0))
  last = try beside.last_where(cell => not is_wordy(report, cell))
  Block { top: first.row, left, bottom: last.row, right: whole.right }
}

// Whether a column has only placeholders, if anything, under the row that heads the body's columns.
fn is_missing_column(report: Report, column: [Cell], body: Block) -> Bool {
  texts = column.filter(cell => cell.row <= body.bottom and not is_missing(report, cell))
  last = texts.last() else return column[0].row <= body.bottom
  last.row < body.top and not filled(report, row_of(body, last.row)).is_empty()
}

// Above the figures, "#" is more likely to mean "number".
fn is_missing(report: Report, cell: Cell) -> Bool {
  text = report.sheet.text_at(cell)
  is_placeholder(text) and text != "#"
}

// A number in the first row is taken for a heading, as a year is.
fn is_figure(report: Report, cell: Cell) -> Bool {
  cell.row > 0 and report.has_number_at(cell) and not is_year(report.sheet.text_at(cell))
}

// Whether a cell has more letters than a placeholder such as "n/a" does.
fn is_wordy(report: Report, cell: Cell) -> Bool {
  report.sheet.text_at(cell).char_list().count(unicode.is_letter) > 2
}

// A row with no numbers heads another panel if it has different words in every cell.
fn is_heading_row(report: Report, row: [Cell]) -> Bool {
  texts = Set.of(row.map(cell => "{report.sheet.text_at(cell)}"))
  row.size > 1 and texts.size == row.size and row.all(cell => is_wordy(report, cell))
}
