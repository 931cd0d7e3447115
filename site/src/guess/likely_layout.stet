// Where an unmarked table's headings, labels, values and notes seem to be.
import ../rules/cell { Block, Cell, Index }
import ../rules/footnotes { is_note_row }
import ../rules/report { Report }
import ./look { are_bands, bound_at, has_amount, is_wordy, look_at }
import ./wording { wording_at }

pub data Layout { heading_rows: List<Block>, labels: Block, values: Block, notes: Block }

pub fn row_of(block: Block, row: Index) -> Block { Block { ..block, top: row, bottom: row } }

pub fn find_layout(report: Report) -> Layout? {
  (body, heading_rows) = try with_rows_of_words(report, try find_body(report))
  whole = report.sheet.whole()
  first_label = heading_rows.filter(row => row < body.top).last().map(row => row + 1) else 0
  labels = Block { top: first_label, left: 0, bottom: body.bottom, right: body.left - 1 }
  has_names = labels.top < body.top and opens_with_names(report, labels)
  Layout {
    heading_rows: heading_rows.map(row => row_of(body, row)),
    labels,
    values: Block { ..body, top: if has_names { labels.top + 1 } else { labels.top } },
    notes: Block { ..whole, top: body.bottom + 1 },
  }
}

// A labeled row of words straight under a row of figures is one too, unless it repeats earlier
// headings. Returns the body with any such rows at its end, and the rows that are headings.
fn with_rows_of_words(report: Report, body: Block) -> (Block, List<Index>)? {
  var heading_rows = List<Index>(), earlier = Map<Text, Int>(), last_figures: Index? = none
  var bottom = body.bottom
  beside = filled(report, Block { ..report.sheet.whole(), left: body.left })
  for row, cells in beside.group_by(cell => cell.row) {
    is_words = cells.all(cell => is_wordy(report, cell))
    has_label = is_labeled(report, row, body.left)
    follows_figures = is_words and has_label and last_figures == row - 1
    is_heading = row < body.top
      or if follows_figures { repeats(report, cells, earlier) } else { heads_panel(report, cells) }
    if row > bottom {
      if not follows_figures or is_heading or is_note_row(report.sheet, row) { break }
      bottom = row
    }

    if is_heading {
      heading_rows.push(row)
      for cell in cells { earlier.get_or_insert(wording_at(report, cell), 0) += 1 }
    } else if has_label or not is_words {
      last_figures = row
    }
  }

  if last_figures is none { none } else { (Block { ..body, bottom }, heading_rows) }
}

// `earlier` counts the headings that have each wording.
fn repeats(report: Report, row: [Cell], earlier: Map<Text, Int>) -> Bool {
  row
    .group_by(cell => wording_at(report, cell))
    .all((wording, cells) => cells.size <= (earlier.get(wording) else 0))
}

// Several columns of labels may have their names in a row of its own, under a blank corner. The row
// after that has every label too, since it has none above it to leave out.
fn opens_with_names(report: Report, labels: Block) -> Bool {
  opening = filled(report, Block { ..labels, top: max(labels.top - 1, 0), bottom: labels.top + 1 })
  labels.right > labels.left and opening == Block { ..labels, bottom: labels.top + 1 }.cells()
}

fn filled(report: Report, block: Block) -> List<Cell> {
  block.cells().filter(cell => not report.sheet.is_blank(cell))
}

// The first column always holds labels, and so does each next one until figures outnumber words.
// Columns just before that may have all their figures missing.
fn find_body(report: Report) -> Block? {
  columns = filled(report, report.sheet.whole()).group_by(cell => cell.column)
  lefts = columns.keys().sorted()
  beside = filled(report, Block { ..report.sheet.whole(), top: 1, left: try lefts.get(1) })
  top = try (beside.first_where(it => has_amount(report, it)) else beside.last())?.row

  // A row that's all words doesn't tell labels from figures.
  rows = Set.of(beside.filter(cell => not is_wordy(report, cell)).map(cell => cell.row))
  var first = 1 + try lefts[1..].find_where(column => {
    is_column_of_figures(report, columns[column].filter(cell => rows.has(cell.row)), top)
  })

  body = try body_from(report, lefts[first])
  while first > 1 and is_missing_column(report, columns[lefts[first - 1]], body) { first -= 1 }

  body_from(report, lefts[first])
}

// A column holds figures by its amounts, or else by its hints. `top` is the row where the table's
// amounts begin, so any words from there down aren't the column's heading.
fn is_column_of_figures(report: Report, column: [Cell], top: Index) -> Bool {
  if outnumber_words(report, column, it => has_amount(report, it)) { return true }

  first_hint = column.first_where(it => look_at(report, it).is_hint) else return false
  below = column.filter(it => it.row >= min(top, first_hint.row))
  are_labels = are_bands(report, below) or below.any(it => is_needed_label(report, it))
  not are_labels and are_mostly_hints(report, below)
}

// A dash may stand for a label, so the words above one count against it. Those above any other hint
// don't.
fn are_mostly_hints(report: Report, cells: [Cell]) -> Bool {
  outnumber_words(report, cells, it => look_at(report, it).is_sure_hint())
    or 2 * cells.count(it => look_at(report, it).is_hint_or_missing()) >= cells.size
}

// Whether a cell has words, and nothing before it tells its row from the one above.
fn is_needed_label(report: Report, cell: Cell) -> Bool {
  sheet = report.sheet
  is_wordy(report, cell)
    and sheet.seek(cell, :left, it => {
      not sheet.is_blank(it) and sheet.text_at(it) != sheet.text_at(Cell { ..it, row: it.row - 1 })
    }) is none
}

// Whether amounts and hints are at least as many as words, from the first cell that `is_start`.
fn outnumber_words(report: Report, cells: [Cell], is_start: fn(Cell) -> Bool) -> Bool {
  start = cells.find_where(is_start) else return false
  figures = cells[start..].count(it => look_at(report, it).is_amount_or_hint())
  figures >= cells[start..].count(it => is_wordy(report, it))
}

// The body begins at its first row of figures, or at the rows of placeholders just above that.
fn body_from(report: Report, left: Index) -> Block? {
  whole = report.sheet.whole()
  beside = filled(report, Block { ..whole, left })
  top = try first_row_of_figures(report, beside, left)
  heading = beside.last_where(cell => cell.row < top and not look_at(report, cell).is_missing)
  first = try beside.first_where(cell => cell.row > (heading?.row else 0))
  last = try beside.last_where(cell => not is_wordy(report, cell) and not is_key(report, cell))
  Block { top: first.row, left, bottom: last.row, right: whole.right }
}

// A hint does as well as an amount, unless its row may still be one of the headings. The first row
// always is, since numbers such as 10 and 20 may head columns as years do.
fn first_row_of_figures(report: Report, beside: [Cell], left: Index) -> Index? {
  var above = Map<Index, Text>()
  for row, cells in beside.group_by(cell => cell.row) {
    if row > 0 and cells.any(it => has_amount(report, it)) { return row }
    if row > 0 and cells.any(it => look_at(report, it).is_hint) and not are_bands(report, cells) {
      headings: List<Text> = cells.map(cell => above.get(cell.column) else "")
      if could_head_nothing(report, cells) { return row }
      if is_labeled(report, row, left) and tell_apart(headings) { return row }
    }

    for cell in cells {
      above.get_or_insert(cell.column, "").add(report.sheet.text_at(cell))
    }
  }

  none
}

// Whether a row has no words, and no two bounds that differ.
fn could_head_nothing(report: Report, row: [Cell]) -> Bool {
  row.all(it => look_at(report, it).is_hint_or_missing())
    and Set.of(row.filter_map(it => bound_at(report, it))).size <= 1
}

fn tell_apart(headings: [Text]) -> Bool {
  not headings.has("") and every i in 1..headings.size { headings[i] != headings[i - 1] }
}

fn is_labeled(report: Report, row: Index, left: Index) -> Bool {
  report.sheet.seek(Cell { row, column: left }, :left, it => not report.sheet.is_blank(it))
    is not none
}

// Whether a "nil" is what a note says of a symbol, as in the row "— | Nil".
fn is_key(report: Report, cell: Cell) -> Bool {
  look_at(report, cell) == :nil and is_note_row(report.sheet, cell.row)
}

// Whether a column has only placeholders, if anything, under the row that heads the body's columns.
fn is_missing_column(report: Report, column: [Cell], body: Block) -> Bool {
  texts = column.filter(cell => cell.row <= body.bottom and not look_at(report, cell).is_missing)
  last = texts.last() else return column[0].row <= body.bottom
  last.row < body.top and not filled(report, row_of(body, last.row)).is_empty()
}

// Any other row with no numbers heads another panel if it has different words in every cell.
fn heads_panel(report: Report, row: [Cell]) -> Bool {
  texts = Set.of(row.map(cell => "{report.sheet.text_at(cell)}"))
  row.size > 1 and texts.size == row.size and row.all(cell => is_wordy(report, cell))
}
