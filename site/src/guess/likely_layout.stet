// Where an unmarked table's headings, labels, values and notes seem to be.
import unicode
import ../rules/cell { Block, Cell, Index }
import ../rules/footnotes { is_note_row, is_placeholder }
import ../rules/report { Report }
import ./body { is_year }
import ./stand_ins { are_bands, stand_in_at }
import ./wording { wording_at }

pub data Layout { heading_rows: List<Block>, labels: Block, values: Block, notes: Block }

pub fn row_of(block: Block, row: Index) -> Block { Block { ..block, top: row, bottom: row } }

pub fn find_layout(report: Report) -> Layout? {
  (body, heading_rows) = try with_rows_of_words(report, try find_body(report))
  whole = report.sheet.whole()
  first_label = heading_rows.filter(row => row < body.top).last().map(row => row + 1) else 0
  labels = Block { top: first_label, left: 0, bottom: body.bottom, right: body.left - 1 }
  has_names = labels.top < body.top and opens_with_names(report, labels)
  Layout {
    heading_rows: heading_rows.map(row => row_of(body, row)),
    labels,
    values: Block { ..body, top: if has_names { labels.top + 1 } else { labels.top } },
    notes: Block { ..whole, top: body.bottom + 1 },
  }
}

// A labeled row of words straight under a row of figures is one too, unless it repeats earlier
// headings. Returns the body with any such rows at its end, and the rows that are headings.
fn with_rows_of_words(report: Report, body: Block) -> (Block, List<Index>)? {
  var heading_rows = List<Index>(), earlier = Map<Text, Int>(), last_figures: Index? = none
  var bottom = body.bottom
  beside = filled(report, Block { ..report.sheet.whole(), left: body.left })
  for row, cells in beside.group_by(cell => cell.row) {
    is_words = cells.all(cell => is_wordy(report, cell))
    has_label = is_labeled(report, row, body.left)
    follows_figures = is_words and has_label and last_figures == row - 1
    is_heading = row < body.top
      or if follows_figures { repeats(report, cells, earlier) } else { heads_panel(report, cells) }
    if row > bottom {
      if not follows_figures or is_heading or is_note_row(report.sheet, row) { break }
      bottom = row
    }

    if is_heading {
      heading_rows.push(row)
      for cell in cells { earlier.get_or_insert(wording_at(report, cell), 0) += 1 }
    } else if has_label or not is_words {
      last_figures = row
    }
  }

  if last_figures is none { none } else { (Block { ..body, bottom }, heading_rows) }
}

// `earlier` counts the headings that have each wording.
fn repeats(report: Report, row: [Cell], earlier: Map<Text, Int>) -> Bool {
  row
    .group_by(cell => wording_at(report, cell))
    .all((wording, cells) => cells.size <= (earlier.get(wording) else 0))
}

// Several columns of labels may have their names in a row of its own, under a blank corner. The row
// after that has every label too, since it has none above it to leave out.
fn opens_with_names(report: Report, labels: Block) -> Bool {
  opening = filled(report, Block { ..labels, top: max(labels.top - 1, 0), bottom: labels.top + 1 })
  labels.right > labels.left and opening == Block { ..labels, bottom: labels.top + 1 }.cells()
}

fn filled(report: Report, block: Block) -> List<Cell> {
  block.cells().filter(cell => not report.sheet.is_blank(cell))
}

// The first column always holds labels, and so does each next one until figures outnumber words.
// Columns just before that may have all their figures missing.
fn find_body(report: Report) -> Block? {
  columns = filled(report, report.sheet.whole()).group_by(cell => cell.column)
  lefts = columns.keys().sorted()
  beside = filled(report, Block { ..report.sheet.whole(), top: 1, left: try lefts.get(1) })
  top = try (beside.first_where(it => is_figure(report, it)) else beside.last())?.row

  // A row that's all words doesn't tell labels from figures.
  rows = Set.of(beside.filter(cell => not is_wordy(report, cell)).map(cell => cell.row))
  var first = 1 + try lefts[1..].find_where(column => {
    has_figures(report, columns[column].filter(cell => rows.has(cell.row)), top)
  })

  body = try body_from(report, lefts[first])
  while first > 1 and is_missing_column(report, columns[lefts[first - 1]], body) { first -= 1 }

  body_from(report, lefts[first])
}

// Words are counted from a column's first figure. A dash may stand for a label too, so for dashes
// they're counted from `top`, where the table's numbers begin.
fn has_figures(report: Report, column: [Cell], top: Index) -> Bool {
  number = column.find_where(cell => is_figure(report, cell))
  if number is some(start) and outnumber_words(report, column[start..]) { return true }

  first = column.first_where(cell => stands_in(report, cell)) else return false
  below = column.filter(cell => cell.row >= min(top, first.row))
  if are_bands(report, below) or below.any(cell => is_needed_label(report, cell)) { return false }
  sure = below.find_where(cell => stand_in_at(report, cell) is not none | some(:dash))
  (sure is some(start) and outnumber_words(report, below[start..]))
    or 2 * below.count(cell => stands_in(report, cell) or is_missing(report, cell)) >= below.size
}

// Whether a cell has words, and nothing before it tells its row from the one above.
fn is_needed_label(report: Report, cell: Cell) -> Bool {
  sheet = report.sheet
  is_wordy(report, cell)
    and sheet.seek(cell, :left, it => {
      not sheet.is_blank(it) and sheet.text_at(it) != sheet.text_at(Cell { ..it, row: it.row - 1 })
    }) is none
}

fn outnumber_words(report: Report, cells: [Cell]) -> Bool {
  figures = cells.count(cell => is_figure(report, cell) or stands_in(report, cell))
  figures >= cells.count(cell => is_wordy(report, cell))
}

// The body begins at its first row of figures, or at the rows of placeholders just above that.
fn body_from(report: Report, left: Index) -> Block? {
  whole = report.sheet.whole()
  beside = filled(report, Block { ..whole, left })
  top = try first_row_of_figures(report, beside, left)
  heading = beside.last_where(cell => cell.row < top and not is_missing(report, cell))
  first = try beside.first_where(cell => cell.row > (heading?.row else 0))
  last = try beside.last_where(cell => not is_wordy(report, cell) and not is_key(report, cell))
  Block { top: first.row, left, bottom: last.row, right: whole.right }
}

// A stand-in does as well as a number, unless its row may still be one of the headings.
fn first_row_of_figures(report: Report, beside: [Cell], left: Index) -> Index? {
  var above = Map<Index, Text>()
  for row, cells in beside.group_by(cell => cell.row) {
    if cells.any(cell => is_figure(report, cell)) { return row }
    if row > 0 and cells.any(cell => stands_in(report, cell)) and not are_bands(report, cells) {
      headings: List<Text> = cells.map(cell => above.get(cell.column) else "")
      if could_head_nothing(report, cells) { return row }
      if is_labeled(report, row, left) and tell_apart(headings) { return row }
    }

    for cell in cells {
      above.get_or_insert(cell.column, "").add(report.sheet.text_at(cell))
    }
  }

  none
}

// Whether a row has no words, and no two bounds that differ.
fn could_head_nothing(report: Report, row: [Cell]) -> Bool {
  bounds = row.filter_map(it => stand_in_at(report, it)).filter(it => it is :under(_) | :over(_))
  Set.of(bounds).size <= 1 and row.all(cell => stands_in(report, cell) or is_missing(report, cell))
}

fn tell_apart(headings: [Text]) -> Bool {
  not headings.has("") and every i in 1..headings.size { headings[i] != headings[i - 1] }
}

fn is_labeled(report: Report, row: Index, left: Index) -> Bool {
  report.sheet.seek(Cell { row, column: left }, :left, it => not report.sheet.is_blank(it))
    is not none
}

// Whether a "nil" is what a note says of a symbol, as in the row "— | Nil".
fn is_key(report: Report, cell: Cell) -> Bool {
  stand_in_at(report, cell) == :nil and is_note_row(report.sheet, cell.row)
}

// Whether a column has only placeholders, if anything, under the row that heads the body's columns.
fn is_missing_column(report: Report, column: [Cell], body: Block) -> Bool {
  texts = column.filter(cell => cell.row <= body.bottom and not is_missing(report, cell))
  last = texts.last() else return column[0].row <= body.bottom
  last.row < body.top and not filled(report, row_of(body, last.row)).is_empty()
}

// Above the figures, "#" is more likely to mean "number".
fn is_missing(report: Report, cell: Cell) -> Bool {
  text = report.sheet.text_at(cell)
  is_placeholder(text) and text != "#"
}

// A number in the first row is taken for a heading, as a year is.
fn is_figure(report: Report, cell: Cell) -> Bool {
  cell.row > 0 and report.has_number_at(cell) and not is_year(report.sheet.text_at(cell))
}

fn stands_in(report: Report, cell: Cell) -> Bool { stand_in_at(report, cell) is not none }

// Whether a cell has more letters than a placeholder such as "n/a" does, and isn't a stand-in.
fn is_wordy(report: Report, cell: Cell) -> Bool {
  report.sheet.text_at(cell).char_list().count(unicode.is_letter) > 2
    and not stands_in(report, cell)
}

// Any other row with no numbers heads another panel if it has different words in every cell.
fn heads_panel(report: Report, row: [Cell]) -> Bool {
  texts = Set.of(row.map(cell => "{report.sheet.text_at(cell)}"))
  row.size > 1 and texts.size == row.size and row.all(cell => is_wordy(report, cell))
}
