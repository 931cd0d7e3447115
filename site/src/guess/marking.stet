// Gives selected cells a role, with a guess at the details.
import ../rules/cell { Block, Cell, Direction }
import ../rules/lone_cells { LoneCells, labels_of_missing_rows }
import ../rules/mark { Mark, Role, Sum }
import ../rules/report { Report }
import ./body { is_number, is_year }
import ./reach { mark_headings }
import ./sums { fit_sums }

pub fn mark_as(edit report: Report, blocks: [Block], role: Role) {
  match role {
    :heading => mark_headings(edit report, blocks)
    :value => for block in blocks { paint(edit report, without_gaps(report, block), :value) }
    :total => for block in blocks { mark_totals(edit report, block) }
    :footnote => for block in blocks { paint(edit report, block.cells(), :footnote) }
    :unmarked => for block in blocks { paint(edit report, block.cells(), :unmarked) }
  }

  fit_sums(edit report)
}

fn paint(edit report: Report, cells: List<Cell>, mark: Mark) {
  for cell in cells { report.sheet.set_mark(cell, mark) }
}

// The row of a plain title, or a row or column with nothing in it, is a gap in the layout and holds
// no observations. It's only marked if the whole block is blank.
fn without_gaps(report: Report, block: Block) -> List<Cell> {
  sheet = report.sheet
  if block.cells().all(cell => sheet.is_blank(cell)) { return block.cells() }

  filled = sheet.filled_cells()
  columns = Set.of(filled.map(cell => cell.column))
  titles = Set.of(LoneCells(sheet).plain_titles.filter(cell => is_label(report, cell)))
  rows = Set.of(filled.filter(cell => block.has(cell) or not titles.has(cell)).map(it => it.row))
  block.cells().filter(cell => rows.has(cell.row) and columns.has(cell.column))
}

// A figure may be alone in its row too. A year isn't one, and nor is a code in the first column.
fn is_label(report: Report, cell: Cell) -> Bool {
  match report.sheet.mark_at(cell) {
    :value | :total(_) => false
    :unmarked =>
      cell.column == 0 or not is_number(report, cell) or is_year(report.sheet.text_at(cell))
    :heading(_, _) | :footnote => true
  }
}

// A whole row can be selected by its number, so its label is left out. Totals are left as they are.
fn mark_totals(edit report: Report, block: Block) {
  is_tall = block.bottom - block.top > block.right - block.left
  sum = Sum { toward: if is_tall { :left } else { :up }, is_guessed: true }
  var cells = block.cells().filter(cell => match report.sheet.mark_at(cell) {
    :value | :total(_) => true
    :unmarked => is_number(report, cell)
    :heading(_, _) | :footnote => false
  })

  if cells.is_empty() { cells = block.cells() }

  // A row of missing figures has a missing total, which a total of these mustn't pass over.
  columns = Set.of(cells.map(cell => cell.column))
  for label in labels_of_missing_rows(report.sheet) {
    beside = columns.keys().map(column => Cell { ..label, column })
    cells.extend(beside.filter(cell => block.has(cell) and cell != label))
  }

  cells.retain(cell => report.sheet.mark_at(cell).role() != :total)
  paint(edit report, cells, :total(sum))
}
