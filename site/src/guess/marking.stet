// Gives selected cells a role, with a guess at the details.
import ../rules/cell { Block, Cell, Direction }
import ../rules/mark { Mark, Role, Sum }
import ../rules/report { Report }
import ../rules/sheet { Sheet }
import ./body { is_number }
import ./reach { mark_headings }
import ./sums { fit_sums }

pub fn mark_as(edit report: Report, blocks: [Block], role: Role) {
  match role {
    :heading => mark_headings(edit report, blocks)
    :value => for block in blocks {
      paint(edit report, without_gaps(report.sheet, block), :value)
    }
    :total => for block in blocks { mark_totals(edit report, block) }
    :footnote => for block in blocks { paint(edit report, block.cells(), :footnote) }
    :unmarked => for block in blocks { paint(edit report, block.cells(), :unmarked) }
  }

  fit_sums(edit report)
}

fn paint(edit report: Report, cells: List<Cell>, mark: Mark) {
  for cell in cells { report.sheet.set_mark(cell, mark) }
}

// The row of a group's title, or a column with nothing in it, is a gap in the layout and holds no
// observations. It's only marked if the whole block is blank.
fn without_gaps(sheet: Sheet, block: Block) -> List<Cell> {
  if block.cells().all(cell => sheet.is_blank(cell)) { return block.cells() }

  filled = sheet.whole().cells().filter(cell => not sheet.is_blank(cell))
  columns = Set.of(filled.map(cell => cell.column))
  var rows = filled.group_by(cell => cell.row)
  rows.retain((_, cells) => cells.size > 1 or block.has(cells[0]))
  block.cells().filter(cell => rows.has(cell.row) and columns.has(cell.column))
}

// A whole row can be selected by its number, so its label is left out. Totals are left as they are.
fn mark_totals(edit report: Report, block: Block) {
  is_tall = block.bottom - block.top > block.right - block.left
  sum = Sum { toward: if is_tall { :left } else { :up }, is_guessed: true }
  var cells = block.cells().filter(cell => match report.sheet.mark_at(cell) {
    :value | :total(_) => true
    :unmarked => is_number(report, cell)
    :heading(_, _) | :footnote => false
  })

  if cells.is_empty() { cells = block.cells() }

  cells.retain(cell => report.sheet.mark_at(cell).role() != :total)
  paint(edit report, cells, :total(sum))
}
