// Gives selected cells a role, with a guess at the details.
import ../rules/cell { Block, Cell, Direction, Index }
import ../rules/lone_cells { LoneCells, is_plain_title }
import ../rules/mark { Mark, Role, Sum }
import ../rules/report { Report }
import ../rules/sheet { Sheet, has_same_text }
import ./body { holds_figure }
import ./reach { mark_headings }
import ./revise { revise_guesses }

spec fn is_in_blank_line(sheet: Sheet, cell: Cell) -> Bool {
  is_row_blank = every other: Cell {
    if other.row == cell.row { sheet.is_blank(other) }
  }

  is_column_blank = every other: Cell {
    if other.column == cell.column { sheet.is_blank(other) }
  }

  is_row_blank or is_column_blank
}

spec fn may_be_skipped(sheet: Sheet, cell: Cell) -> Bool {
  is_beside_title = any title: Cell { title.row == cell.row and is_plain_title(sheet, title) }
  sheet.is_blank(cell) and (is_beside_title or is_in_blank_line(sheet, cell))
}

// Whether an unmarked cell stands where a figure should, with others in its row and its column.
spec fn is_hole(report: Report, cell: Cell) -> Bool {
  report.sheet.mark_at(cell) == :unmarked
    and any other: Cell { other.row == cell.row and holds_figure(report, other) }
    and any other: Cell { other.column == cell.column and holds_figure(report, other) }
}

pub fn mark_as(edit report: Report, blocks: [Block], role: Role) {
  // Values skips only a blank in a plain title's row, a wholly blank row or a wholly blank column.
  claim every cell: Cell {
    if role == :value and any block in blocks { block.has(cell) } {
      report.sheet.mark_at(cell) == :value or may_be_skipped((old report).sheet, cell)
    }
  }

  // Totals leaves no selected value behind, to be exported as a record.
  claim every cell: Cell {
    was_figure = (old report).sheet.mark_at(cell).is_figure()
    if role == :total and was_figure and any block in blocks { block.has(cell) } {
      report.sheet.mark_at(cell) is :total(_)
    }
  }

  // Nor does it leave a hole among the figures, which another total would pass over like a zero.
  claim every cell: Cell {
    if role == :total and is_hole(old report, cell) and any block in blocks { block.has(cell) } {
      report.sheet.mark_at(cell) is :total(_)
    }
  }

  // Neither changes the role of a cell that isn't selected.
  claim every cell: Cell {
    if role is :value | :total and not any block in blocks { block.has(cell) } {
      report.sheet.mark_at(cell).role() == (old report).sheet.mark_at(cell).role()
    }
  }

  match role {
    :heading => mark_headings(edit report, blocks)
    :value => for done, block in blocks {
      invariant has_same_text(report.sheet, (old report).sheet)
      invariant every cell: Cell {
        if any it in blocks[..done] { it.has(cell) } {
          report.sheet.mark_at(cell) == :value or may_be_skipped((old report).sheet, cell)
        } else {
          report.sheet.mark_at(cell) == (old report).sheet.mark_at(cell)
        }
      }

      paint(edit report, without_gaps(report, block), :value)
    }
    :total => {
      holes = holes_in(report)
      for done, block in blocks {
        invariant every cell: Cell {
          (before, after) = ((old report).sheet.mark_at(cell), report.sheet.mark_at(cell))
          if any it in blocks[..done] { it.has(cell) } {
            after is :total(_) or (not before.is_figure() and not holes.has(cell))
          } else {
            after == before
          }
        }

        mark_totals(edit report, block, holes)
      }
    }
    :footnote => for block in blocks { paint(edit report, block.cells(), :footnote) }
    :unmarked => for block in blocks { paint(edit report, block.cells(), :unmarked) }
  }

  revise_guesses(edit report, :roles)
}

fn paint(edit report: Report, cells: List<Cell>, mark: Mark) {
  claim has_same_text(report.sheet, (old report).sheet)
  claim every cell: Cell {
    is_painted = cells.has(cell) and report.sheet.has(cell)
    report.sheet.mark_at(cell) == if is_painted { mark } else { (old report).sheet.mark_at(cell) }
  }

  for cell in cells { report.sheet.set_mark(cell, mark) }
}

// The row of a plain title, or a row or column with nothing in it, is a gap in the layout and holds
// no observations. It's only marked if the whole block is blank.
fn without_gaps(report: Report, block: Block) -> List<Cell> {
  claim every cell in result { block.has(cell) }
  claim every cell: Cell {
    if block.has(cell) { result.has(cell) or may_be_skipped(report.sheet, cell) }
  }

  sheet = report.sheet
  if block.cells().all(cell => sheet.is_blank(cell)) { return block.cells() }

  filled = sheet.filled_cells()
  columns = Set.of(filled.map(cell => cell.column))

  // A figure may be alone in its row too.
  titles = Set.of(LoneCells(sheet).plain_titles.filter(cell => not holds_figure(report, cell)))
  rows = Set.of(filled.filter(cell => block.has(cell) or not titles.has(cell)).map(it => it.row))
  prove every cell: Cell {
    if not sheet.is_blank(cell) {
      is_skipped = is_plain_title(sheet, cell) and not block.has(cell)
      columns.has(cell.column) and (rows.has(cell.row) or is_skipped)
    }
  }

  block.cells().filter(cell => rows.has(cell.row) and columns.has(cell.column))
}

// The unmarked cells that have figures in their row and in their column.
fn holes_in(report: Report) -> Set<Cell> {
  claim every cell: Cell { result.has(cell) == is_hole(report, cell) }

  figures = report.sheet.whole().cells().filter(cell => holds_figure(report, cell))
  prove every cell: Cell { figures.has(cell) == holds_figure(report, cell) }
  rows = Set.of(figures.map(cell => cell.row))
  columns = Set.of(figures.map(cell => cell.column))
  prove every row: Index {
    rows.has(row) == any it: Cell { it.row == row and holds_figure(report, it) }
  }

  prove every column: Index {
    columns.has(column) == any it: Cell { it.column == column and holds_figure(report, it) }
  }

  unmarked = report.sheet.cells_marked(:unmarked)
  Set.of(unmarked.filter(cell => rows.has(cell.row) and columns.has(cell.column)))
}

// A whole row can be selected by its number, so its label is left out. Any number is taken, even a
// year or a code, since a person has selected it. Totals are left as they are.
fn mark_totals(edit report: Report, block: Block, holes: Set<Cell>) {
  claim every cell: Cell {
    (before, after) = ((old report).sheet.mark_at(cell), report.sheet.mark_at(cell))
    if before is :total(_) or not block.has(cell) {
      after == before
    } else if before == :value or (holes.has(cell) and report.sheet.has(cell)) {
      after is :total(_)
    }
  }

  is_tall = block.bottom - block.top > block.right - block.left
  sum = Sum { toward: if is_tall { :left } else { :up }, is_guessed: true }
  var cells = block.cells().filter(
    cell => holes.has(cell) or match report.sheet.mark_at(cell) {
      :value | :total(_) => true
      :unmarked => report.has_number_at(cell)
      :heading(_, _) | :footnote => false
    }
  )

  if cells.is_empty() { cells = block.cells() }
  cells.retain(cell => report.sheet.mark_at(cell).role() != :total)
  paint(edit report, cells, :total(sum))
}
