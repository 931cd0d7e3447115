// Rows and columns whose figures are inside others, as "of which: fruit" is inside "Food".
import ./cell { Cell, Index, Lines }
import ./sheet { Sheet }

pub data OfWhich { rows: Set<Index> = Set(), columns: Set<Index> = Set() }

pub fn OfWhich.is_empty(self) -> Bool { @rows.size == 0 and @columns.size == 0 }

pub fn OfWhich.has(self, lines: Lines, line: Index) -> Bool {
  if lines == :rows { @rows.has(line) } else { @columns.has(line) }
}

// Whether a cell's row has the mark, or its column.
pub fn OfWhich.covers(self, cell: Cell, lines: Lines) -> Bool { @has(lines, cell.line(lines)) }

pub fn OfWhich.set(edit self, lines: Lines, line: Index, is_marked: Bool) {
  edit marked = if lines == :rows { @rows } else { @columns }
  if is_marked { marked.add(line) } else { _ = marked.swap_remove(line) }
}

spec fn could_be_whole(
  marks: OfWhich,
  sheet: Sheet,
  cell: Cell,
  lines: Lines,
  other: Cell,
) -> Bool {
  is_in_line = match lines {
    :rows => other.column == cell.column
      and other.row < cell.row
      and marks.rows.has(cell.row)
      and not marks.rows.has(other.row)
    :columns => other.row == cell.row
      and other.column < cell.column
      and marks.columns.has(cell.column)
      and not marks.columns.has(other.column)
  }

  is_in_line and sheet.mark_at(other).is_figure()
}

spec fn is_whole(marks: OfWhich, sheet: Sheet, cell: Cell, lines: Lines, whole: Cell) -> Bool {
  could_be_whole(marks, sheet, cell, lines, whole) and every other: Cell {
    if could_be_whole(marks, sheet, cell, lines, other) { other <= whole }
  }
}

// The figures that a figure is inside, with the one above it first.
pub fn OfWhich.wholes_of(self, sheet: Sheet, cell: Cell) -> List<Cell> {
  claim every whole: Cell {
    if sheet.has(cell) {
      result.has(whole)
        == (is_whole(self, sheet, cell, :rows, whole)
          or is_whole(self, sheet, cell, :columns, whole))
    }
  }

  claim every i in 1..result.size { result[i - 1].row < result[i].row }

  [@whole_of(sheet, cell, :rows), @whole_of(sheet, cell, :columns)].filter_map(whole => whole)
}

// The figures that are inside each whole.
pub fn OfWhich.insides(self, sheet: Sheet) -> Map<Cell, List<Cell>> {
  claim every figure: Cell {
    every whole: Cell {
      (result.get(whole)?.has(figure) == true)
        == (sheet.mark_at(figure).is_figure() and @wholes_of(sheet, figure).has(whole))
    }
  }

  var found = Map<Cell, List<Cell>>()
  if @is_empty() { return found }
  figures = sheet.figures()
  for done, figure in figures {
    wholes = @wholes_of(sheet, figure)
    for wholes_done, whole in wholes {
      invariant every it: Cell {
        every its: Cell {
          (found.get(its)?.has(it) == true)
            == ((figures[..done].has(it) and @wholes_of(sheet, it).has(its))
              or (it == figure and wholes[..wholes_done].has(its)))
        }
      }

      found.get_or_insert(whole, []).push(figure)
    }
  }

  found
}

fn OfWhich.whole_of(self, sheet: Sheet, cell: Cell, lines: Lines) -> Cell? {
  claim every whole: Cell {
    if sheet.has(cell) {
      (result == whole) == is_whole(self, sheet, cell, lines, whole)
    }
  }

  if not @covers(cell, lines) { return none }
  sheet.seek(cell, lines.backward(), it => sheet.mark_at(it).is_figure() and not @covers(it, lines))
}
