// Rows and columns whose figures are inside others, as "of which: fruit" is inside "Food".
import ./cell { Cell, Index, Lines }
import ./sheet { Sheet }

pub data OfWhich { rows: Set<Index> = Set(), columns: Set<Index> = Set() }

pub fn OfWhich.is_empty(self) -> Bool { @rows.size == 0 and @columns.size == 0 }

pub fn OfWhich.has(self, lines: Lines, line: Index) -> Bool {
  if lines == :rows { @rows.has(line) } else { @columns.has(line) }
}

// Whether a cell's row has the mark, or its column.
pub fn OfWhich.covers(self, cell: Cell, lines: Lines) -> Bool { @has(lines, cell.line(lines)) }

pub fn OfWhich.set(edit self, lines: Lines, line: Index, is_marked: Bool) {
  edit marked = if lines == :rows { @rows } else { @columns }
  if is_marked { marked.add(line) } else { _ = marked.swap_remove(line) }
}

// The figures that a figure is inside, with the one above it first.
pub fn OfWhich.wholes_of(self, sheet: Sheet, cell: Cell) -> List<Cell> {
  [@whole_of(sheet, cell, :rows), @whole_of(sheet, cell, :columns)].filter_map(whole => whole)
}

// The figures that are inside each whole.
pub fn OfWhich.insides(self, sheet: Sheet) -> Map<Cell, List<Cell>> {
  var found = Map<Cell, List<Cell>>()
  if @is_empty() { return found }
  for figure in sheet.figures() {
    for whole in @wholes_of(sheet, figure) { found.get_or_insert(whole, []).push(figure) }
  }

  found
}

fn OfWhich.whole_of(self, sheet: Sheet, cell: Cell, lines: Lines) -> Cell? {
  if not @covers(cell, lines) { return none }
  sheet.seek(
    cell,
    lines.backward(),
    it => sheet.mark_at(it) is :value | :total(_) and not @covers(it, lines),
  )
}
