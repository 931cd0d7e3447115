// A table as it was pasted, and the mark on each of its cells.
import json { Json }
import ./cell { Block, Cell, Direction, Index, Lines, first_cell, is_in_reading_order }
import ./mark { Mark, Role }
import ./visible { visible_text }

// Every change works the records out afresh, which gets slow beyond this.
pub const max_cells = 20_000

pub type Refusal = empty | too_large

data Entry { text: Text, mark: Mark = :unmarked }

pub type Sheet { rows: List<List<Entry>> }
  where 1 <= rows.size <= max_cells and 1 <= rows[0].size <= max_cells
  claim every row in @rows { row.size == @rows[0].size }

pub Sheet is Json

// Short rows are filled out with blanks. Blank rows and columns are dropped from the end, but not
// from the start, since that would change the other cells' addresses.
pub fn Sheet.new(texts: [List<Text>]) -> Sheet {
  // No text is lost, moved or made up.
  claim if succeeds {
    every cell: Cell {
      result.text_at(cell) == visible_text(texts.get(cell.row)?.get(cell.column) else "")
    }
  }

  last_filled = texts.map(row => row.find_last_where(text => not visible_text(text).is_empty()))
  height = (last_filled.find_last_where(last => last is not none) else fail Refusal.empty) + 1
  width = (last_filled.filter_map(last => last).max() else 0) + 1
  if width > max_cells / height { fail Refusal.too_large }

  Sheet {
    rows: texts[..height].map(row => List.filled_by(width, i => Entry {
      text: row.get(i) else "",
    })),
  }
}

pub fn Sheet.height(self) -> Index { @rows.size }
pub fn Sheet.width(self) -> Index { @rows[0].size }
pub fn Sheet.last_cell(self) -> Cell { Cell { row: @height() - 1, column: @width() - 1 } }
pub fn Sheet.whole(self) -> Block { Block.between(first_cell, @last_cell()) }
pub fn Sheet.has(self, cell: Cell) -> Bool { cell.row < @height() and cell.column < @width() }

pub fn Sheet.row(self, row: Index) -> List<Cell> {
  claim every cell: Cell {
    result.has(cell) == (cell.row == row and cell.column < @width())
  }

  Block { ..@whole(), top: row, bottom: row }.cells()
}

pub fn Sheet.column(self, column: Index) -> List<Cell> {
  claim every cell: Cell {
    result.has(cell) == (cell.column == column and cell.row < @height())
  }

  Block { ..@whole(), left: column, right: column }.cells()
}

pub fn Sheet.line(self, lines: Lines, line: Index) -> List<Cell> {
  if lines == :rows { @row(line) } else { @column(line) }
}

pub fn Sheet.count_of(self, lines: Lines) -> Index {
  if lines == :rows { @height() } else { @width() }
}

// What a cell says, without the space around it. One that shows nothing says nothing.
pub fn Sheet.text_at(self, cell: Cell) -> Str {
  if @has(cell) { visible_text(@rows[cell.row][cell.column].text) } else { "" }
}

pub fn Sheet.is_blank(self, cell: Cell) -> Bool { @text_at(cell).is_empty() }

// How many spaces come before a cell's text.
pub fn Sheet.indent_at(self, cell: Cell) -> Int {
  if @is_blank(cell) { return 0 }
  @rows[cell.row][cell.column].text.cut_text(@text_at(cell)).0.char_count()
}

// How far to the right a cell's text starts: by its column, and then by its indent.
pub fn Sheet.start_of(self, cell: Cell) -> (Int, Int) { (cell.column, @indent_at(cell)) }

pub fn Sheet.mark_at(self, cell: Cell) -> Mark {
  if @has(cell) { @rows[cell.row][cell.column].mark } else { :unmarked }
}

// Whether two sheets differ only in their marks.
pub spec fn has_same_text(a: Sheet, b: Sheet) -> Bool {
  every cell: Cell {
    a.has(cell) == b.has(cell)
      and a.text_at(cell) == b.text_at(cell)
      and a.indent_at(cell) == b.indent_at(cell)
  }
}

pub fn Sheet.set_mark(edit self, cell: Cell, mark: Mark) {
  claim if @has(cell) { @mark_at(cell) == mark }
  claim every other: Cell {
    other == cell or @mark_at(other) == (old self).mark_at(other)
  }

  claim has_same_text(self, old self)

  if @has(cell) { @rows[cell.row][cell.column].mark = mark }
}

// Lists the cells that have a role, each once, in reading order.
pub fn Sheet.cells_marked(self, role: Role) -> List<Cell> {
  claim every cell: Cell {
    result.count(it => it == cell)
      == if @has(cell) and @mark_at(cell).role() == role { 1 } else { 0 }
  }

  claim is_in_reading_order(result)

  @whole().cells().filter(cell => @mark_at(cell).role() == role)
}

// Lists the values and the totals, in reading order.
pub fn Sheet.figures(self) -> List<Cell> {
  claim every cell: Cell { result.has(cell) == @mark_at(cell).is_figure() }

  @whole().cells().filter(cell => @mark_at(cell).is_figure())
}

// Lists the cells that have any text, in reading order.
pub fn Sheet.filled_cells(self) -> List<Cell> {
  claim every cell: Cell { result.has(cell) == not @is_blank(cell) }
  claim is_in_reading_order(result)

  @whole().cells().filter(cell => not @is_blank(cell))
}

// Returns the cell beside this one, or none at the table's edge.
pub fn Sheet.next(self, cell: Cell, toward: Direction) -> Cell? {
  claim if result is some(next) { @has(next) and cell.steps_to(next, toward) == 1 }
  claim if result is none and @has(cell) {
    every other: Cell {
      if @has(other) { cell.steps_to(other, toward) <= 0 }
    }
  }

  beside = match toward {
    :down => Cell { ..cell, row: try Index.of(cell.row + 1) }
    :up => Cell { ..cell, row: try Index.of(cell.row - 1) }
    :right => Cell { ..cell, column: try Index.of(cell.column + 1) }
    :left => Cell { ..cell, column: try Index.of(cell.column - 1) }
  }

  if @has(beside) { beside } else { none }
}

// Walks from a cell in a straight line, and returns the first other cell that passes the test.
pub fn Sheet.seek(self, from: Cell, toward: Direction, is_wanted: fn(Cell) -> Bool) -> Cell? {
  claim if result is some(found) {
    @has(found) and from.steps_to(found, toward) > 0 and is_wanted(found)
  }

  claim every other: Cell {
    steps = from.steps_to(other, toward)
    if @has(from) and @has(other) and steps > 0 and is_wanted(other) {
      result is some(found) and from.steps_to(found, toward) <= steps
    }
  }

  var cell = try @next(from, toward)
  while not is_wanted(cell) {
    invariant @has(cell) and from.steps_to(cell, toward) > 0
    invariant every other: Cell {
      if 0 < from.steps_to(other, toward) < from.steps_to(cell, toward) { not is_wanted(other) }
    }

    cell = try @next(cell, toward)
  }

  cell
}
