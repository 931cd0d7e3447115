// Places in a table, and their addresses as a spreadsheet writes them.

// Rows and columns count from 0, and no spreadsheet has as many as this.
pub type Index = Int where 0 <= it < 100_000_000

pub data Cell { row: Index, column: Index }

// Cells sort in the order in which they're read.
pub Cell is Ordered

pub spec fn is_in_reading_order(cells: [Cell]) -> Bool {
  every later in 0..cells.size {
    every earlier in 0..later { cells[earlier] < cells[later] }
  }
}

pub const first_cell = Cell { row: 0, column: 0 }

pub type Direction = down | right | up | left

pub fn Direction.is_vertical(self) -> Bool { self is :down | :up }
pub fn Direction.is_along(self, other: Direction) -> Bool { @is_vertical() == other.is_vertical() }

// A table's lines are its rows or its columns.
pub table Lines | noun: Str {
  rows          | "row"
  columns       | "column"
}

// The lines that a walk in this direction passes through.
pub fn Direction.crosses(self) -> Lines {
  if @is_vertical() { :rows } else { :columns }
}

// The lines that such a walk has on each side of it.
pub fn Direction.sides(self) -> Lines {
  if @is_vertical() { :columns } else { :rows }
}

pub table opposite(toward: Direction) -> Direction {
  :down  => :up
  :up    => :down
  :right => :left
  :left  => :right
}

// Up through the rows, or left through the columns.
pub fn Lines.backward(self) -> Direction {
  if self == :rows { :up } else { :left }
}

pub fn Cell.line(self, lines: Lines) -> Index {
  if lines == :rows { @row } else { @column }
}

// How many steps lead straight to another cell. It isn't positive if that's behind or to one side.
pub spec fn Cell.steps_to(self, other: Cell, toward: Direction) -> Int {
  match toward {
    :down if other.column == @column => other.row - @row
    :up if other.column == @column => @row - other.row
    :right if other.row == @row => other.column - @column
    :left if other.row == @row => @column - other.column
    else => 0
  }
}

// A rectangle of cells, with its edges included.
pub data Block { top: Index, left: Index, bottom: Index, right: Index }

pub fn Block.between(a: Cell, b: Cell) -> Block {
  claim result.has(a) and result.has(b)

  Block {
    top: min(a.row, b.row),
    left: min(a.column, b.column),
    bottom: max(a.row, b.row),
    right: max(a.column, b.column),
  }
}

pub fn Cell.block(self) -> Block { Block.between(self, self) }
pub fn Block.start(self) -> Cell { Cell { row: @top, column: @left } }
pub fn Block.end(self) -> Cell { Cell { row: @bottom, column: @right } }

pub fn Block.has(self, cell: Cell) -> Bool {
  @top <= cell.row <= @bottom and @left <= cell.column <= @right
}

pub fn Block.cells(self) -> List<Cell> {
  claim every cell: Cell {
    result.count(it => it == cell) == if @has(cell) { 1 } else { 0 }
  }

  claim is_in_reading_order(result)

  var cells = List<Cell>()
  for row in @top..=@bottom {
    for column in @left..=@right {
      invariant every cell: Cell {
        is_passed = cell.row < row or (cell.row == row and cell.column < column)
        cells.count(it => it == cell) == if @has(cell) and is_passed { 1 } else { 0 }
      }

      cells.push(Cell { row, column })
    }
  }

  cells
}

// A is 1, Z is 26 and AA is 27.
spec fn column_number(name: [u8]) -> Int {
  last = name.last() else return 0
  26 * column_number(name[..name.size - 1]) + Int(last) - Int('A') + 1
}

// Columns are named A to Z, then AA, AB and so on.
pub fn column_name(column: Index) -> Text {
  claim column_number(result) == column + 1 and every byte in result.bytes { byte is 'A'..='Z' }

  letter = Char(u8(Int('A') + column % 26))
  if column < 26 { "{letter}" } else { "{column_name(column / 26 - 1)}{letter}" }
}

pub fn Cell.address(self) -> Text { "{column_name(@column)}{@row + 1}" }

// Reads an address such as "B4", "b4" or "$B$4", which has up to three letters and seven digits.
pub fn Cell.parse(address: Str) -> Cell? {
  text = address.trim().replace("$", "").upper_ascii()
  letters = try text.bytes.find_where(byte => byte is not 'A'..='Z')
  if letters == 0 or letters > 3 or text.size - letters > 7 { return none }

  var column = 0
  for letter in text.bytes[..letters] { column = column * 26 + Int(letter) - Int('A') + 1 }
  row = try text[letters..].parse_digits(10)
  Cell { row: try Index.of(row - 1), column: try Index.of(column - 1) }
}

// Reads ranges such as "A1:B2 D4", which may have commas between them.
pub fn parse_ranges(text: Str) -> List<Block>? {
  spaced = text.replace(",", " ")
  var blocks = List<Block>()
  for range in spaced.words() {
    (from, to) = range.cut(':')
    blocks.push(Block.between(try Cell.parse(from), try Cell.parse(to else from)))
  }

  blocks
}
