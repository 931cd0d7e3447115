expect [0, 25, 26, 27, 701, 702].map(n => column_name(n)) == ["A", "Z", "AA", "AB", "ZZ", "AAA"]
expect Cell.parse(" $b$4 ") == Cell { row: 3, column: 1 }

test "what isn't an address is refused" {
  expect Cell.parse(each("", "B", "4", "B0", "B-1", "4B", "B4x", "É4", "ABCD1", "A12345678"))
    is none
}

test "an address reads back" (row: u16, column: u8) {
  cell = Cell { row, column }
  expect Cell.parse(cell.address()) == cell
}

test "a block is the same from any corner, and lists its cells in reading order" {
  block = Block.between(Cell { row: 2, column: 0 }, Cell { row: 1, column: 1 })
  expect block.cells().map(cell => cell.address()) == ["A2", "B2", "A3", "B3"]
}
