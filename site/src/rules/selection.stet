// The cells that a person has picked out.
import extra/data_table/cells { Move }
import ./cell { Block, Cell }

const page_rows = 10

// The newest block runs from `anchor` to `head`, which is the corner that moves.
pub data Selection { earlier: List<Block> = [], anchor: Cell, head: Cell }

pub fn Selection.new(cell: Cell) -> Selection { Selection { anchor: cell, head: cell } }

pub fn Selection.of_blocks(blocks: [Block]) -> Selection? {
  last = try blocks.last()
  Selection { earlier: blocks[..blocks.size - 1], anchor: last.start(), head: last.end() }
}

pub fn Selection.blocks(self) -> List<Block> {
  claim every block: Block {
    result.has(block) == (@earlier.has(block) or block == Block.between(@anchor, @head))
  }

  @earlier + [Block.between(@anchor, @head)]
}

// Each cell once, in reading order.
pub fn Selection.all_cells(self) -> List<Cell> {
  Set.of(@blocks().flat_map(block => block.cells())).keys().sorted()
}

pub fn Selection.after(self, move: Move, last: Cell, is_extending: Bool) -> Selection {
  from = if is_extending { @head } else { @anchor }
  moved = as_table_cell(from).after(move, as_table_cell(last), page_rows)
  head = Cell { row: moved.line, column: moved.column }
  if is_extending { Selection { ..self, head } } else { Selection(head) }
}

fn as_table_cell(cell: Cell) -> cells.Cell { cells.Cell { line: cell.row, column: cell.column } }
