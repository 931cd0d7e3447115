// Where each cell of the sheet is drawn, in pixels. Nothing has to be measured, so this is also
// right for rows that are scrolled out of the page.
import ../rules/cell { Block, Cell, Index }
import ../rules/sheet { Sheet }

pub const row_height = 28
pub const gutter_width = 44
pub const indent_width = 7

const char_width = 8
const spacer_width = 36
const least_width = 116
const most_width = 320

// Room for a cell's padding, and for its arrow or its tick.
const trimmings = 40

// `edges` has each column's left edge, and then the last one's right edge.
pub type Geometry { edges: List<Int>, rows: Index }

pub fn Geometry.new(sheet: Sheet) -> Geometry {
  var widths = List.filled(sheet.width(), spacer_width)
  for cell in sheet.whole().cells() {
    if sheet.is_blank(cell) and sheet.mark_at(cell) != :value { continue }
    needed = width_needed(sheet, cell) - blanks_after(sheet, cell) * least_width
    widths[cell.column] = max(widths[cell.column], needed.clamp(least_width, most_width))
  }

  var edges: List<Int> = [gutter_width]
  for i, width in widths { edges.push(edges[i] + width) }

  Geometry { edges, rows: sheet.height() }
}

fn width_needed(sheet: Sheet, cell: Cell) -> Int {
  sheet.text_at(cell).char_count() * char_width + sheet.indent_at(cell) * indent_width + trimmings
}

// As in a spreadsheet, a long text runs on over the blank cells beside it.
pub fn blanks_after(sheet: Sheet, cell: Cell) -> Int {
  if sheet.is_blank(cell) or sheet.mark_at(cell).is_figure() { return 0 }
  next = sheet.seek(cell, :right, it => not sheet.is_blank(it) or sheet.mark_at(it).is_figure())
  (next?.column else sheet.width()) - cell.column - 1
}

pub fn Geometry.width(self) -> Int { @edges[@edges.size - 1] }
pub fn Geometry.height(self) -> Int { (@rows + 1) * row_height }

// The width of `count` columns, from `first` on.
pub fn Geometry.span(self, first: Int, count: Int = 1) -> Int {
  @edges[first + count] - @edges[first]
}

pub data Frame { left: Int, top: Int, right: Int, bottom: Int }

pub fn Geometry.frame(self, block: Block) -> Frame {
  Frame {
    left: @edges[block.left],
    top: (block.top + 1) * row_height,
    right: @edges[block.right + 1],
    bottom: (block.bottom + 2) * row_height,
  }
}

// The cell at a point, or the nearest one if the point is outside the sheet.
pub fn Geometry.cell_at(self, x: F64, y: F64) -> Cell {
  Cell {
    row: (y / F64(row_height) - 1.0).floor().to_int_clamped(0, @rows - 1),
    column: @edges[1..@edges.size - 1].count(edge => F64(edge) <= x),
  }
}
