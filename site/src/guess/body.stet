// Where a table's figures are, or seem to be if none have been marked yet.
import ../rules/cell { Block, Cell, Direction, Index, Lines }
import ../rules/report { Report }
import ./look { has_amount }

pub data Body { figures: List<Cell>, rows: Set<Index>, columns: Set<Index> }

// Until some figures are marked, every unmarked amount outside `headings` is one. Unlike
// `holds_figure`, that takes in the first column, since a table may have no labels there.
pub fn Body.new(report: Report, headings: [Block]) -> Body {
  claim every cell: Cell {
    if headings.is_empty() and report.sheet.mark_at(cell).is_figure() {
      result.columns.has(cell.column)
    }
  }

  sheet = report.sheet
  others = sheet.whole().cells().filter(cell => not headings.any(block => block.has(cell)))
  var figures = others.filter(cell => sheet.mark_at(cell).is_figure())
  if figures.is_empty() {
    figures = others.filter(cell => sheet.mark_at(cell) == :unmarked and has_amount(report, cell))
  }

  Body {
    rows: Set.of(figures.map(cell => cell.row)),
    columns: Set.of(figures.map(cell => cell.column)),
    figures,
  }
}

pub fn Body.lines(self, lines: Lines) -> read Set<Index> {
  if lines == :rows { @rows } else { @columns }
}

// Where a heading's row or column meets each line of figures, in order.
pub fn Body.places(self, heading: Cell, toward: Direction) -> List<Cell> {
  @lines(toward.sides()).keys().sorted().map(line => {
    if toward.is_vertical() {
      Cell { ..heading, column: line }
    } else {
      Cell { ..heading, row: line }
    }
  })
}

// Which way the figures lie. Headings usually come first, so below and to the right are tried
// first.
pub fn Body.direction_from(self, block: Block) -> Direction {
  in_columns = @figures.filter(cell => block.left <= cell.column <= block.right)
  in_rows = @figures.filter(cell => block.top <= cell.row <= block.bottom)
  below = in_columns.count(cell => cell.row > block.bottom)
  beside = in_rows.count(cell => cell.column > block.right)

  if below + beside > 0 {
    return if below >= beside { :down } else { :right }
  }

  if in_columns.size > in_rows.size { return :up }
  if not in_rows.is_empty() { return :left }
  if @figures.all(cell => cell.column > block.right) { :right } else { :down }
}

// Whether a cell is marked as a figure, or is likely to be. An amount in the first column may be a
// row's code, so like a year, it only counts once it's marked.
pub fn holds_figure(report: Report, cell: Cell) -> Bool {
  claim if report.sheet.mark_at(cell).is_figure() { result }
  claim if result { report.sheet.has(cell) }

  match report.sheet.mark_at(cell) {
    :value | :total(_) => true
    :unmarked => cell.column > 0 and has_amount(report, cell)
    :heading(_, _) | :footnote => false
  }
}
