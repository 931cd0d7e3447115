// Where a table's figures are, or seem to be if none have been marked yet.
import ../rules/cell { Block, Cell, Direction, Index, Lines }
import ../rules/report { Report }

pub data Body { figures: List<Cell>, rows: Set<Index>, columns: Set<Index> }

// Nothing in `headings` is a figure, though a year may look like one.
pub fn Body.new(report: Report, headings: [Block]) -> Body {
  claim every cell: Cell {
    if headings.is_empty() and report.sheet.mark_at(cell) is :value | :total(_) {
      result.columns.has(cell.column)
    }
  }

  sheet = report.sheet
  others = sheet.whole().cells().filter(cell => not headings.any(block => block.has(cell)))
  var figures = others.filter(cell => sheet.mark_at(cell) is :value | :total(_))
  if figures.is_empty() {
    figures = others.filter(cell => {
      sheet.mark_at(cell) == :unmarked
        and report.has_number_at(cell)
        and not is_year(sheet.text_at(cell))
    })
  }

  Body {
    rows: Set.of(figures.map(cell => cell.row)),
    columns: Set.of(figures.map(cell => cell.column)),
    figures,
  }
}

pub fn Body.lines(self, lines: Lines) -> read Set<Index> {
  if lines == :rows { @rows } else { @columns }
}

// Where a heading's row or column meets each line of figures, in order.
pub fn Body.places(self, heading: Cell, toward: Direction) -> List<Cell> {
  @lines(toward.sides()).keys().sorted().map(line => {
    if toward.is_vertical() {
      Cell { ..heading, column: line }
    } else {
      Cell { ..heading, row: line }
    }
  })
}

// Which way the figures lie. Headings usually come first, so below and to the right are tried
// first.
pub fn Body.direction_from(self, block: Block) -> Direction {
  in_columns = @figures.filter(cell => block.left <= cell.column <= block.right)
  in_rows = @figures.filter(cell => block.top <= cell.row <= block.bottom)
  below = in_columns.count(cell => cell.row > block.bottom)
  beside = in_rows.count(cell => cell.column > block.right)

  if below + beside > 0 {
    return if below >= beside { :down } else { :right }
  }

  if in_columns.size > in_rows.size { return :up }
  if not in_rows.is_empty() { return :left }
  if @figures.all(cell => cell.column > block.right) { :right } else { :down }
}

// A year isn't a figure until it's marked as one, and nor is a code in the first column.
pub fn holds_figure(report: Report, cell: Cell) -> Bool {
  claim if report.sheet.mark_at(cell) is :value | :total(_) { result }
  claim if result { report.sheet.has(cell) }

  match report.sheet.mark_at(cell) {
    :value | :total(_) => true
    :unmarked =>
      cell.column > 0 and report.has_number_at(cell) and not is_year(report.sheet.text_at(cell))
    :heading(_, _) | :footnote => false
  }
}

// A year may have something after it, as in "2025p" or "2024/25".
pub fn is_year(text: Str) -> Bool {
  year = text.first_bytes(4).parse_digits(10) else return false
  1900 <= year <= 2100 and text.get(4) is not some('0'..='9' | '.' | ',')
}
