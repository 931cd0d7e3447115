import ./cell { Cell, Direction, Lines, parse_ranges }
import ./mark { Choice, Mark, Reach, Spread, Sum }
import ./report { Report }
import ./sheet { Sheet }

// Builds a sheet from lines whose cells are separated by bars.
pub fn sheet_of(text: Str) -> Sheet {
  Sheet(text.lines().map(line => line.split('|').list().map(cell => "{cell}")))
}

// The same lines as a spreadsheet would copy them.
pub fn with_tabs(text: Str) -> Text { text.replace("|", "\t") }

pub fn at(address: Str) -> Cell { Cell.parse(address) else panic("that isn't an address") }

// The cells of ranges such as "A1:B2 D4".
pub fn cells_in(ranges: Str) -> List<Cell> {
  (parse_ranges(ranges) else panic("those aren't ranges")).flat_map(block => block.cells())
}

pub fn paint(edit sheet: Sheet, ranges: Str, mark: Mark) {
  for cell in cells_in(ranges) { sheet.set_mark(cell, mark) }
}

pub fn addresses(cells: [Cell]) -> Text { cells.map(cell => cell.address()).join(" ") }

pub fn report_of(text: Str) -> Report { Report { sheet: sheet_of(text) } }

// Marks headings at the level that has this name, which is added if it's new.
pub fn head(edit report: Report, name: Str, ranges: Str, toward: Direction, spread: Spread) {
  known = report.level_settings.keys().first_where(id => report.settings_of(id).name == name)
  id = known else report.add_level(name: name)
  paint(edit report.sheet, ranges, :heading(id, Reach { toward, spread }))
}

// Marks totals that add the rows or the columns of some cells, and subtract those of others.
pub fn choose(edit report: Report, ranges: Str, lines: Lines, added: Str, less: Str = "") {
  choice = Choice {
    lines,
    added: cells_in(added).map(cell => cell.line(lines)),
    subtracted: cells_in(less).map(cell => cell.line(lines)),
  }

  paint(edit report.sheet, ranges, :total(Sum { toward: :up, makeup: :chosen(choice) }))
}
