// A row that holds only a label may be a group's title, or a row whose figures are missing.
import ./cell { Cell }
import ./records { Tidy }
import ./sheet { Sheet }

// The cells that have their row's only text. One is plainly a title if the next row with any text
// starts further right, and otherwise it's doubtful.
pub data LoneCells { plain_titles: List<Cell> = [], doubtful: List<Cell> = [] }

pub fn LoneCells.new(sheet: Sheet) -> LoneCells {
  filled = sheet.whole().cells().filter(cell => not sheet.is_blank(cell))
  rows = filled.group_by(cell => cell.row).values()
  var found = LoneCells {}
  for i, row in rows {
    [cell] = row else continue
    if rows.get(i + 1) is some(next) and start_of(sheet, next[0]) > start_of(sheet, cell) {
      found.plain_titles.push(cell)
    } else {
      found.doubtful.push(cell)
    }
  }

  found
}

fn start_of(sheet: Sheet, cell: Cell) -> (Int, Int) { (cell.column, sheet.indent_at(cell)) }

// The labels of doubtful rows whose blanks are marked as values.
pub fn labels_of_missing_rows(sheet: Sheet) -> List<Cell> {
  blanks = sheet.cells_marked(:value).filter(cell => sheet.is_blank(cell))
  rows = Set.of(blanks.map(cell => cell.row))
  LoneCells(sheet).doubtful.filter(cell => rows.has(cell.row) and sheet.mark_at(cell) != :value)
}

// The labels of doubtful rows that govern values in other rows.
pub fn doubtful_titles(sheet: Sheet, tidy: Tidy) -> List<Cell> {
  first_column = tidy.records.map(record => record.cell.column).min() else return []
  var titles = Set<Cell>()
  for record in tidy.records {
    for ruling in record.rulings {
      if ruling.heading() is some(heading) and heading.row != record.cell.row {
        titles.add(heading)
      }
    }
  }

  // A heading that stands over the figures may be alone in its row too, but it's no row's label.
  LoneCells(sheet).doubtful.filter(cell => {
    reach = sheet.mark_at(cell).reach() else return false
    titles.has(cell) and not (reach.toward.is_vertical() and cell.column >= first_column)
  })
}
