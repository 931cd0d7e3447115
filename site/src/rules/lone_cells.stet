// A row that holds only a label may be a group's title, or a row whose figures are missing.
import ./cell { Cell }
import ./headings { headings_over, rulings }
import ./records { Tidy }
import ./report { Report }
import ./sheet { Sheet }

// The cells that have their row's only text. One is plainly a title if the next row with any text
// starts further right, and otherwise it's doubtful.
pub data LoneCells { plain_titles: List<Cell> = [], doubtful: List<Cell> = [] }

spec fn is_alone(sheet: Sheet, cell: Cell) -> Bool {
  not sheet.is_blank(cell) and every other: Cell {
    if other.row == cell.row and other != cell { sheet.is_blank(other) }
  }
}

spec fn is_next_text(sheet: Sheet, cell: Cell, next: Cell) -> Bool {
  cell < next and not sheet.is_blank(next) and every other: Cell {
    if cell < other < next { sheet.is_blank(other) }
  }
}

pub spec fn is_plain_title(sheet: Sheet, cell: Cell) -> Bool {
  is_alone(sheet, cell) and any next: Cell {
    is_deeper = next.column == cell.column and sheet.indent_at(next) > sheet.indent_at(cell)
    is_next_text(sheet, cell, next) and (next.column > cell.column or is_deeper)
  }
}

pub fn LoneCells.new(sheet: Sheet) -> LoneCells {
  claim every cell: Cell { result.plain_titles.has(cell) == is_plain_title(sheet, cell) }
  claim every cell: Cell {
    result.doubtful.has(cell) == (is_alone(sheet, cell) and not is_plain_title(sheet, cell))
  }

  filled = sheet.filled_cells()
  var found = LoneCells {}
  for i, cell in filled {
    invariant every it: Cell {
      found.plain_titles.has(it) == (filled[..i].has(it) and is_plain_title(sheet, it))
    }

    invariant every it: Cell {
      found.doubtful.has(it)
        == (filled[..i].has(it) and is_alone(sheet, it) and not is_plain_title(sheet, it))
    }

    (before, after) = (filled.get(i - 1), filled.get(i + 1))
    prove is_alone(sheet, cell) == (before?.row != cell.row and after?.row != cell.row)
    prove every next: Cell { is_next_text(sheet, cell, next) == (after == next) }
    if before?.row == cell.row or after?.row == cell.row { continue }
    if after is some(next) and sheet.start_of(next) > sheet.start_of(cell) {
      found.plain_titles.push(cell)
    } else {
      found.doubtful.push(cell)
    }
  }

  found
}

// The labels of doubtful rows whose blanks are marked as values.
pub fn labels_of_missing_rows(sheet: Sheet) -> List<Cell> {
  blanks = sheet.cells_marked(:value).filter(cell => sheet.is_blank(cell))
  rows = Set.of(blanks.map(cell => cell.row))
  LoneCells(sheet).doubtful.filter(cell => rows.has(cell.row) and sheet.mark_at(cell) != :value)
}

// The labels of doubtful rows that govern values in other rows.
pub fn doubtful_titles(sheet: Sheet, tidy: Tidy) -> List<Cell> {
  first_column = tidy.records.map(record => record.cell.column).min() else return []
  var titles = Set<Cell>()
  for record in tidy.records {
    for heading in record.heading_cells() {
      if heading.row != record.cell.row { titles.add(heading) }
    }
  }

  // A heading that stands over the figures may be alone in its row too, but it's no row's label.
  LoneCells(sheet).doubtful.filter(cell => {
    reach = sheet.mark_at(cell).reach() else return false
    titles.has(cell) and not (reach.toward.is_vertical() and cell.column >= first_column)
  })
}

// The plain titles that are marked as headings, but govern no value and no total of like rows.
pub fn idle_titles(report: Report, tidy: Tidy) -> List<Cell> {
  claim every cell: Cell { result.has(cell) == is_idle_title(report, tidy, cell) }

  sheet = report.sheet
  governing = Set.of(tidy.records.flat_map(it => it.heading_cells()))
  over_totals = headings_of_like_totals(report, tidy)
  LoneCells(sheet).plain_titles.filter(cell => {
    sheet.mark_at(cell).role() == :heading and not governing.has(cell) and not over_totals.has(cell)
  })
}

pub spec fn is_idle_title(report: Report, tidy: Tidy, cell: Cell) -> Bool {
  is_plain_title(report.sheet, cell)
    and report.sheet.mark_at(cell) is :heading(_, _)
    and not heads_like_total(report, tidy, cell)
    and every record in tidy.records {
      every ruling in record.rulings { ruling.heading() != cell }
    }
}

spec fn heads_like_total(report: Report, tidy: Tidy, cell: Cell) -> Bool {
  any total: Cell {
    report.sheet.mark_at(total) is :total(sum)
      and sum.same_heading
      and not sum.is_guessed
      and sum.toward is :up | :down
      and governs(report, tidy, cell, total)
  }
}

spec fn governs(report: Report, tidy: Tidy, heading: Cell, cell: Cell) -> Bool {
  any ruling in rulings(tidy.levels, cell, report.decisions) { ruling.heading() == heading }
}

// A total of like rows, such as "Hull" under "Total", is a group's member as a value would be.
fn headings_of_like_totals(report: Report, tidy: Tidy) -> Set<Cell> {
  claim every cell: Cell { result.has(cell) == heads_like_total(report, tidy, cell) }

  totals = report.sheet.figures().filter(cell => {
    report.sheet.mark_at(cell) is :total(sum) and sum.adds_like_rows()
  })

  var found = Set<Cell>()
  for done, total in totals {
    invariant every cell: Cell {
      found.has(cell) == any it in totals[..done] { governs(report, tidy, cell, it) }
    }

    found.extend(headings_over(tidy.levels, total, report.decisions))
  }

  found
}
