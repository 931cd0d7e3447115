// Makes an ordinary row of one that was taken for a title or a footnote.
import ../rules/cell { Cell, Index }
import ../rules/headings { headings_over }
import ../rules/mark { Mark, Reach, Sum }
import ../rules/report { Report }
import ../rules/sheet { Sheet, has_same_text }
import ./body { Body }
import ./outline { Outline }
import ./reach { TooManyLevels, labels_like, max_levels }
import ./revise { revise_guesses }

const own_row = Reach { toward: :right, spread: :straight }

pub fn mark_row_of_figures(edit report: Report, row: Index) {
  require row < report.sheet.height()
  spec before = (old report).sheet

  // Each of its cells in a column of figures is a figure too, unless it was a heading with text.
  claim every cell: Cell {
    if cell.row == row and before.has(cell) and is_among_figures(before, cell) {
      has_heading(before, cell) or report.sheet.mark_at(cell).is_figure()
    }
  }

  // It's only a total if another in its column adds across.
  claim every cell: Cell {
    if cell.row == row and report.sheet.mark_at(cell) is :total(_) { is_among_totals(before, cell) }
  }

  // Its labels head only their own row, and none of it is a footnote.
  claim every cell: Cell {
    if cell.row == row { is_ordinary(report.sheet.mark_at(cell)) }
  }

  claim every cell: Cell {
    if cell.row != row {
      report.sheet.mark_at(cell).role() == before.mark_at(cell).role()
    }
  }

  sheet = copy report.sheet
  columns = Body(report, []).columns
  labels = sheet.row(row).filter(cell => {
    has_heading(sheet, cell) or not (sheet.is_blank(cell) or columns.has(cell.column))
  })

  // The labels come last, since their level depends on the row's having figures.
  reopen_sums_under(edit report, row)
  others = sheet.row(row).filter(cell => not labels.has(cell))
  prove every label in labels { label.row == row }
  spec reopened = report.sheet
  for done, cell in others {
    invariant has_same_text(report.sheet, sheet)
    invariant every it: Cell {
      report.sheet.mark_at(it)
        == if others[..done].has(it) { mark_for(sheet, columns, it) } else { reopened.mark_at(it) }
    }

    report.sheet.set_mark(cell, mark_for(sheet, columns, cell))
  }

  spec filled = report.sheet
  for done, label in labels {
    invariant every it: Cell {
      mark = report.sheet.mark_at(it)
      if labels[..done].has(it) {
        is_ordinary(mark) and mark is not :total(_)
      } else if it.row == row {
        mark == filled.mark_at(it)
      } else {
        mark.role() == filled.mark_at(it).role()
      }
    }

    mark_label(edit report, label)
  }

  revise_guesses(edit report, :roles)
  if report.levels().size > max_levels { fail TooManyLevels {} }
}

spec fn is_among_figures(sheet: Sheet, cell: Cell) -> Bool {
  any other: Cell {
    other.column == cell.column and sheet.mark_at(other).is_figure()
  }
}

spec fn is_among_totals(sheet: Sheet, cell: Cell) -> Bool {
  any other: Cell {
    other.column == cell.column and adds_across(sheet.mark_at(other))
  }
}

spec fn is_ordinary(mark: Mark) -> Bool {
  match mark {
    :heading(_, reach) => reach.spread == :straight and reach.toward is :left | :right
    :footnote => false
    else => true
  }
}

fn has_heading(sheet: Sheet, cell: Cell) -> Bool {
  sheet.mark_at(cell).role() == :heading and not sheet.is_blank(cell)
}

fn adds_across(mark: Mark) -> Bool { mark is :total(sum) and not sum.bearing().is_vertical() }

// A table's panels may have their totals in different columns, so the nearest figure decides.
fn mark_for(sheet: Sheet, figure_columns: Set<Index>, cell: Cell) -> Mark {
  claim if figure_columns.has(cell.column) { result.is_figure() } else { result == :unmarked }

  claim if result is :total(_) { is_among_totals(sheet, cell) }

  if not figure_columns.has(cell.column) { return :unmarked }
  nearest = sheet.column(cell.column)
    .filter(it => sheet.mark_at(it) == :value or adds_across(sheet.mark_at(it)))
    .min_by(it => (it.row - cell.row).abs())
  nearest.map(it => sheet.mark_at(it)) else :value
}

// A sum that was guessed under a title may have been stretched or turned round to get past it.
fn reopen_sums_under(edit report: Report, row: Index) {
  claim has_same_text(report.sheet, (old report).sheet)
  claim every cell: Cell {
    report.sheet.mark_at(cell).role() == (old report).sheet.mark_at(cell).role()
  }

  levels = report.levels()
  for cell in report.sheet.cells_marked(:total) {
    :total(sum) = report.sheet.mark_at(cell) else continue
    if not sum.is_guessed or not sum.toward.is_vertical() { continue }
    if headings_over(levels, cell, report.decisions).any(it => it.row == row) {
      report.sheet.set_mark(cell, :total(Sum { toward: :up, is_guessed: true }))
    }
  }
}

// A label joins the level of those like it, and so does a total that's indented under it.
fn mark_label(edit report: Report, label: Cell) {
  claim is_ordinary(report.sheet.mark_at(label)) and report.sheet.mark_at(label) is not :total(_)
  claim every cell: Cell {
    (before, after) = ((old report).sheet.mark_at(cell), report.sheet.mark_at(cell))
    if cell.row != label.row {
      after.role() == before.role()
    } else {
      cell == label or after == before
    }
  }

  (level, reach) = match model_for(report, label).map(it => report.sheet.mark_at(it)) {
    some(:heading(level, reach)) => (level, reach)
    _ if is_first_in_row(report.sheet, label) =>
      (report.sheet.mark_at(label).level() else report.add_level(), own_row)
    else => return report.sheet.set_mark(label, :unmarked)
  }

  for total in Outline(report, label.column).leveled_with(report.sheet, label) {
    if has_heading(report.sheet, total) { report.sheet.set_mark(total, :heading(level, reach)) }
  }

  report.sheet.set_mark(label, :heading(level, Reach { ..reach, spread: :straight }))
}

fn is_first_in_row(sheet: Sheet, cell: Cell) -> Bool {
  sheet.seek(cell, :left, it => not sheet.is_blank(it)) is none
}

// The nearest row heading that's like this label, and if possible one that has values beside it.
fn model_for(report: Report, label: Cell) -> Cell? {
  sheet = report.sheet
  rows = Set.of(sheet.cells_marked(:value).map(cell => cell.row))
  totals = Outline(report, label.column).leveled_with(sheet, label)
  labels_like(report, label)
    .filter(it => sheet.mark_at(it).reach()?.toward is some(:left | :right) and not totals.has(it))
    .min_by(it => (it == label, not rows.has(it.row), (it.row - label.row).abs()))
}
