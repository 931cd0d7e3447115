// Picks out the "of which" rows and columns, by their headings.
import ../rules/cell { Block, Cell }
import ../rules/records { Tidy }
import ../rules/report { Report }
import ./wording { says_of_which, says_total, words_at }

// Marks each row whose label says so, and the rows after it whose labels start further right.
pub fn mark_of_which_rows(edit report: Report, labels: Block) {
  var opener: Cell? = none
  for row, filled in report.sheet.filled_cells().group_by(cell => cell.row) {
    own = filled.filter(cell => labels.has(cell))
    is_indented = opener is some(above)
      and own.first() is some(first)
      and report.sheet.start_of(first) > report.sheet.start_of(above)
    if not is_indented {
      opener = own.first_where(cell => says_of_which(words_at(report, cell)))
    }

    if opener is not none { report.of_which.set(:rows, row, true) }
  }
}

// Marks each column whose heading says so, and those that it spreads on to, apart from a total's.
// A centered heading doesn't say where its columns end, so it only gets its own.
pub fn mark_of_which_columns(edit report: Report) {
  headings = report.sheet.cells_marked(:heading)
    .filter(cell => report.sheet.mark_at(cell).reach()?.toward == :down)
  openers = headings.filter(cell => says_of_which(words_at(report, cell)))
  for cell in openers { report.of_which.set(:columns, cell.column, true) }

  spreading = openers.filter(cell => report.sheet.mark_at(cell).reach()?.spread == :onward)
  if spreading.is_empty() { return }
  totals = Set.of(headings.filter(it => says_total(words_at(report, it))).map(it => it.column))
  for record in Tidy(report).records {
    is_under = record.heading_cells().any(it => spreading.has(it))
    if is_under and not totals.has(record.cell.column) {
      report.of_which.set(:columns, record.cell.column, true)
    }
  }
}
