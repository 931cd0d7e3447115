// Picks out the values that are really totals.
import ../rules/cell { Cell }
import ../rules/mark { Sum }
import ../rules/records { Tidy }
import ../rules/report { Report }
import ../rules/totals { check }
import ./sums { fit_sums, fit_sums_at, is_close }
import ./suspects { Suspect, suspects }
import ./total_groups { mark_total_groups }
import ./wording { words_at }

// A trial that fails has tried every way of adding, so the search gives up after this many.
const most_failures = 6

// Returns the headings that are the only reason for some total, apart from totals of like rows.
pub fn mark_likely_totals(edit report: Report) -> List<Cell> {
  tidy = Tidy(report)

  // Rows come after columns, so a cell that's in both adds up its column.
  found = suspects(report, tidy).sorted_by(it => it.kind != :total_column)
  sure = found.filter(it => it.is_sure)
  for suspect in sure { mark(edit report, suspect) }
  fit_sums(edit report)

  confirmed = mark_those_that_fit(edit report, found.filter(it => not it.is_sure), tidy)

  // These come last, since the figure beside "Total" is fitted while the rows under it are values.
  mark_total_groups(edit report)
  only_reasons(sure + confirmed)
}

fn only_reasons(marked: [Suspect]) -> List<Cell> {
  reasons = marked.flat_map(it => it.cells).group_by(cell => cell)
  marked.filter(it => it.cells.any(cell => reasons[cell].size == 1)).map(it => it.heading)
}

// "All ports" is a total and "All others" isn't, and only the figures can tell which is which.
// Returns those that it marked.
fn mark_those_that_fit(edit report: Report, doubtful: [Suspect], tidy: Tidy) -> List<Suspect> {
  var marked = List<Suspect>(), failures = 0
  with_cells = doubtful.filter(it => not it.cells.is_empty())
  for _, alike in with_cells.group_by(it => (words_at(report, it.heading), it.kind)) {
    if mark_if_they_fit(edit report, alike, tidy) { marked.extend(alike) } else { failures += 1 }
    if failures == most_failures { break }
  }

  if not marked.is_empty() { fit_sums(edit report) }
  marked
}

// Headings that are worded alike stand or fall together, so a slip in one total doesn't hide it.
fn mark_if_they_fit(edit report: Report, alike: [Suspect], tidy: Tidy) -> Bool {
  cells = alike.flat_map(it => it.cells)
  before = cells.map(cell => report.sheet.mark_at(cell))
  for suspect in alike { mark(edit report, suspect) }
  fit_sums_at(edit report, cells, tidy.levels, tidy.notes)
  if 2 * alike.count(it => mostly_adds_up(report, it.cells, tidy)) >= alike.size { return true }

  for i, cell in cells { report.sheet.set_mark(cell, before[i]) }

  false
}

fn mostly_adds_up(report: Report, totals: [Cell], tidy: Tidy) -> Bool {
  fitting = totals.count(cell => {
    sum = report.sheet.mark_at(cell).sum() else panic("it's marked as a total")
    is_close(check(report, cell, sum, tidy.levels, tidy.notes))
  })

  2 * fitting > totals.size
}

fn mark(edit report: Report, suspect: Suspect) {
  sum = Sum { toward: suspect.kind.toward, is_guessed: true }
  for cell in suspect.cells { report.sheet.set_mark(cell, :total(copy sum)) }
}
