// Picks out the values that are really totals, by their headings.
import ../rules/cell { Cell, Direction, Index }
import ../rules/mark { Sum }
import ../rules/records { Record, Tidy }
import ../rules/report { Report }
import ../rules/totals { check }
import ./outline { Outline }
import ./sums { fit_sums, fit_sums_at, is_close }
import ./wording { may_say_total, says_of_which, says_total, words_at }

// A trial that fails has tried every way of adding, so the search gives up after this many.
const most_failures = 6

// The values under a heading that may be a total's.
data Suspect { heading: Cell, toward: Direction, is_sure: Bool, cells: List<Cell> = [] }

// Returns the headings that are the only reason for some total.
pub fn mark_likely_totals(edit report: Report) -> List<Cell> {
  tidy = Tidy(report)

  // Rows come after columns, so a cell that's in both adds up its column.
  found = suspects(report, tidy).sorted_by(it => it.toward.is_vertical())
  var accepted = found.filter(it => it.is_sure)
  for suspect in accepted { mark(edit report, suspect) }
  fit_sums(edit report)

  // "All ports" is a total and "All others" isn't, and only the figures can tell which is which.
  var failures = 0
  doubtful = found.filter(it => not it.is_sure and not it.cells.is_empty())
  for _, alike in doubtful.group_by(it => (words_at(report, it.heading), it.toward)) {
    if mark_if_they_fit(edit report, alike, tidy) { accepted.extend(alike) } else { failures += 1 }
    if failures == most_failures { break }
  }

  if accepted.any(it => not it.is_sure) { fit_sums(edit report) }

  reasons = accepted.flat_map(it => it.cells).group_by(cell => cell)
  accepted.filter(it => it.cells.any(cell => reasons[cell].size == 1)).map(it => it.heading)
}

// Headings that are worded alike stand or fall together, so a slip in one total doesn't hide it.
fn mark_if_they_fit(edit report: Report, alike: [Suspect], tidy: Tidy) -> Bool {
  cells = alike.flat_map(it => it.cells)
  before = cells.map(cell => report.sheet.mark_at(cell))
  for suspect in alike { mark(edit report, suspect) }
  fit_sums_at(edit report, cells, tidy.levels, tidy.notes)
  if 2 * alike.count(it => mostly_adds_up(report, it.cells, tidy)) >= alike.size { return true }

  for i, cell in cells { report.sheet.set_mark(cell, before[i]) }

  false
}

fn mostly_adds_up(report: Report, totals: [Cell], tidy: Tidy) -> Bool {
  fitting = totals.count(cell => {
    sum = report.sheet.mark_at(cell).sum() else panic("it's marked as a total")
    is_close(check(report, cell, sum, tidy.levels, tidy.notes))
  })

  2 * fitting > totals.size
}

fn mark(edit report: Report, suspect: Suspect) {
  sum = Sum { toward: suspect.toward, is_guessed: true }
  for cell in suspect.cells { report.sheet.set_mark(cell, :total(copy sum)) }
}

fn suspects(report: Report, tidy: Tidy) -> List<Suspect> {
  var found = Map<Cell, Suspect>()
  headings = report.sheet.cells_marked(:heading)
  labels = headings.filter(it => report.sheet.mark_at(it).reach()?.toward == :right)
  columns = Set.of(labels.map(it => it.column)).keys()
  outlines = Map.of(columns, column => (column, Outline(report, column)))
  for heading in headings {
    if suspect_at(report, heading, outlines) is some(suspect) { found[heading] = suspect }
  }

  lone = lone_of_which(report, headings)
  addable = addable_rows(report, tidy, found)
  for record in tidy.records {
    governing = record.heading_cells()
    for heading in governing {
      if not found.has(heading) { continue }

      // Only the figures beside a group's label are its totals. The rest are its members.
      is_member = found[heading].toward == :down and heading.row != record.cell.row

      // An "of which" line under "Total" holds values if there's no line like it to add. So does a
      // row that follows the total's own in a list, with no later column for its label.
      lines = found[heading].toward.crosses()
      is_stacked =
        label_of(record) is some(label) and label.column > heading.column and addable.has(label)
      is_beside = found[heading].cells.first()?.row == heading.row
      is_inside = report.of_which.covers(record.cell, lines)
        and heading.line(lines) != record.cell.line(lines)
        and ((is_beside and not is_stacked) or governing.any(it => lone.has(it)))
      if not is_member and not is_inside { found[heading].cells.push(record.cell) }
    }
  }

  found.values().map(suspect => leaving_parts(tidy, suspect))
}

// A heading that's over every figure would leave its totals nothing to add. So only its own line
// can hold totals, and only if that has no other label.
fn leaving_parts(tidy: Tidy, suspect: Suspect) -> Suspect {
  if suspect.cells.size < tidy.records.size { return suspect }
  lines = suspect.toward.crosses()
  own = tidy.records.filter(record => {
    line = record.cell.line(lines)
    record.heading_cells().filter(it => it.line(lines) == line)
      == [suspect.heading]
  })

  Suspect {
    ..suspect,
    cells: if own.size < tidy.records.size { own.map(it => it.cell) } else { [] },
  }
}

// The last heading in a value's own row.
fn label_of(record: Record) -> Cell? {
  record.heading_cells()
    .filter(it => it.row == record.cell.row)
    .max()
}

// The labels of the "of which" rows that are worded like one that's under no total.
fn addable_rows(report: Report, tidy: Tidy, found: Map<Cell, Suspect>) -> Set<Cell> {
  var labels = Set<Cell>(), parts = Set<Cell>()
  for record in tidy.records {
    if not report.of_which.covers(record.cell, :rows) { continue }
    label = label_of(record) else continue
    labels.add(label)
    governing = record.heading_cells()
    if not governing.any(it => found.get(it)?.toward == :up) { parts.add(label) }
  }

  wordings = Set.of(parts.map(it => words_at(report, it)))
  labels.filter(it => wordings.has(words_at(report, it)))
}

// The "of which" headings that no other is worded like.
fn lone_of_which(report: Report, headings: [Cell]) -> Set<Cell> {
  wordings = headings.group_by(it => words_at(report, it))
  lone = wordings.keys().filter(words => says_of_which(words) and wordings[words].size == 1)
  Set.of(lone.map(words => wordings[words][0]))
}

fn suspect_at(report: Report, heading: Cell, outlines: Map<Index, Outline>) -> Suspect? {
  is_label = report.sheet.mark_at(heading).reach()?.toward == :right
  is_group = is_label and outlines[heading.column].parents.has(heading)
  if is_group and not outlines[heading.column].wholes.has(heading) {
    return Suspect { heading, toward: :down, is_sure: true }
  }

  words = words_at(report, heading)
  if says_of_which(words) { return none }
  is_sure =
    says_total(words) or (is_label and outlines[heading.column].indented_totals.has(heading))
  if not is_sure and not may_say_total(words) { return none }
  Suspect { heading, toward: if is_label { :up } else { :left }, is_sure }
}
