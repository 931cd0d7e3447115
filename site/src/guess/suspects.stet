// Which values may be totals, going by their headings.
import ../rules/cell { Cell, Direction, Index }
import ../rules/records { Record, Tidy }
import ../rules/report { Report }
import ./outline { Outline }
import ./wording { may_say_total, says_of_which, says_total, words_at }

// What a heading names, and where the parts of its totals would be.
pub table Kind | toward: Direction {
  group        | :down
  total_row    | :up
  total_column | :left
}

// A heading that may be a total's, and the values that would then be totals.
pub data Suspect { heading: Cell, kind: Kind, is_sure: Bool, cells: List<Cell> = [] }

pub fn suspects(report: Report, tidy: Tidy) -> List<Suspect> {
  headings = report.sheet.cells_marked(:heading)
  found = suspects_among(report, headings)
  governed = values_under(tidy, found)
  breakdowns = Breakdowns(report, tidy, headings, found)
  found.map(suspect => {
    cells = totals_among(report, suspect, governed[suspect.heading], breakdowns)
    is_over_all = cells.size == tidy.records.size
    Suspect { ..suspect, cells: if is_over_all { own_line(tidy, suspect) } else { cells } }
  })
}

fn suspects_among(report: Report, headings: [Cell]) -> List<Suspect> {
  labels = headings.filter(it => report.sheet.mark_at(it).reach()?.toward == :right)
  columns = Set.of(labels.map(it => it.column)).keys()
  outlines = Map.of(columns, column => (column, Outline(report, column)))
  headings.filter_map(heading => suspect_at(report, heading, outlines))
}

fn suspect_at(report: Report, heading: Cell, outlines: Map<Index, Outline>) -> Suspect? {
  is_label = report.sheet.mark_at(heading).reach()?.toward == :right
  is_group = is_label and outlines[heading.column].parents.has(heading)
  if is_group and not outlines[heading.column].wholes.has(heading) {
    return Suspect { heading, kind: :group, is_sure: true }
  }

  words = words_at(report, heading)
  if says_of_which(words) { return none }
  is_sure =
    says_total(words) or (is_label and outlines[heading.column].indented_totals.has(heading))
  if not is_sure and not may_say_total(words) { return none }
  Suspect { heading, kind: if is_label { :total_row } else { :total_column }, is_sure }
}

// The values that each suspect's heading governs, in reading order.
fn values_under(tidy: Tidy, found: [Suspect]) -> Map<Cell, List<Cell>> {
  var governed = Map.of(found, it => (it.heading, List<Cell>()))
  for record in tidy.records {
    for heading in record.heading_cells() {
      if edit governed.get(heading) is some(cells) { cells.push(record.cell) }
    }
  }

  governed
}

// Which of the values that a suspect's heading governs are its totals.
fn totals_among(
  report: Report,
  suspect: Suspect,
  governed: [Cell],
  breakdowns: Breakdowns,
) -> List<Cell> {
  // Only the figures beside a group's label are its totals. The rest are its members.
  heading = suspect.heading
  if suspect.kind == :group { return governed.filter(it => it.row == heading.row) }

  // An "of which" line under "Total" holds values if there's no line like it to add.
  cells = governed.filter(it => not (is_breakdown(report, suspect, it) and breakdowns.lone.has(it)))

  // So does one that follows the total's own row in a list, with no later column for its label.
  is_list = suspect.kind == :total_row and cells.first()?.row == heading.row
  if not is_list { return cells }
  cells.filter(it => not is_breakdown(report, suspect, it) or breakdowns.is_addable(it, heading))
}

// Whether a cell is in an "of which" line that runs beside a suspect's own.
fn is_breakdown(report: Report, suspect: Suspect, cell: Cell) -> Bool {
  lines = suspect.kind.toward.crosses()
  report.of_which.covers(cell, lines) and cell.line(lines) != suspect.heading.line(lines)
}

// A heading that's over every figure would leave its totals nothing to add. So only its own line
// can hold totals, and only if that has no other label and isn't the whole table.
fn own_line(tidy: Tidy, suspect: Suspect) -> List<Cell> {
  lines = suspect.kind.toward.crosses()
  own = tidy.records.filter(record => {
    record.heading_cells().filter(it => it.line(lines) == record.cell.line(lines))
      == [suspect.heading]
  })

  if own.size < tidy.records.size { own.map(it => it.cell) } else { [] }
}

// What the values in "of which" lines would have to add, if they were totals.
data Breakdowns {
  // Those under an "of which" heading that no other is worded like.
  lone: Set<Cell>,
  // Those whose row's label is worded like one that's under no total, each with that label.
  addable: Map<Cell, Cell>,
}

fn Breakdowns.new(report: Report, tidy: Tidy, headings: [Cell], found: [Suspect]) -> Breakdowns {
  if report.of_which.is_empty() { return Breakdowns { lone: Set(), addable: Map() } }
  Breakdowns {
    lone: lone_values(report, tidy, headings),
    addable: addable_values(report, tidy, found),
  }
}

// Whether a value has like rows to add, and its label is in a later column than its total's.
fn Breakdowns.is_addable(self, value: Cell, total_label: Cell) -> Bool {
  @addable.get(value) is some(label) and label.column > total_label.column
}

fn lone_values(report: Report, tidy: Tidy, headings: [Cell]) -> Set<Cell> {
  wordings = headings.group_by(it => words_at(report, it))
  unmatched = wordings.keys().filter(words => says_of_which(words) and wordings[words].size == 1)
  lone = Set.of(unmatched.map(words => wordings[words][0]))
  Set.of(tidy.records.filter_map(record => {
    if record.heading_cells().any(it => lone.has(it)) { record.cell } else { none }
  }))
}

fn addable_values(report: Report, tidy: Tidy, found: [Suspect]) -> Map<Cell, Cell> {
  totals = Set.of(found.filter(it => it.kind == :total_row).map(it => it.heading))
  var labels = Map<Cell, Cell>(), parts = Set<Cell>()
  for record in tidy.records {
    if not report.of_which.covers(record.cell, :rows) { continue }
    label = last_label(record) else continue
    labels[record.cell] = label
    if not record.heading_cells().any(it => totals.has(it)) { parts.add(label) }
  }

  wordings = Set.of(parts.map(it => words_at(report, it)))
  addable = Set.of(labels.values()).filter(it => wordings.has(words_at(report, it)))
  labels.retain((_, label) => addable.has(label))
  labels
}

// The last heading in a value's own row.
fn last_label(record: Record) -> Cell? {
  record.heading_cells().filter(it => it.row == record.cell.row).max()
}
