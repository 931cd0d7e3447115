// A first draft of all of a table's marks, for a person to correct.
import ../rules/cell { Cell }
import ../rules/lone_cells { LoneCells, doubtful_titles }
import ../rules/of_which { OfWhich }
import ../rules/records { Tidy }
import ../rules/report { Report }
import ./likely_layout { Layout, find_layout, row_of }
import ./likely_of_which { mark_of_which_columns, mark_of_which_rows }
import ./likely_totals { mark_likely_totals }
import ./marking { mark_as }
import ./reach { possible_groups }

pub fn without_marks(report: Report) -> Report {
  claim every cell: Cell { result.sheet.mark_at(cell) == :unmarked }

  // An old decision mustn't settle a dispute between new marks.
  claim result.decisions.size == 0 and result.settled_rows.size == 0
  claim result.of_which.is_empty() and result.acceptances.size == 0
  claim result.zero_symbols == report.zero_symbols

  var cleared = Report {
    ..copy report,
    level_settings: Map(),
    guessed_spreads: Map(),
    decisions: Map(),
    first_drafted_note: none,
    settled_rows: Map(),
    of_which: OfWhich {},
    acceptances: Map(),
  }

  for cell in report.sheet.whole().cells() { cleared.sheet.set_mark(cell, :unmarked) }

  cleared
}

// Returns none if the table seems to have no figures, or too many rows of headings.
pub fn draft(report: Report) -> Report? {
  with_guessed_marks(without_marks(report)) catch _ { none }
}

// A doubtful row is tried as a title if its indent allows. One that then heads nothing would vanish
// without a trace, so it's marked again as a row of missing figures.
fn with_guessed_marks(take unmarked: Report) -> Report? {
  layout = try find_layout(unmarked)

  // These rows come first, since they change what the indents mean.
  mark_as(edit unmarked, [layout.notes], :footnote)
  unmarked.first_drafted_note = layout.notes.top
  mark_of_which_rows(edit unmarked, layout.labels)
  doubtful = LoneCells(unmarked.sheet).doubtful.filter(cell => layout.labels.has(cell))
  var titles = possible_groups(unmarked, doubtful)
  loop {
    var report = copy unmarked
    mark_layout(edit report, layout, titles)
    over_totals = mark_likely_totals(edit report)
    if titles.is_empty() { return report }

    in_use = Set.of(doubtful_titles(report.sheet, Tidy(report)) + over_totals)
    if titles.all(title => in_use.has(title)) { return report }
    titles.retain(title => in_use.has(title))
  }
}

fn mark_layout(edit report: Report, layout: Layout, titles: [Cell]) {
  mark_as(edit report, [layout.values], :value)
  mark_as(edit report, titles.map(title => row_of(layout.values, title.row)), :unmarked)
  mark_as(edit report, layout.heading_rows, :heading)
  mark_as(edit report, [layout.labels], :heading)
  mark_of_which_columns(edit report)
}
