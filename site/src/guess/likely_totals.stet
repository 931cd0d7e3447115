// Picks out the values that are really totals, by their headings.
import ../rules/cell { Cell, Direction }
import ../rules/footnotes { Label }
import ../rules/mark { Sum }
import ../rules/records { Tidy }
import ../rules/report { Report }
import ../rules/totals { check_all }
import ./reach { is_parent }
import ./sums { fit_sums, is_close }

const sure_words: List<Text> = ["total", "totals", "subtotal", "sub-total"]
const doubtful_words: List<Text> = ["all", "whole", "overall", "sum", "both"]

// Each doubtful heading takes a check of the whole table.
const most_trials = 6

// The values under a heading that may be a total's.
data Suspect { heading: Cell, toward: Direction, is_sure: Bool, cells: List<Cell> = [] }

// Returns the headings that are the only reason for some total.
pub fn mark_likely_totals(edit report: Report) -> List<Cell> {
  tidy = Tidy(report)

  // Rows come after columns, so a cell that's in both adds up its column.
  found = suspects(report, tidy).sorted_by(it => it.toward.is_vertical())
  var accepted = found.filter(it => it.is_sure)
  for suspect in accepted { mark(edit report, suspect) }
  fit_sums(edit report)

  // "All ports" is a total and "All others" isn't, and only the figures can tell which is which.
  for suspect in found.filter(it => not it.is_sure).first_items(most_trials) {
    var trial = copy report
    mark(edit trial, suspect)
    fit_sums(edit trial)
    cells = Set.of(suspect.cells)
    fitting =
      check_all(trial, tidy.levels, tidy.notes).count(it => cells.has(it.cell) and is_close(it))
    if 2 * fitting > cells.size {
      report = trial
      accepted.push(suspect)
    }
  }

  reasons = accepted.flat_map(it => it.cells).group_by(cell => cell)
  accepted.filter(it => it.cells.any(cell => reasons[cell].size == 1)).map(it => it.heading)
}

fn mark(edit report: Report, suspect: Suspect) {
  sum = Sum { toward: suspect.toward, is_guessed: true }
  for cell in suspect.cells { report.sheet.set_mark(cell, :total(sum)) }
}

fn suspects(report: Report, tidy: Tidy) -> List<Suspect> {
  var found = Map<Cell, Suspect>()
  for heading in report.sheet.cells_marked(:heading) {
    if suspect_at(report, heading) is some(suspect) { found[heading] = suspect }
  }

  for record in tidy.records {
    for heading in record.rulings.filter_map(ruling => ruling.heading()) {
      if not found.has(heading) { continue }

      // Only the figures beside a group's label are its totals. The rest are its members.
      is_member = found[heading].toward == :down and heading.row != record.cell.row
      if not is_member { found[heading].cells.push(record.cell) }
    }
  }

  found.values()
}

fn suspect_at(report: Report, heading: Cell) -> Suspect? {
  is_label = report.sheet.mark_at(heading).reach()?.toward == :right
  if is_label and is_parent(report, heading) {
    return Suspect { heading, toward: :down, is_sure: true }
  }

  text = Label(report.sheet.text_at(heading), []).text.lower_ascii()
  is_sure = text.words().any(word => sure_words.has(word))
  if not is_sure and not text.words().any(word => doubtful_words.has(word)) { return none }
  Suspect { heading, toward: if is_label { :up } else { :left }, is_sure }
}
