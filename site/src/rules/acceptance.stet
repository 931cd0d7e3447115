// Totals that a person has accepted as they're printed.
import ./cell { Cell, Index }
import ./footnotes { notes_in }
import ./report { Report }
import ./totals { Check, check }

// What a person saw as they accepted a total. Each part is its row, its column, whether it's
// subtracted and its number's units. That's a tuple to keep it short, since a large table may save
// tens of thousands.
pub data Acceptance { stated: i128?, parts: List<(Index, Index, Bool, i128?)> }

pub fn Acceptance.new(checked: Check) -> Acceptance {
  Acceptance {
    stated: checked.stated?.units,
    parts: List.filled_by(checked.parts.size, i => {
      part = checked.parts[i]
      (part.row, part.column, checked.subtracted.has(part), checked.terms[i]?.units)
    }),
  }
}

pub fn is_accepted(report: Report, checked: Check) -> Bool {
  checked.verdict is not :counted_twice | :not_a_sum
    and report.acceptances.get(checked.cell) is some(seen)
    and seen == Acceptance(checked)
}

// Whether a total is in To review for something that can be accepted.
pub fn can_accept(report: Report, checked: Check) -> Bool {
  checked.verdict is :differs | :incomplete | :unstated | :no_parts
    and not is_accepted(report, checked)
}

pub fn accept(edit report: Report, checks: [Check]) {
  for checked in checks {
    if can_accept(report, checked) { report.acceptances[checked.cell] = Acceptance(checked) }
  }
}

pub fn withdraw(edit report: Report, cells: [Cell]) {
  for cell in cells { _ = report.acceptances.swap_remove(cell) }
}

// An acceptance that has lapsed mustn't come back just because the figures do.
pub fn drop_lapsed(edit report: Report) {
  if report.acceptances.size == 0 { return }
  (levels, notes) = (report.levels(), notes_in(report.sheet))
  lapsed = report.acceptances.keys().filter(cell => {
    sum = report.sheet.mark_at(cell).sum() else return true
    sum.makeup == :not_a_sum
      or report.acceptances[cell] != Acceptance(check(report, cell, sum, levels, notes))
  })

  withdraw(edit report, lapsed)
}
