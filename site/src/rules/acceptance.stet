// Totals that a person has accepted as they're printed.
import ./cell { Cell, Index }
import ./footnotes { Note, notes_in }
import ./headings { Level }
import ./report { Report }
import ./totals { Check, check, check_all }

// What a person saw as they accepted a total. Each part is its row, its column, whether it's
// subtracted and its number's units. That's a tuple to keep it short, since a large table may save
// tens of thousands.
pub data Acceptance { stated: i128?, parts: List<(Index, Index, Bool, i128?)> }

pub fn Acceptance.new(checked: Check) -> Acceptance {
  Acceptance {
    stated: checked.stated?.units,
    parts: List.filled_by(checked.parts.size, i => {
      part = checked.parts[i]
      (part.row, part.column, checked.subtracted.has(part), checked.terms[i]?.units)
    }),
  }
}

// An acceptance of one check covers another only if they have the same figures.
pub proof fn covers_only_its_figures(before: Report, seen: Check, now: Check) {
  require seen.terms.size == seen.parts.size and now.terms.size == now.parts.size
  require before.acceptances.get(now.cell) == Acceptance(seen)
  claim if is_accepted(before, now) {
    now.stated?.units == seen.stated?.units
      and now.parts == seen.parts
      and every i, part in now.parts {
        now.subtracted.has(part) == seen.subtracted.has(part)
          and now.terms[i]?.units == seen.terms[i]?.units
      }
  }
}

// Acceptances have no say in any total's parts, figures or verdict.
pub proof fn leaves_checks_alone(
  report: Report,
  other: Map<Cell, Acceptance>,
  levels: [Level],
  notes: [Note],
) {
  claim check_all(Report { ..report, acceptances: other }, levels, notes)
    == check_all(report, levels, notes)
}

pub fn is_accepted(report: Report, checked: Check) -> Bool {
  claim if result { checked.verdict != :counted_twice }

  checked.verdict is not :counted_twice | :not_a_sum
    and report.acceptances.get(checked.cell) is some(seen)
    and seen == Acceptance(checked)
}

// Whether a total is in To review for something that can be accepted.
pub fn can_accept(report: Report, checked: Check) -> Bool {
  checked.verdict is :differs | :incomplete | :unstated | :no_parts
    and not is_accepted(report, checked)
}

pub fn accept(edit report: Report, checks: [Check]) {
  spec before = old report
  claim identical(report, Report { ..before, acceptances: report.acceptances })

  // Nothing is accepted but these totals, with the figures that they have now.
  claim every cell, seen in report.acceptances {
    before.acceptances.get(cell) == seen or any checked in checks {
      checked.cell == cell and seen == Acceptance(checked) and checked.verdict != :counted_twice
    }
  }

  claim every cell, seen in before.acceptances {
    report.acceptances.get(cell) == seen or any checked in checks { checked.cell == cell }
  }

  claim if checks.all_distinct(it => it.cell) {
    every checked in checks {
      if checked.verdict is :differs | :incomplete | :unstated | :no_parts {
        is_accepted(report, checked)
      }
    }
  }

  for checked in checks {
    if can_accept(report, checked) { report.acceptances[checked.cell] = Acceptance(checked) }
  }
}

pub fn withdraw(edit report: Report, cells: [Cell]) {
  spec before = old report
  claim identical(report, Report { ..before, acceptances: report.acceptances })
  claim every cell: Cell {
    report.acceptances.get(cell)
      == if cells.has(cell) { none } else { before.acceptances.get(cell) }
  }

  for cell in cells { _ = report.acceptances.swap_remove(cell) }
}

// An acceptance that has lapsed mustn't come back just because the figures do.
pub fn drop_lapsed(edit report: Report) {
  if report.acceptances.size == 0 { return }
  (levels, notes) = (report.levels(), notes_in(report.sheet))
  lapsed = report.acceptances.keys().filter(cell => {
    sum = report.sheet.mark_at(cell).sum() else return true
    sum.makeup == :not_a_sum
      or report.acceptances[cell] != Acceptance(check(report, cell, sum, levels, notes))
  })

  withdraw(edit report, lapsed)
}
