// The checks as flat rows, one for each total.
import ./acceptance { is_accepted }
import ./flat { Field, Flat }
import ./number { Number }
import ./report { Report }
import ./totals { Check }

const columns: List<Text> = [
  "cell", "stated", "computed", "difference", "verdict", "accepted", "added", "subtracted",
]

pub fn flat_checks(report: Report, checks: [Check]) -> Flat {
  claim result.rows.size == checks.size

  // No sum or difference is written that took a missing part for zero.
  claim every i, check in checks {
    (result.rows[i][2] == :missing) == (check.added is none or not check.gaps.is_empty())
      and (result.rows[i][3] == :missing) == (result.rows[i][2] == :missing or check.stated is none)
  }

  Flat { columns, rows: checks.map(check => row_for(report, check)) }
}

fn row_for(report: Report, check: Check) -> List<Field> {
  is_complete = check.gaps.is_empty()
  [
    :text(report.address(check.cell)),
    number_field(check.stated),
    if is_complete { number_field(check.added) } else { :missing },
    if is_complete { number_field(check.difference()) } else { :missing },
    :text(check.verdict.label),
    if is_accepted(report, check) { :text("yes") } else { :missing },
    :text(report.addresses(check.added_parts())),
    :text(report.addresses(check.subtracted)),
  ]
}

fn number_field(number: Number?) -> Field {
  if number is some(known) { :number(known.plain()) } else { :missing }
}
