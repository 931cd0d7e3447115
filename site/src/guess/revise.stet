// What the page guesses again after a change. It never revises what a person has set.
import ../rules/report { Report }
import ./spans { fit_spans }
import ./sums { differs_only_in_guesses, fit_sums }

// Spans follow the headings' marks and text. Sums are only fitted again when a person has said
// which cells count, since a search for the sum that fits could hide a wrong total. A change that
// isn't here, such as to a total's sum or to the symbols for zero, revises nothing.
pub table Change | fits_spans: Bool | fits_sums: Bool {
  roles          | true             | true  // Cells have been marked or unmarked.
  headings       | true             | false  // Some have another level or reach.
  text           | true             | false  // The marks have been kept for another table.
  of_which       | false            | true  // Sums pass over other lines, but no heading has moved.
}

pub fn revise_guesses(edit report: Report, after: Change) {
  claim differs_only_in_guesses((old report).sheet, report.sheet)

  // Neither a heading nor next month's figures can turn a total round to make it fit.
  claim if after is :headings | :text {
    identical(report, Report { ..old report, guessed_spreads: report.guessed_spreads })
  }

  // A sum keeps to its groups, so their spans come first.
  if after.fits_spans { fit_spans(edit report) }
  if after.fits_sums { fit_sums(edit report) }
}
