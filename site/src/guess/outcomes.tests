// Drafts a table, and says what its marks come to, for the tests of the guesses.
import ../rules/cell { Cell }
import ../rules/helpers { addresses, report_of }
import ../rules/records { Record, Tidy }
import ../rules/report { Report }
import ../rules/review { concerns }
import ../rules/totals { Check, check_all }
import ./draft { draft }

pub fn with_draft(unmarked: Report) -> Report {
  draft(unmarked) else panic("the table has figures")
}

// Drafts a table whose cells are separated by bars.
pub fn drafted(text: Str) -> Report { with_draft(report_of(text)) }

// Each record's headings, as in "May · Hull".
pub fn paths(report: Report) -> List<Text> { Tidy(report).records.map(record => record.path()) }

// Each record with its address, as in "B2 May · Hull".
pub fn records_in(report: Report) -> List<Text> { Tidy(report).records.map(record_line) }

fn record_line(record: Record) -> Text { "{record.cell.address()} {record.path()}" }

pub fn checks_in(report: Report) -> List<Check> {
  tidy = Tidy(report)
  check_all(report, tidy.levels, tidy.notes)
}

// A total and its parts, as in "B4 = B2 B3".
pub fn sum_line(check: Check) -> Text { "{check.cell.address()} = {addresses(check.parts)}" }

pub fn sums_in(report: Report) -> List<Text> { checks_in(report).map(sum_line) }

// Each record with its markers, and then each total.
pub fn outcome(report: Report) -> List<Text> {
  Tidy(report).records.map(it => record_line(it) + it.markers.join("")) + sums_in(report)
}

// The labels of the rows that To review asks about.
pub fn listed_rows(report: Report) -> List<Cell> {
  concerns(report, Tidy(report), [])
    .filter(concern => concern.trouble.row_kind() is not none)
    .flat_map(concern => concern.cells)
}
