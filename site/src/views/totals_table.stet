// Every total, beside the sum of its parts.
import fields
import extra/data_table
import ../rules/totals { Check, Verdict }
import ../work
import ./cell_link { CellLink }
import ./grid_cell { VerdictSign }
import ./words { parts_text, printed }

// `position` is the check's place in `work.checks`.
pub data TotalRow { position: Int, urgency: Int }
pub TotalRow is fields.Fields

table urgency(verdict: Verdict) -> Int {
  :differs or :counted_twice            => 0
  :incomplete or :unstated or :no_parts => 1
  :within_rounding                      => 2
  :agrees                               => 3
  :not_a_sum                            => 4
}

pub view TotalsTable() {
  live rows = List.filled_by(work.checks.size, i => TotalRow {
    position: i,
    urgency: urgency(work.checks[i].verdict),
  })

  live columns = [
    data_table.column("position", "Cell"),
    data_table.column("urgency", "Check"),
    data_table.column("stated", "The table says", numeric: true, has_data: false),
    data_table.column("added", "Sum of parts", numeric: true, has_data: false),
    data_table.column("difference", "Difference", numeric: true, has_data: false),
    data_table.column("parts", "Parts", has_data: false),
  ]
  live table = data_table.table(@rows, row => "{row.position}", @columns, default_sort: "urgency")

  <data_table.Table
    table={@table}
    id="totals"
    label="Totals"
    empty="Mark some cells as totals, and they’ll be checked against their parts."
    cards={false}
  >
    view cell(row, field) {
      if work.checks.get(row.position) is some(check) { <TotalField check={check} field={field}/> }
    }
  </data_table.Table>
  if @rows.size > 10 { <data_table.Footer table={@table}/> }
}

view TotalField(check: Check, field: Str) {
  match field {
    "position" => <CellLink cell={check.cell} class="row-link"/>
    "urgency" => {
      "{check.verdict.label} "
      <span aria-hidden="true"><VerdictSign verdict={check.verdict}/></span>
      if work.accepted.has(check.cell) { " " <span class="badge">"accepted"</span> }
    }
    "stated" => "{printed(work.report, check.stated)}"
    "added" if check.gaps.is_empty() => "{printed(work.report, check.added)}"
    "added" => "{printed(work.report, check.added)} + ?"
    "difference" if check.gaps.is_empty() => "{printed(work.report, check.difference())}"
    "difference" => "?"
    else => <span class="muted">{parts_text(work.report, check)}</span>
  }
}
