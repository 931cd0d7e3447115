// The records, as they'll be exported.
import fields
import extra/data_table { Column }
import ../rules/cell { Cell }
import ../rules/flat { footnotes_of }
import ../rules/records { Record }
import ../work
import ./cell_link { CellLink }
import ./words { tone }

// `position` and `amount` are for sorting, and `path` for searching. `value` is exact.
pub data RecordRow {
  cell: Cell,
  position: Int,
  address: Text,
  path: Text,
  amount: F64?,
  value: Text,
  footnotes: Text,
  part_of: Text,
}

pub RecordRow is fields.Fields

pub view RecordsTable() {
  live rows = List.filled_by(work.tidy.records.size, i => row_for(i, work.tidy.records[i]))
  live columns = record_columns()
  live table = data_table.table(@rows, row => row.address, @columns)

  <div class="table-search wide-only"><data_table.Search table={@table}/></div>
  <data_table.Table
    table={@table}
    id="records"
    label="Records"
    empty="Mark some cells as values, and their records will appear here."
    cards={false}
  >
    view cell(row, field) { <RecordField row={row} field={field}/> }
  </data_table.Table>
  if @rows.size > 10 { <data_table.Footer table={@table}/> }
}

fn row_for(position: Int, record: Record) -> RecordRow {
  number = record.reading.as_number()?.plain()
  RecordRow {
    cell: record.cell,
    position,
    address: work.report.address(record.cell),
    path: record.path(),
    amount: number?.to_float(),
    value: number else work.report.sheet.text_at(record.cell),
    footnotes: footnotes_of(work.tidy, record).join(" "),
    part_of: work.report.addresses(work.report.wholes_of(record.cell)),
  }
}

fn record_columns() -> List<Column> {
  var all: List<Column> = [data_table.column("position", "Cell", searchable: false)]
  for i, level in work.tidy.levels {
    all.push(data_table.column("level-{i}", level.name, has_data: false))
  }

  all.push(data_table.column("amount", "Value", numeric: true, also_shows: [
    "value", "address", "path",
  ]))
  all.push(data_table.column("footnotes", "Footnotes"))
  if not work.report.of_which.is_empty() { all.push(data_table.column("part_of", "Part of")) }
  all
}

view RecordField(row: RecordRow, field: Str) {
  match field {
    "position" => <CellLink cell={row.cell} class="row-link"/>
    "amount" if row.amount is not none => <b>{row.value}</b>
    "amount" => <i class="muted">
      {if row.value.is_empty() { "blank" } else { "“{row.value}”" }}
    </i>
    "footnotes" => <span class="footnotes muted">{row.footnotes}</span>
    "part_of" => "{row.part_of}"
    else => {
      level = field.trim_prefix("level-").to_int() else return
      record = work.tidy.record_at(row.cell) else return
      if record.rulings.get(level) is some(:disputed(_)) {
        <span class="badge warning">"undecided"</span>
      } else {
        <span class="heading tone-{tone(level)}">
          {(record.headings.get(level) else none) else ""}
        </span>
      }
    }
  }
}
