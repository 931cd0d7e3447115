// The records as flat rows, and those as CSV or JSON.
import csv
import json
import ./footnotes { Note, is_explained }
import ./headings { Ruling }
import ./records { Record, Tidy }
import ./report { Report }

// These come after a column for each level.
const fixed_columns: List<Text> = [
  "value", "value_type", "as_written", "cell", "heading_cells", "undecided", "footnotes",
  "table_notes",
]

// A table that has an "of which" row or column gets one more.
fn last_columns(report: Report) -> List<Text> {
  if report.of_which.is_empty() { fixed_columns } else { fixed_columns + ["part_of"] }
}

pub type Field = missing | number(Text) | text(Text)

pub fn Field.as_text(self) -> Text {
  match self {
    :missing => ""
    :number(text) | :text(text) => text
  }
}

fn Field.as_json(self) -> Text {
  match self {
    :missing => "null"
    :number(digits) => digits
    :text(text) => json.quote(text)
  }
}

pub data Flat { columns: List<Text>, rows: List<List<Field>> }

// What a reader finds in a row, under the first column that has this name.
spec fn Flat.field(self, row: Int, column: Str) -> Field? {
  (try @rows.get(row)).get(try @columns.find_where(name => name == column))
}

spec fn names_rivals(text: [u8], report: Report, ruling: Ruling) -> Bool {
  :disputed(rivals) = ruling else return true
  every rival in rivals { text.contains("({report.address(rival)})") }
}

spec fn is_cited(note: Note, record: Record) -> Bool {
  note.marker is some(marker) and record.markers.has(marker)
}

pub fn Flat.new(report: Report, tidy: Tidy) -> Flat {
  claim result.rows.size == tidy.records.size

  // A value is only written for a cell that holds a number.
  claim every i in 0..tidy.records.size {
    record = tidy.records[i]
    (result.rows[i][record.headings.size] == :missing) == (record.reading is :blank | :text)
  }

  // Each row has a field for each column, and no two columns share a name.
  claim every row in result.rows { row.size == result.columns.size }
  claim result.columns.all_distinct(name => name)

  // A row's value, address and headings are those of its record.
  claim every i, record in tidy.records {
    (value, value_type) = (result.field(i, "value"), result.field(i, "value_type"))
    match record.reading {
      :number(number) => value == :number(number.plain()) and value_type == :text("number")
      :blank => value == :missing and value_type == :text("blank")
      :text => value == :missing and value_type == :text("text")
    }
  }

  claim every i, record in tidy.records {
    result.field(i, "cell") == :text(report.address(record.cell))
      and result.field(i, "as_written")?.as_text() == report.sheet.text_at(record.cell)
  }

  claim every i, record in tidy.records {
    every level, heading in record.headings { result.rows[i][level].as_text() == (heading else "") }
  }

  claim every i, record in tidy.records {
    cells = record.rulings.filter_map(ruling => ruling.heading())
    result.field(i, "heading_cells")?.as_text() == cells.map(cell => report.address(cell)).join(" ")
  }

  claim every i, record in tidy.records {
    report.of_which.is_empty()
      or result.field(i, "part_of")?.as_text() == report.addresses(report.wholes_of(record.cell))
  }

  // `undecided` is filled in just for a disputed value, and gives the address of every rival.
  claim every i, record in tidy.records {
    (result.field(i, "undecided") == :missing)
      == every ruling in record.rulings { ruling is not :disputed(_) }
  }

  claim every i, record in tidy.records {
    result.field(i, "undecided") is some(field)
      and every ruling in record.rulings { names_rivals(field.as_text(), report, ruling) }
  }

  // A row has the notes that its record points to, and those that no record does.
  claim every i, record in tidy.records {
    every note in tidy.notes {
      if is_cited(note, record) {
        result.field(i, "footnotes") is some(field) and field.as_text().contains(note.text)
      }
    }
  }

  claim every i in 0..tidy.records.size {
    every note in tidy.notes {
      if not any record in tidy.records { is_cited(note, record) } {
        result.field(i, "table_notes") is some(field) and field.as_text().contains(note.text)
      }
    }
  }

  table_notes = joined(tidy.table_notes().map(note => note.text))
  Flat {
    columns: level_columns(tidy, last_columns(report)) + last_columns(report),
    rows: tidy.records.map(record => row_for(report, tidy, record, table_notes)),
  }
}

// A name that's taken gets a number, since JSON would otherwise lose one of the two columns.
fn level_columns(tidy: Tidy, taken: [Text]) -> List<Text> {
  claim result.size == tidy.levels.size
  claim result.all_distinct(name => name) and every name in result { not taken.has(name) }

  var names = List<Text>()
  for level in tidy.levels {
    var name = level.name, copies = 1
    while names.has(name) or taken.has(name) {
      copies += 1
      name = "{level.name} {copies}"
    }

    names.push(name)
  }

  names
}

fn row_for(report: Report, tidy: Tidy, record: Record, table_notes: Field) -> List<Field> {
  (value, value_type) = match record.reading {
    :number(number) => (Field.number(number.plain()), "number")
    :blank => (Field.missing, "blank")
    :text => (Field.missing, "text")
  }

  rest: List<Field> = [
    value,
    :text(value_type),
    text_field(report.sheet.text_at(record.cell)),
    :text(report.address(record.cell)),
    text_field(report.addresses(record.heading_cells())),
    joined(disputes(report, tidy, record)),
    joined(footnotes_of(tidy, record)),
    table_notes,
  ]

  row = record.headings.map(heading => text_field(heading else "")) + rest
  if report.of_which.is_empty() { return row }
  row + [text_field(report.addresses(report.wholes_of(record.cell)))]
}

fn disputes(report: Report, tidy: Tidy, record: Record) -> List<Text> {
  claim result.is_empty() == every ruling in record.rulings { ruling is not :disputed(_) }
  claim every line in result { not line.is_empty() }
  claim every ruling in record.rulings {
    if ruling is :disputed(_) {
      any line in result { names_rivals(line, report, ruling) }
    }
  }

  var lines = List<Text>()
  for i, ruling in record.rulings {
    :disputed(rivals) = ruling else continue
    choices = rivals.map(cell => "{report.sheet.text_at(cell)} ({report.address(cell)})")
    lines.push("{tidy.levels[i].name}: {choices.join(" or ")}")
  }

  lines
}

// A marker that no note explains is kept as it is.
pub fn footnotes_of(tidy: Tidy, record: Record) -> List<Text> {
  claim every note in tidy.notes {
    if is_cited(note, record) { result.has(note.text) }
  }

  unexplained = record.markers.filter(marker => not is_explained(marker, tidy.notes))
  tidy.notes_for(record).map(note => note.text) + unexplained
}

fn text_field(text: Str) -> Field {
  if text.is_empty() { :missing } else { :text(text) }
}

fn joined(texts: [Text]) -> Field {
  claim result.as_text() == texts.join(" | ")
    and (result == :missing) == result.as_text().is_empty()
  claim every text in texts { result.as_text().contains(text) }

  text_field(texts.join(" | "))
}

// The names of the columns, and then each row.
pub fn Flat.lines(self) -> List<List<Text>> {
  [@columns] + @rows.map(row => row.map(field => field.as_text()))
}

pub fn Flat.to_csv(self) -> Text {
  var writer = csv.Writer.for_programs(',', line_ending: :lf)
  for line in @lines() { writer.write_row(line) }

  writer.take_text()
}

pub fn Flat.to_json(self) -> Text {
  objects = @rows.map(row => {
    var object = json.object()
    for i, field in row { object = object.raw(@columns[i], field.as_json()) }

    object.finish()
  })

  json.pretty("[{objects.join(",")}]")
}
