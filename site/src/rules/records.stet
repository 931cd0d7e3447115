// One record for each cell that's marked as a value.
import ./cell { Cell, is_in_reading_order }
import ./figure { Figure, Reading }
import ./footnotes { Label, Note, notes_in }
import ./headings { Dispute, Level, Ruling, rulings }
import ./report { Report }
import ./zeros { figure_or_zero, reading_in }

// `rulings` and `headings` have an item for each level. `markers` are the cell's own, and then
// those of its headings.
pub data Record {
  key cell: Cell,
  reading: Reading,
  rulings: List<Ruling>,
  headings: List<Text?>,
  markers: List<Text>,
}

pub fn Record.is_disputed(self) -> Bool {
  claim result == any ruling in @rulings { ruling != :unclaimed and ruling.heading() is none }

  @rulings.any(ruling => ruling is :disputed(_))
}

// The cells of the headings that govern it, in the order of their levels.
pub fn Record.heading_cells(self) -> List<Cell> { @rulings.filter_map(ruling => ruling.heading()) }

// Its headings in a line, such as "2024 · North · Wick".
pub fn Record.path(self) -> Text { @headings.filter_map(heading => heading).join(" · ") }

pub type Tidy {
  pub readonly levels: List<Level>,
  pub readonly notes: List<Note>,
  pub readonly records: List<Record>,
}
  claim is_in_reading_order(@records.map(record => record.cell))
  claim every record in @records {
    record.rulings.size == @levels.size and record.headings.size == @levels.size
  }

spec fn points_to(report: Report, record: Record, notes: [Note], marker: Text) -> Bool {
  report.figure_at(record.cell, notes).markers.has(marker) or any ruling in record.rulings {
    ruling.heading() is some(cell) and Label(report.sheet.text_at(cell), notes).markers.has(marker)
  }
}

pub fn Tidy.new(report: Report) -> Tidy {
  // Each value yields exactly one record, and a total or any other cell yields none.
  claim every cell: Cell {
    result.records.count(record => record.cell == cell)
      == if report.sheet.mark_at(cell) == :value { 1 } else { 0 }
  }

  // A blank cell never becomes a zero or any other number, and nothing else is called blank.
  claim every record in result.records {
    (record.reading == :blank) == report.sheet.is_blank(record.cell)
  }

  // A record has every level's ruling, so no dispute goes missing on the way.
  claim result.levels == report.levels()
  claim every record in result.records {
    record.rulings == rulings(result.levels, record.cell, report.decisions)
  }

  // What a record says is read from its own cell, and from the headings that were ruled its own.
  claim result.notes == notes_in(report.sheet)
  claim every record in result.records {
    record.reading == reading_in(report, record.cell, result.notes)
  }

  claim every record in result.records {
    every i, ruling in record.rulings {
      match ruling.heading() {
        some(cell) =>
          record.headings[i] == Label.of_heading(report.sheet.text_at(cell), result.notes).text
        none => record.headings[i] is none
      }
    }
  }

  // A value that has a heading is never exported as if it had none.
  claim every record in result.records {
    every i, ruling in record.rulings {
      (ruling.heading() is none) == (record.headings[i] else "").is_empty()
    }
  }

  // It has the markers of its own cell and of its headings, and no others.
  claim every record in result.records {
    every marker: Text {
      record.markers.has(marker) == points_to(report, record, result.notes, marker)
    }
  }

  levels = report.levels()
  notes = notes_in(report.sheet)
  records = report.sheet.cells_marked(:value).map(cell => Record(report, cell, levels, notes))
  prove records.map(record => record.cell) == report.sheet.cells_marked(:value)
  Tidy { levels, notes, records }
}

pub fn Record.new(report: Report, cell: Cell, levels: [Level], notes: [Note]) -> Record {
  figure = figure_or_zero(report, cell, notes)
  found = rulings(levels, cell, report.decisions)
  labels = found.map(ruling => {
    ruling.heading().map(it => Label.of_heading(report.sheet.text_at(it), notes))
  })

  Record {
    cell,
    reading: figure.reading,
    rulings: found,
    headings: labels.map(label => label?.text),
    markers: all_markers(figure, labels),
  }
}

fn all_markers(figure: Figure, labels: [Label?]) -> List<Text> {
  claim every marker: Text {
    is_inherited = any label in labels { label is some(it) and it.markers.has(marker) }
    result.has(marker) == (figure.markers.has(marker) or is_inherited)
  }

  inherited = labels.flat_map(label => label?.markers else [])

  Set.of(figure.markers + inherited).keys()
}

// Once marks are kept, the same text is read as the same number, given the same footnotes.
pub proof fn kept_marks_read_alike(
  before: Report,
  fresh: Report,
  was: Cell,
  now: Cell,
  notes: [Note],
) {
  spec after = before.carried_to(fresh)
  claim if after.sheet.text_at(now) == before.sheet.text_at(was) {
    Record(after, now, after.levels(), notes).reading
      == Record(before, was, before.levels(), notes).reading
  }
}

// Choosing or removing symbols adds or drops no record, and changes no printed number or footnote.
pub proof fn symbols_leave_records_alone(report: Report, symbols: Set<Text>) {
  spec before = Tidy(report)
  spec after = Tidy(Report { ..report, zero_symbols: symbols })
  claim after.records.size == before.records.size and every i, record in before.records {
    printed = report.figure_at(record.cell, before.notes).reading
    after.records[i] == Record { ..record, reading: after.records[i].reading }
      and (printed == :text or (record.reading == printed and after.records[i].reading == printed))
  }
}

pub fn Tidy.record_at(self, cell: Cell) -> read Record? {
  claim if result is some(found) { found.cell == cell and @records.has(found) }
  claim every it in @records {
    if it.cell == cell { result == it }
  }

  record = try @records.get(@records.partition_point(it => it.cell < cell))
  if record.cell == cell { record } else { none }
}

pub fn Tidy.notes_for(self, record: Record) -> List<Note> {
  @notes.filter(note => note.is_among(record.markers))
}

// A note that no record points to, such as the source, is about the whole table.
pub fn Tidy.table_notes(self) -> List<Note> {
  // So no footnote is lost.
  claim every note in @notes {
    result.has(note) or any record in @records { @notes_for(record).has(note) }
  }

  @notes.filter(note => not @records.any(record => note.is_among(record.markers)))
}

// The undecided values, grouped by the headings that claim them.
pub fn Tidy.disputes(self) -> Map<List<Cell>, List<Cell>> {
  claim every dispute: Dispute { is_grouped(result, dispute) == is_open(@records, dispute) }

  var groups = Map<List<Cell>, List<Cell>>()
  for done, record in @records {
    invariant every dispute: Dispute {
      is_grouped(groups, dispute) == is_open(@records[..done], dispute)
    }

    for level, ruling in record.rulings {
      invariant every dispute: Dispute {
        is_new =
          dispute.cell == record.cell and record.rulings[..level].has(:disputed(dispute.rivals))
        is_grouped(groups, dispute) == (is_new or is_open(@records[..done], dispute))
      }

      if ruling is :disputed(rivals) { groups.get_or_insert(rivals, []).push(record.cell) }
    }
  }

  groups
}

// Whether a record has this dispute undecided.
pub spec fn is_open(records: [Record], dispute: Dispute) -> Bool {
  any record in records {
    record.cell == dispute.cell and record.rulings.has(:disputed(dispute.rivals))
  }
}

spec fn is_grouped(groups: Map<List<Cell>, List<Cell>>, dispute: Dispute) -> Bool {
  groups.get(dispute.rivals) is some(cells) and cells.has(dispute.cell)
}
