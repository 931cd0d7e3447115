// What a person should look at before they trust the records.
import ./acceptance { is_accepted }
import ./cell { Cell }
import ./figure { Figure }
import ./footnotes { Label, Note, doubtful_notes, is_explained }
import ./headings { Dispute }
import ./lone_cells { doubtful_titles, idle_titles, is_idle_title }
import ./number { DecimalMark, Number }
import ./records { Record, Tidy, is_open }
import ./report { Report, RowKind }
import ./totals { Check, Verdict }

pub type Trouble =
  | rivals(List<Cell>)
  | two_readings
  | marker_or_number
  | counted_twice
  | wrong_total
  | doubtful_title
  | idle_title
  | doubtful_note
  | unchecked_total
  | left_out
  | same_headings
  | not_a_number
  | unexplained_marker

// What each row that's listed for this trouble was taken for.
pub fn Trouble.row_kind(self) -> RowKind? {
  match self {
    :doubtful_title | :idle_title => :title
    :doubtful_note => :footnote
    else => none
  }
}

pub data Concern { trouble: Trouble, cells: List<Cell> }

pub spec fn is_listed(list: [Concern], trouble: Trouble, cell: Cell) -> Bool {
  any concern in list { concern.trouble == trouble and concern.cells.has(cell) }
}

spec fn could_be_two_numbers(report: Report, cell: Cell, notes: [Note]) -> Bool {
  text = report.sheet.text_at(cell)
  any first: DecimalMark {
    any second: DecimalMark {
      Figure(text, first, notes, brackets: report.brackets).reading is :number(a)
        and Figure(text, second, notes, brackets: report.brackets).reading is :number(b)
        and a.units != b.units
    }
  }
}

spec fn is_in_doubt(report: Report, cell: Cell, notes: [Note]) -> Bool {
  report.decimal_mark_by == :page
    and report.sheet.mark_at(cell).is_figure()
    and could_be_two_numbers(report, cell, notes)
}

spec fn may_be_a_loss(report: Report, cell: Cell, notes: [Note]) -> Bool {
  text = report.sheet.text_at(cell)
  report.brackets == :unasked
    and report.sheet.mark_at(cell).is_figure()
    and text.has('(')
    and report.figure_at(cell, notes).reading is not :number(_)
    and Figure(text, report.decimal_mark, notes, brackets: :numbers).reading is :number(_)
}

// The most serious come first.
pub fn concerns(report: Report, tidy: Tidy, checks: [Check]) -> List<Concern> {
  // A value is listed with its rivals for just as long as it's undecided.
  claim every dispute: Dispute {
    is_listed(result, :rivals(dispute.rivals), dispute.cell) == is_open(tidy.records, dispute)
  }

  // A figure that could be two numbers is listed for just as long as the decimal mark is a guess.
  claim every cell: Cell {
    is_listed(result, :two_readings, cell) == is_in_doubt(report, cell, tidy.notes)
  }

  // One in brackets that has no number, but could have, is listed until a person has said which.
  claim every cell: Cell {
    is_listed(result, :marker_or_number, cell) == may_be_a_loss(report, cell, tidy.notes)
  }

  // So is a plain title that heads nothing, until a person has said that it's a title.
  claim every cell: Cell {
    is_listed(result, :idle_title, cell)
      == (is_idle_title(report, tidy, cell) and report.settled_rows.get(cell.row) != :title)
  }

  // A total is listed unless it has passed, isn't a sum or has been accepted.
  claim every cell: Cell {
    is_listed(result, :wrong_total, cell) == any check in checks {
      check.cell == cell and check.verdict == :differs and not is_accepted(report, check)
    }
  }

  claim every cell: Cell {
    is_listed(result, :counted_twice, cell)
      == any check in checks { check.cell == cell and check.verdict == :counted_twice }
  }

  claim every cell: Cell {
    is_listed(result, :unchecked_total, cell) == any check in checks {
      check.cell == cell
        and check.verdict is not :agrees | :within_rounding | :differs | :counted_twice | :not_a_sum
        and not is_accepted(report, check)
    }
  }

  // So is a number that has no mark, since it's in no record and no total.
  claim every cell: Cell {
    figure = report.figure_at(cell, tidy.notes)
    is_listed(result, :left_out, cell)
      == (report.sheet.mark_at(cell) == :unmarked and figure.reading is :number(_))
  }

  twice = totals_with(report, checks, [:counted_twice])
  wrong = totals_with(report, checks, [:differs])
  unchecked = totals_with(report, checks, [:incomplete, :unstated, :no_parts])
  unread = tidy.records.filter(record => is_unread(report, tidy, record))
  unexplained =
    tidy.records.filter(record => record.markers.any(it => not is_explained(it, tidy.notes)))
  titles = unsettled(report, doubtful_titles(report.sheet, tidy), :title)
  idle = unsettled(report, idle_titles(report, tidy), :title)
  notes = report.first_drafted_note.map(top => doubtful_notes(report.sheet, top)) else []
  others: List<Concern> = [
    Concern { trouble: :two_readings, cells: with_two_readings(report, tidy.notes) },
    Concern { trouble: :marker_or_number, cells: markers_or_numbers(report, tidy.notes) },
    Concern { trouble: :counted_twice, cells: twice },
    Concern { trouble: :wrong_total, cells: wrong },
    Concern { trouble: :doubtful_title, cells: titles },
    Concern { trouble: :idle_title, cells: idle },
    Concern { trouble: :doubtful_note, cells: unsettled(report, notes, :footnote) },
    Concern { trouble: :unchecked_total, cells: unchecked },
    Concern { trouble: :left_out, cells: left_out(report, tidy) },
    Concern { trouble: :same_headings, cells: look_alikes(tidy) },
    Concern { trouble: :not_a_number, cells: unread.map(record => record.cell) },
    Concern { trouble: :unexplained_marker, cells: unexplained.map(record => record.cell) },
  ]

  after_disputes(tidy, others)
}

// Puts the undecided values first, and drops the concerns that have no cells.
fn after_disputes(tidy: Tidy, others: [Concern]) -> List<Concern> {
  proved require every other in others { other.trouble is not :rivals(_) }
  claim every dispute: Dispute {
    is_listed(result, :rivals(dispute.rivals), dispute.cell) == is_open(tidy.records, dispute)
  }

  claim every trouble: Trouble {
    every cell: Cell {
      trouble is :rivals(_) or is_listed(result, trouble, cell) == is_listed(others, trouble, cell)
    }
  }

  tidy.disputes().map((rivals, cells) => Concern { trouble: :rivals(rivals), cells })
    + others.filter(concern => not concern.cells.is_empty())
}

// The totals that have one of these verdicts, and haven't been accepted.
fn totals_with(report: Report, checks: [Check], verdicts: [Verdict]) -> List<Cell> {
  claim every cell: Cell {
    result.has(cell) == any check in checks {
      check.cell == cell and verdicts.has(check.verdict) and not is_accepted(report, check)
    }
  }

  checks.filter(it => verdicts.has(it.verdict) and not is_accepted(report, it)).map(it => it.cell)
}

fn unsettled(report: Report, cells: [Cell], kind: RowKind) -> List<Cell> {
  claim every cell: Cell {
    result.has(cell) == (cells.has(cell) and report.settled_rows.get(cell.row) != kind)
  }

  cells.filter(cell => report.settled_rows.get(cell.row) != kind)
}

fn with_two_readings(report: Report, notes: [Note]) -> List<Cell> {
  claim every cell: Cell { result.has(cell) == is_in_doubt(report, cell, notes) }

  if report.decimal_mark_by != :page { return [] }
  report.sheet.figures().filter(cell => two_readings(report, cell, notes) is not none)
}

// The number that a cell is read as, and a different one that the other decimal mark would give.
pub fn two_readings(report: Report, cell: Cell, notes: [Note]) -> (Number, Number)? {
  claim (result is not none) == could_be_two_numbers(report, cell, notes)

  (text, mark) = (report.sheet.text_at(cell), report.decimal_mark.other())
  other = try Figure(text, mark, notes, brackets: report.brackets).reading.as_number()
  now = try report.figure_at(cell, notes).reading.as_number()
  if now.units == other.units { none } else { (now, other) }
}

fn markers_or_numbers(report: Report, notes: [Note]) -> List<Cell> {
  claim every cell: Cell { result.has(cell) == may_be_a_loss(report, cell, notes) }

  if report.brackets != :unasked { return [] }
  report.sheet.figures().filter(cell => {
    text = report.sheet.text_at(cell)
    text.has('(')
      and report.figure_at(cell, notes).reading == :text
      and Figure(text, report.decimal_mark, notes, brackets: :numbers).reading != :text
  })
}

// A marker that stands in for a figure, such as "x" or "(1)", is meant to be there.
fn is_unread(report: Report, tidy: Tidy, record: Record) -> Bool {
  if record.reading != :text { return false }
  text = report.sheet.text_at(record.cell)
  not is_explained(text, tidy.notes) and not Label(text, tidy.notes).text.is_empty()
}

fn left_out(report: Report, tidy: Tidy) -> List<Cell> {
  claim every cell: Cell {
    figure = report.figure_at(cell, tidy.notes)
    result.has(cell) == (report.sheet.mark_at(cell) == :unmarked and figure.reading is :number(_))
  }

  report.sheet.cells_marked(:unmarked)
    .filter(cell => { report.figure_at(cell, tidy.notes).reading is :number(_) })
}

// In tidy data, a value's headings tell it from every other. An undecided one is flagged already.
fn look_alikes(tidy: Tidy) -> List<Cell> {
  var cells = Map<List<Text?>, List<Cell>>()
  for record in tidy.records {
    if not record.is_disputed() { cells.get_or_insert(record.headings, []).push(record.cell) }
  }

  cells.values().filter(alike => alike.size > 1).flatten()
}
