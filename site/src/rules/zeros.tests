import ./footnotes { notes_in }
import ./helpers { cells_in, choose, paint, report_of }
import ./mark { Mark, Sum }
import ./records { Tidy }
import ./review { concerns }
import ./totals { Verdict, check_all }

// A row of values over some notes.
fn values(row: Str) -> Report {
  var report = report_of("{row}\n* Waived\n(1) Revised\na Estimated\n– Nil or negligible")
  paint(edit report.sheet, "A1:Z1", :value)
  paint(edit report.sheet, "A2:A5", :footnote)
  report
}

fn choose_at(edit report: Report, ranges: Str) {
  notes = notes_in(report.sheet)
  read_as_zero(edit report, cells_in(ranges), notes)
}

fn numbers(report: Report) -> List<Text> {
  Tidy(report).records.map(record => record.reading.as_number()?.plain() else "")
}

test "a symbol is the same with any markers and in any case, but each dash is its own" {
  var report = values("—*|—|—(1)|—a|—²|— †|–|-|−|NÉANT*|néant|nil")
  choose_at(edit report, "A1 J1")
  expect report.zero_symbols.keys() == ["—", "néant"]
  expect numbers(report) == ["0", "0", "0", "0", "0", "0", "", "", "", "0", "0", ""]
}

test "a blank, a lone marker, a number and anything with a digit have no symbol" {
  var report = values(each("", "*", "(1)", "(a)", "-3", "<5", "<5*", "—(2)", "½", "٣", "５") + "|7")
  before = numbers(report)
  choose_at(edit report, "A1:B5")
  expect report.zero_symbols.is_empty() and numbers(report) == before
}

test "only values and totals give symbols, and a dash with no mark isn't listed as a number" {
  var report = values("—|nil|..|—")
  paint(edit report.sheet, "A1", :total(Sum { toward: :right }))
  paint(edit report.sheet, "B1 D1", each(Mark.unmarked, :footnote))
  choose_at(edit report, "A1:D5")
  expect report.zero_symbols.keys() == ["—", ".."]
  expect concerns(report, Tidy(report), []).is_empty()
}

test "a dash that a note explains can be chosen, and still points to that note" {
  var report = values("–")
  choose_at(edit report, "A1")
  tidy = Tidy(report)
  expect numbers(report) == ["0"]
  expect tidy.notes_for(tidy.records[0]).map(note => note.text) == ["– Nil or negligible"]
}

test "a symbol's zero adds nothing to the allowance for rounding, as a part or as the total" {
  (row, verdict) = each(
    ("3.6|1.2|—|2.3", Verdict.within_rounding),
    ("3.7|1.2|—|2.3", :differs),
    ("3.7|1.2|0|2.3", :within_rounding),
    ("—|1.2|—|1.1", :within_rounding),
    ("—|1.2|—|1.0", :differs),
    ("—|—|—|—", :agrees),
    ("—|—||—", :incomplete),
  )

  var report = Report { ..values(row), is_rounded: true, zero_symbols: Set.of(["—"]) }
  if row.starts_with("—") {
    choose(edit report, "A1", :columns, "B1", less: "C1:D1")
  } else {
    paint(edit report.sheet, "A1", :total(Sum { toward: :right }))
  }

  expect check_all(report, [], [])[0].verdict == verdict
}

// Each way to fill a cell, its own number, and the symbol that a reader would say it has.
table Filling | text: Str | number: Str | symbol: Str {
  blank       | ""        | ""          | ""
  long_dash   | "—"       | ""          | "long dash"
  noted_dash  | "—*"      | ""          | "long dash"
  short_dash  | "–"       | ""          | "short dash"
  hyphen      | "-"       | ""          | "hyphen"
  lower_nil   | "nil"     | ""          | "nil"
  upper_nil   | "NIL (1)" | ""          | "nil"
  marker      | "*"       | ""          | ""
  bound       | "<5"      | ""          | ""
  loss        | "–4"      | "-4"        | ""
  noted_zero  | "0.0*"    | "0.0"       | ""
}

test "just the cells with a selected cell's symbol become zeros" (drawn: List<(Filling, Bool)>) {
  cells = drawn.first_items(12) + [(Filling.loss, true)]
  var report = values(cells.map(it => "{it.0.text}").join("|"))
  before = Tidy(report).records
  for column, (_, is_selected) in cells {
    if is_selected { choose_at(edit report, Cell { row: 0, column }.address()) }
  }

  expect numbers(report) == cells.map(((it, _)) => {
    is_zero =
      not it.symbol.is_empty() and cells.any(other => other.1 and other.0.symbol == it.symbol)
    if is_zero { "0" } else { "{it.number}" }
  })

  expect Tidy(report).records.map(it => (it.cell, it.markers))
    == before.map(it => (it.cell, it.markers))
}
