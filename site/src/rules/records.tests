import ./helpers { addresses, at, head, paint, report_of }
import ./mark { Sum }

fn landings() -> Report {
  var report = report_of("""
    Port|2024|2025ᵖ
    Wick*|1,200|
    Rye|x|0*
    Total|1,200|0
    * Estimated
    p Provisional
    x Withheld
    Source: harbor books
    """)
  head(edit report, "Year", "B1:C1", :down, :straight)
  head(edit report, "Port", "A2:A4", :right, :straight)
  paint(edit report.sheet, "B2:C4", :value)
  paint(edit report.sheet, "B4:C4", :total(Sum { toward: :up }))
  paint(edit report.sheet, "A5:A8", :footnote)
  report
}

test "values have records, and totals don't" {
  tidy = Tidy(landings())
  expect addresses(tidy.records.map(record => record.cell)) == "B2 C2 B3 C3"
  expect tidy.record_at(at("C2"))?.path() == "2025 · Wick"
  expect tidy.record_at(at(each("A1", "A3", "B4"))) is none
}

test "a blank, a withheld figure and a zero are three different things" {
  readings = Tidy(landings()).records.map(record => record.reading)
  expect readings[1] == :blank and readings[2] == :text
  expect readings.filter_map(reading => reading.as_number()?.plain()) == ["1200", "0"]
}

test "a record has its own footnotes and its headings', and the rest are the table's" {
  tidy = Tidy(landings())
  notes = tidy.records.map(record => addresses(tidy.notes_for(record).map(note => note.cell)))
  expect notes == ["A5", "A5 A6", "A7", "A5 A6"]
  expect tidy.table_notes().map(note => note.text) == ["Source: harbor books"]
}

test "(1) is minus one, unless a note is written that way" {
  var report = report_of("(1)|(2)\n(1) Too few to count\n2 Revised")
  paint(edit report.sheet, "A1:B1", :value)
  paint(edit report.sheet, "A2:A3", :footnote)
  records = Tidy(report).records
  expect records[0].reading == :text and records[0].markers == ["1"]
  expect records[1].reading.as_number()?.plain() == "-2"
}

test "once (1) is said to be a number, it's still a marker after a figure, and so is (a)" {
  var report = report_of("(1)|(1)*|5 (1)|(a)\n(1) Revised\n(a) Withheld")
  paint(edit report.sheet, "A1:D1", :value)
  paint(edit report.sheet, "A2:A3", :footnote)
  report.brackets = :numbers
  read = Tidy(report).records
    .map(it => "{it.reading.as_number()?.plain() else ""}|{it.markers.join("")}")
  expect read == ["-1|", "-1|*", "5|1", "|a"]
}

test "a heading that looks like nothing but a marker keeps its text" {
  var report = report_of("(1)|(2)|*\n4|5|6\n1 Estimated")
  head(edit report, "Model", "A1:C1", :down, :straight)
  paint(edit report.sheet, "A2:C2", :value)
  paint(edit report.sheet, "A3", :footnote)
  expect Tidy(report).records.map(record => record.path()) == ["(1)", "(2)", "*"]
}
