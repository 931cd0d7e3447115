import ./helpers { at, choose, paint, report_of }
import ./mark { Sum }
import ./totals { check_all }

fn checks_of(report: Report) -> List<Check> { check_all(report, [], []) }

fn accepted(report: Report) -> List<Text> {
  checks_of(report).filter(it => is_accepted(report, it)).map(it => it.cell.address())
}

// E1 is A1 less B1, and is out by one. C1 has the same number as B1, and D1 is zero.
fn marked(text: Str) -> Report {
  var report = report_of(text)
  paint(edit report.sheet, "A1:D1", :value)
  choose(edit report, "E1", :columns, "A1 D1", less: "B1")
  report
}

fn with_acceptance() -> Report {
  var report = marked("5|2|2|0|4")
  accept(edit report, checks_of(report))
  expect accepted(report) == ["E1"]
  report
}

test "an acceptance covers no other numbers, even if they're out by as much" {
  text = each("5|2|2|0|5", "6|3|2|0|4", "5|2|2||4", "5|2|2|0|")
  expect accepted(Report { ..marked(text), acceptances: with_acceptance().acceptances }).is_empty()
}

test "an acceptance covers no other parts or signs, even if they come to the same" {
  var report = with_acceptance()
  (added, less) = each(("A1 D1", "C1"), ("A1", "B1"), ("A1", "B1 D1"))
  choose(edit report, "E1", :columns, added, less: less)
  expect accepted(report).is_empty()

  // It doesn't come back with them.
  drop_lapsed(edit report)
  choose(edit report, "E1", :columns, "A1 D1", less: "B1")
  expect accepted(report).is_empty()
}

test "an acceptance outlasts a change to anything but its figures" {
  var report = Report { ..with_acceptance(), origin: at("C9"), is_rounded: each(true, false) }
  paint(edit report.sheet, "C1", :unmarked)
  drop_lapsed(edit report)
  expect accepted(report) == ["E1"]
}

test "an acceptance doesn't cover a total that comes to count a value twice, with the same parts" {
  var report = with_acceptance()
  choose(edit report, "D1", :columns, "A1")
  drop_lapsed(edit report)
  expect checks_of(report)[1].verdict == :counted_twice and accepted(report).is_empty()
}

test "only a total that differs or can't be checked is accepted, and each keeps its verdict" {
  var report = report_of("1|1|2|2||1|1|1|1")
  paint(edit report.sheet, "A1", :value)
  choose(edit report, "B1:C1 E1", :columns, "A1")
  choose(edit report, "D1", :columns, "A1:B1")
  choose(edit report, "F1", :columns, "E1")
  choose(edit report, "G1:H1", :columns, "")
  paint(edit report.sheet, "I1", :total(Sum { toward: :left, makeup: :not_a_sum }))
  before = checks_of(report)
  accept(edit report, before)
  expect accepted(report) == ["C1", "E1", "F1", "G1", "H1"] and checks_of(report) == before

  withdraw(edit report, [at("G1")])
  paint(edit report.sheet, "H1", :total(Sum { toward: :left, makeup: :not_a_sum }))
  paint(edit report.sheet, "F1", :value)
  drop_lapsed(edit report)
  expect report.acceptances.keys().sorted() == [at("C1"), at("E1")]
}
