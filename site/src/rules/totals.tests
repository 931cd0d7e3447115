import ./cell { Direction }
import ./helpers { addresses, at, head, paint, report_of }
import ./mark { Rank }

fn figures(text: Str) -> Report {
  var report = report_of(text)
  paint(edit report.sheet, "A1:Z99", :value)
  report
}

fn total(edit report: Report, ranges: Str, toward: Direction, rank: Rank = :subtotal) {
  paint(edit report.sheet, ranges, :total(Sum { toward, rank }))
}

fn checked(report: Report, address: Str) -> Check {
  check_all(report, report.levels(), []).first_where(it => it.cell == at(address))
    else panic("that isn't a total")
}

fn verdict_of(row: Str, is_rounded: Bool = false) -> Verdict {
  var report = Report { ..figures(row), is_rounded }
  total(edit report, "A1", :right)
  checked(report, "A1").verdict
}

test "sums are exact" {
  expect verdict_of("0.3|0.1|0.2") == :agrees
  expect verdict_of("1,000|1,250*|(250)") == :agrees
  expect verdict_of("0.31|0.1|0.2") == :differs
}

test "a sum and its difference are shown with every decimal that they need" {
  var report = figures("4|1|2.25")
  total(edit report, "A1", :right)
  found = checked(report, "A1")
  expect found.added?.plain() == "3.25" and found.difference()?.plain() == "0.75"
}

test "a blank part leaves a total unchecked, even if the rest add up" {
  expect verdict_of(each("5||5", "9||5", "5|..|5")) == :incomplete
  expect verdict_of("|0|0") == :unstated
  expect verdict_of("0") == :no_parts
}

test "rounding excuses half a last digit for each figure, and only if it's allowed" {
  expect verdict_of(each("3.2|1.0|1.0|1.0", "2.8|1.0|1.0|1.0"), is_rounded: true)
    == :within_rounding
  expect verdict_of(each("3.3|1.0|1.0|1.0", "2.7|1.0|1.0|1.0"), is_rounded: true) == :differs
  expect verdict_of("3.1|1.0|1.0|1.0") == :differs
}

test "a total passes over lesser ones, and stops at its equal" {
  var report = figures("1|2|3|4|4|7|5|5|5|12")
  total(edit report, "C1 E1 H1", :left)
  total(edit report, "F1 I1", :left, rank: :total)
  total(edit report, "J1", :left, rank: :grand_total)
  parts = check_all(report, [], []).map(it => addresses(it.parts))
  expect parts == ["A1 B1", "D1", "A1 B1 D1", "G1", "G1", "A1 B1 D1 G1"]
}

test "a subtotal keeps to its group, though the group before has no subtotal" {
  var report = figures("East|9\nNorth|1\n|2\n|3\n|12")
  head(edit report, "Region", "A1:A5", :right, :onward)
  total(edit report, "B4", :up)
  total(edit report, "B5", :up, rank: :total)
  expect addresses(checked(report, "B4").parts) == "B2 B3"
  expect addresses(checked(report, "B5").parts) == "B1 B2 B3"
}

test "a total at the head of a group keeps to it, but its own label is no group" {
  var report = figures("North|3\n|1\n|2\nEast|9\nAll|12")
  head(edit report, "Region", "A1:A5", :right, :onward)
  total(edit report, "B1", :down, rank: :total)
  total(edit report, "B5", :up, rank: each(Rank.total, :subtotal))
  expect addresses(checked(report, "B1").parts) == "B2 B3"
  expect addresses(checked(report, "B5").parts) == "B2 B3 B4"
}

test "a total can take just the figures that are headed as it is" {
  var report = figures("Men|Women|Men|Women*|Men|Women\n1|2|10|20|11|22")
  head(edit report, "Sex", "A1:F1", :down, :straight)
  paint(edit report.sheet, "E2:F2", :total(Sum { toward: :left, same_heading: true }))
  expect check_all(report, [], []).map(it => addresses(it.parts)) == ["A2 C2", "B2 D2"]
}

test "nothing counts twice, whichever way the crossings are marked" (
  a: i16,
  b: i16,
  c: i16,
  d: i16,
) {
  rows = [
    (Int(a), Int(b)),
    (Int(a), Int(b)),
    (Int(c), Int(d)),
    (Int(c), Int(d)),
    (Int(a) + c, Int(b) + d),
  ]
  var report = figures(rows.map(((x, y)) => "{x}|{y}|{x + y}").join("\n"))
  total(edit report, "A2:C2 A4:C4", :up)
  total(edit report, "A5:C5", :up, rank: :total)
  total(edit report, "C1 C3 " + each("", "C2", "C2 C4", "C5", "C2 C4 C5"), :left)
  expect check_all(report, [], []).all(it => it.verdict == :agrees)
}

test "the largest figures can be added up in the longest table" {
  var report = report_of("-999999999999999.9\n" + "999999999999999.9\n".repeat(19_999))
  paint(edit report.sheet, "A2:A20000", :value)
  total(edit report, "A1", :down)
  expect checked(report, "A1").difference()?.plain() == "-19999999999999998000.0"
}
