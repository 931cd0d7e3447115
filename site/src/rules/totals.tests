import ./cell { Direction }
import ./helpers { addresses, at, choose, head, paint, report_of }
import ./mark { Mark, Rank }

fn figures(text: Str) -> Report {
  var report = report_of(text)
  paint(edit report.sheet, "A1:Z99", :value)
  report
}

fn total(edit report: Report, ranges: Str, toward: Direction, rank: Rank = :subtotal) {
  paint(edit report.sheet, ranges, :total(Sum { toward, rank }))
}

fn checked(report: Report, address: Str) -> Check {
  check_all(report, report.levels(), []).first_where(it => it.cell == at(address))
    else panic("that isn't a total")
}

fn verdict_of(row: Str, is_rounded: Bool = false) -> Verdict {
  var report = Report { ..figures(row), is_rounded }
  total(edit report, "A1", :right)
  checked(report, "A1").verdict
}

test "sums are exact" {
  expect verdict_of("0.3|0.1|0.2") == :agrees
  expect verdict_of("1,000|1,250*|(250)") == :agrees
  expect verdict_of("0.31|0.1|0.2") == :differs
}

test "a sum and its difference are shown with every decimal that they need" {
  var report = figures("4|1|2.25")
  total(edit report, "A1", :right)
  found = checked(report, "A1")
  expect found.added?.plain() == "3.25" and found.difference()?.plain() == "0.75"
}

test "a blank part leaves a total unchecked, even if the rest add up" {
  expect verdict_of(each("5||5", "9||5", "5|..|5")) == :incomplete
  expect verdict_of("|0|0") == :unstated
  expect verdict_of("0") == :no_parts
}

test "rounding excuses half a last digit for each figure, and only if it's allowed" {
  expect verdict_of(each("3.2|1.0|1.0|1.0", "2.8|1.0|1.0|1.0"), is_rounded: true)
    == :within_rounding
  expect verdict_of(each("3.3|1.0|1.0|1.0", "2.7|1.0|1.0|1.0"), is_rounded: true) == :differs
  expect verdict_of("3.1|1.0|1.0|1.0") == :differs
}

test "a total passes over lesser ones, and stops at its equal" {
  var report = figures("1|2|3|4|4|7|5|5|5|12")
  total(edit report, "C1 E1 H1", :left)
  total(edit report, "F1 I1", :left, rank: :total)
  total(edit report, "J1", :left, rank: :grand_total)
  parts = check_all(report, [], []).map(it => addresses(it.parts))
  expect parts == ["A1 B1", "D1", "A1 B1 D1", "G1", "G1", "A1 B1 D1 G1"]
}

test "a subtotal keeps to its group, though the group before has no subtotal" {
  var report = figures("East|9\nNorth|1\n|2\n|3\n|12")
  head(edit report, "Region", "A1:A5", :right, :onward)
  total(edit report, "B4", :up)
  total(edit report, "B5", :up, rank: :total)
  expect addresses(checked(report, "B4").parts) == "B2 B3"
  expect addresses(checked(report, "B5").parts) == "B1 B2 B3"
}

test "a total at the head of a group keeps to it, but its own label is no group" {
  var report = figures("North|3\n|1\n|2\nEast|9\nAll|12")
  head(edit report, "Region", "A1:A5", :right, :onward)
  total(edit report, "B1", :down, rank: :total)
  total(edit report, "B5", :up, rank: each(Rank.total, :subtotal))
  expect addresses(checked(report, "B1").parts) == "B2 B3"
  expect addresses(checked(report, "B5").parts) == "B2 B3 B4"
}

test "a total can take just the figures that are headed as it is" {
  var report = figures("Men|Women|Men|Women*|Men|Women\n1|2|10|20|11|22")
  head(edit report, "Sex", "A1:F1", :down, :straight)
  paint(edit report.sheet, "E2:F2", :total(Sum { toward: :left, same_heading: true }))
  expect check_all(report, [], []).map(it => addresses(it.parts)) == ["A2 C2", "B2 D2"]
}

test "nothing counts twice, whichever way the crossings are marked" (
  a: i16,
  b: i16,
  c: i16,
  d: i16,
) {
  rows = [
    (Int(a), Int(b)),
    (Int(a), Int(b)),
    (Int(c), Int(d)),
    (Int(c), Int(d)),
    (Int(a) + c, Int(b) + d),
  ]
  var report = figures(rows.map(((x, y)) => "{x}|{y}|{x + y}").join("\n"))
  total(edit report, "A2:C2 A4:C4", :up)
  total(edit report, "A5:C5", :up, rank: :total)
  total(edit report, "C1 C3 " + each("", "C2", "C2 C4", "C5", "C2 C4 C5"), :left)
  expect check_all(report, [], []).all(it => it.verdict == :agrees)
}

test "the largest figures can be added up in the longest table" {
  var report = report_of("-999999999999999.9\n" + "999999999999999.9\n".repeat(19_999))
  paint(edit report.sheet, "A2:A20000", :value)
  total(edit report, "A1", :down)
  expect checked(report, "A1").difference()?.plain() == "-19999999999999998000.0"
}

test "chosen rows may be above or below, and each total takes them in its own column" {
  var report = figures("9|90\n7|7\n5|51\n4|40")
  choose(edit report, "A3:B3", :rows, "A1", less: "A4")
  (first, second) = (checked(report, "A3"), checked(report, "B3"))
  expect first.verdict == :agrees and addresses(first.parts) == "A1 A4"
  expect addresses(second.parts) == "B1 B4" and addresses(second.subtracted) == "B4"
  expect second.verdict == :differs and second.difference()?.plain() == "1"
}

test "a chosen part that's a total is taken as it's printed, and a loss is subtracted as one" {
  var report = figures("1|2|4|(3)|7")
  total(edit report, "C1", :left)
  choose(edit report, "E1", :columns, "C1", less: "D1")
  expect checked(report, "C1").verdict == :differs and checked(report, "E1").verdict == :agrees
}

test "a chosen part is missing if it has no number, or is neither a value nor a total" {
  (text, mark) = each(("", Mark.value), ("..", :value), ("0", :unmarked), ("0", :footnote))
  var report = figures("5|{text}|5")
  paint(edit report.sheet, "B1", mark)
  choose(edit report, "C1", :columns, "A1", less: "B1")
  expect checked(report, "C1").verdict == :incomplete
  expect addresses(checked(report, "C1").gaps) == "B1"
}

test "rounding counts the parts that are subtracted too" {
  (stated, verdict) = each((9, Verdict.within_rounding), (5, :within_rounding), (10, :differs))
  var report = Report { ..figures("10|1|2|{stated}"), is_rounded: true }
  choose(edit report, "D1", :columns, "A1", less: "B1:C1")
  expect checked(report, "D1").verdict == verdict
}

test "to an ordinary total, one with chosen columns is a total of its row" {
  var report = figures("5|1|4\n7|2|5\n12|3|9")
  choose(edit report, "C1:C2", :columns, "A1", less: "B1")
  total(edit report, "C3", :up)
  expect addresses(checked(report, "C3").parts) == "C1 C2"
}
