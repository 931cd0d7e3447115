import ./flat { Flat }
import ./helpers { addresses, at, head, paint, report_of }
import ./cell { Direction }
import ./mark { Sum }
import ./records { Tidy }
import ./report { Report }
import ./totals { check_all }

fn figures(text: Str, rows: List<Index> = [], columns: List<Index> = []) -> Report {
  var report = Report {
    ..report_of(text),
    of_which: OfWhich { rows: Set.of(rows), columns: Set.of(columns) },
  }

  paint(edit report.sheet, "A1:Z9", :value)
  report
}

fn parts(report: Report) -> List<Text> { check_all(report, [], []).map(it => addresses(it.parts)) }

test "a whole is the nearest value or total that isn't in another “of which” line" {
  var report = figures("1\n9\n8\nx\n3\n2", rows: [0, 4, 5])
  paint(edit report.sheet, "A3", :total(Sum { toward: :up }))
  paint(edit report.sheet, "A4", :unmarked)
  expect ["A1", "A2", "A5", "A6"].map(it => addresses(report.wholes_of(at(it))))
    == ["", "", "A3", "A3"]
}

test "part_of comes last, with the whole above before the one to the left" {
  var report = figures("a|b\n9|4\n3|1", rows: [2], columns: [1])
  head(edit report, "part_of", "A1:B1", :down, :straight)
  lines = Flat(report, Tidy(report)).lines()
  expect lines.map(line => line[line.size - 1]) == ["part_of", "", "A2", "A2", "B2 A3"]
  expect lines[0][0] == "part_of 2"

  report.of_which = OfWhich {}
  columns = Flat(report, Tidy(report)).columns
  expect columns[0] == "part_of" and columns.last() == "table_notes"
}

test "a total passes over a blank or another total in an “of which” row, but adds along it" {
  var report = figures("5|4|9\n|1|1\n1|1|2\n5|4|9", rows: [1, 2])
  paint(edit report.sheet, "C1:C2", :total(Sum { toward: :left }))
  paint(edit report.sheet, "A3 A4:C4", :total(Sum { toward: :up }))
  expect parts(report) == ["A1 B1", "A2 B2", "A1", "A1", "B1", "C1"]
}

test "a value in an “of which” column doesn't hide that its row is one of subtotals" {
  var report = figures("5|1|5\n5|1|5\n7|2|7\n12|3|12", columns: [1])
  paint(edit report.sheet, "A2", :total(Sum { toward: :up }))
  paint(edit report.sheet, "C1:C3", :total(Sum { toward: :left }))
  paint(edit report.sheet, "C4", :total(Sum { toward: :up, rank: :total }))
  expect parts(report).last() == "C1 C3"
}

test "a total takes figures from “of which” lines only if it's in one and keeps to its heading" {
  (is_in_one, same_heading, expected) =
    each((true, true, "2 3 5"), (true, false, "1 3"), (false, true, "3"), (false, false, "1 3"))

  lines = each(Lines.rows, :columns)
  headings = ["All", "Women", "Women", "Men", "Women*", "Women"]
  (text, labels, toward, place) = match lines {
    :rows => (headings.map(it => "{it}|1").join("\n"), "A1:A6", Direction.right, "B6")
    :columns => (headings.join("|") + "\n1|1|1|1|1|1", "A1:F1", Direction.down, "F2")
  }

  var report = figures(text)
  head(edit report, "Sex", labels, toward, :straight)
  for line in [1, 3, 4] { report.of_which.set(lines, line, true) }
  report.of_which.set(lines, 5, is_in_one)
  paint(edit report.sheet, place, :total(Sum { toward: lines.backward(), same_heading }))
  expect check_all(report, [], [])[0].parts.map(it => "{it.line(lines) + 1}").join(" ") == expected
}

test "a total that adds “of which” lines stops at an earlier one with its heading" {
  var report = figures("All|Women|Women|All|Women|Women\n9|4|4|8|3|3", columns: [1, 2, 4, 5])
  head(edit report, "Sex", "A1:F1", :down, :straight)
  paint(edit report.sheet, "C2 F2", :total(Sum { toward: :left, same_heading: true }))
  expect parts(report) == ["B2", "E2"]
}

test "a total that adds “of which” lines is a subtotal of its column just if its own parts are" {
  var report = figures("All|Women|Women\n5|1|1\n5|1|1\n7|2|2\n12|3|3", columns: [1, 2])
  head(edit report, "Sex", "A1:C1", :down, :straight)
  paint(edit report.sheet, "C2:C4", :total(Sum { toward: :left, same_heading: true }))
  paint(edit report.sheet, "C5", :total(Sum { toward: :up, rank: :total }))
  (subtotal, expected) = each(("B3", "C2 C4"), ("A3", "C2 C3 C4"))
  paint(edit report.sheet, subtotal, :total(Sum { toward: :up }))
  expect parts(report).last() == expected
}
