import ./flat { Flat }
import ./helpers { addresses, at, head, paint, report_of }
import ./mark { Sum }
import ./records { Tidy }
import ./report { Report }
import ./totals { check_all }

fn figures(text: Str, rows: List<Index> = [], columns: List<Index> = []) -> Report {
  var report = Report {
    ..report_of(text),
    of_which: OfWhich { rows: Set.of(rows), columns: Set.of(columns) },
  }

  paint(edit report.sheet, "A1:Z9", :value)
  report
}

fn parts(report: Report) -> List<Text> { check_all(report, [], []).map(it => addresses(it.parts)) }

test "a whole is the nearest value or total that isn't in another such line" {
  var report = figures("1\n9\n8\nx\n3\n2", rows: [0, 4, 5])
  paint(edit report.sheet, "A3", :total(Sum { toward: :up }))
  paint(edit report.sheet, "A4", :unmarked)
  expect ["A1", "A2", "A5", "A6"].map(it => addresses(report.wholes_of(at(it))))
    == ["", "", "A3", "A3"]
}

test "part_of comes last, with the whole above before the one to the left" {
  var report = figures("a|b\n9|4\n3|1", rows: [2], columns: [1])
  head(edit report, "part_of", "A1:B1", :down, :straight)
  lines = Flat(report, Tidy(report)).lines()
  expect lines.map(line => line[line.size - 1]) == ["part_of", "", "A2", "A2", "B2 A3"]
  expect lines[0][0] == "part_of 2"

  report.of_which = OfWhich {}
  columns = Flat(report, Tidy(report)).columns
  expect columns[0] == "part_of" and columns.last() == "table_notes"
}

test "a total passes over a blank or another total in such a row, but adds along it" {
  var report = figures("5|4|9\n|1|1\n1|1|2\n5|4|9", rows: [1, 2])
  paint(edit report.sheet, "C1:C2", :total(Sum { toward: :left }))
  paint(edit report.sheet, "A3 A4:C4", :total(Sum { toward: :up }))
  expect parts(report) == ["A1 B1", "A2 B2", "A1", "A1", "B1", "C1"]
}

test "a value in such a column doesn't hide that its row is one of subtotals" {
  var report = figures("5|1|5\n5|1|5\n7|2|7\n12|3|12", columns: [1])
  paint(edit report.sheet, "A2", :total(Sum { toward: :up }))
  paint(edit report.sheet, "C1:C3", :total(Sum { toward: :left }))
  paint(edit report.sheet, "C4", :total(Sum { toward: :up, rank: :total }))
  expect parts(report).last() == "C1 C3"
}
