import ./helpers { addresses, head, paint, report_of, sheet_of }

test "a label is plainly a title if the next row with text starts further right" {
  found = LoneCells(sheet_of("| North\n" + each("|  Hull|1", "||Hull|1", "\n |\n|  Hull|1")))
  expect addresses(found.plain_titles) == "B1" and found.doubtful.is_empty()
}

test "a label is doubtful if the next row starts level with it or further left, or there's none" {
  found = LoneCells(sheet_of("| York\n" + each("| Rye|1", "|Rye|1", "    Rye||1", "")))
  expect addresses(found.doubtful) == "B1" and found.plain_titles.is_empty()
}

test "a label is queried whichever way it reaches other rows, but a column's heading isn't" {
  var report = report_of("|Visits\nHull|10\nYork\nRye|30")
  paint(edit report.sheet, "B2 B4", :value)
  head(edit report, "Measure", "B1", :down, :straight)
  head(edit report, "Group", "A3", each(:right, :down, :up), :onward)
  expect addresses(doubtful_titles(report.sheet, Tidy(report))) == "A3"
}
