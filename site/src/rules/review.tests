import ./helpers { addresses, head, paint, report_of }

fn listed(report: Report, trouble: Trouble) -> Text {
  found = concerns(report, Tidy(report), []).filter(concern => concern.trouble == trouble)
  addresses(found.flat_map(concern => concern.cells))
}

test "values with the same headings are listed, however many there are" {
  var report = report_of("a|a|a|b|c|c\n1|2|3|4|5|6")
  head(edit report, "Kind", "A1:F1", :down, :straight)
  paint(edit report.sheet, "A2:F2", :value)
  expect listed(report, :same_headings) == "A2 B2 C2 E2 F2"
}

test "a value is listed if any one of its markers has no note" {
  var report = report_of("1*|2*†|3†*\n* Estimated")
  paint(edit report.sheet, "A1:C1", :value)
  paint(edit report.sheet, "A2", :footnote)
  expect listed(report, :unexplained_marker) == "B1 C1"
}
