import ../rules/helpers { at, paint }
import ./outcomes { checks_in, drafted, records_in, sum_line }

// Each record, and each total's parts and verdict, once a row is said to be figures.
fn answered(start: Report, label: Str) -> List<Text> {
  var report = copy start
  mark_row_of_figures(edit report, at(label).row)
  records_in(report) + checks_in(report).map(it => "{sum_line(it)} {it.verdict.name}")
}

test "a new row of figures gets a total in a column of totals" {
  report = drafted("|a|b|Total\nHull|1|2|3\nYork\nRye|3|4|7\nTotal|4|6|10")
  found = answered(report, "A3")
  expect found.filter(it => it.contains("York")) == ["B3 a · York", "C3 b · York"]
  expect found.filter(it => it.starts_with("D"))
    == ["D2 = B2 C2 agrees", "D3 = B3 C3 unstated", "D4 = B4 C4 agrees", "D5 = D2 D3 D4 incomplete"]
}

test "a total that was turned round to get past a title adds it, once it's a row of figures" {
  report = drafted("|May\nHull|10\nYork\nRye|30\nTotal|40\nDeal|15\nLooe|25")
  expect report.sheet.mark_at(at("B5")).sum()?.toward == :down
  expect answered(report, "A3").last() == "B5 = B2 B3 B4 incomplete"
}

test "a new row of figures leaves alone a sum that a person chose" {
  var report = drafted("|May\nHull|10\nYork\nRye|30\nTotal|40\nDeal|15\nLooe|25")
  paint(edit report.sheet, "B5", :total(Sum { toward: :down }))
  expect answered(report, "A3").last() == "B5 = B6 B7 agrees"
}

test "a last row leaves the groups that its indent leaves, and no others" {
  groups = "|May\nNorth\n Isles\n  Wick|1\n\n"
  missing = each("", "|closed", "|shut in 2024")
  expect answered(drafted("{groups}Abroad{missing}"), "A6")[1] == "B6 May · Abroad"
  expect answered(drafted("{groups} Coast{missing}"), "A6")[1] == "B6 May · North · Coast"
  expect answered(drafted("{groups}  Rye{missing}"), "A6")[1] == "B6 May · North · Isles · Rye"
}

test "each label of a new row of figures joins its own column's level" {
  report = drafted("Site|Team|May\nHull|Day|1\n\nRye|Night|closed")
  expect answered(report, "A4") == ["C2 May · Hull · Day", "C4 May · Rye · Night"]
}

test "a column that was unmarked stays out of a new row of figures" {
  var report = drafted("|May|June\nHull|1|2\n\nRye|closed|closed")
  paint(edit report.sheet, "B1:B2", :unmarked)
  expect answered(report, "A4") == ["C2 June · Hull", "C4 June · Rye"]
}

test "a new row of figures is headed by its label, even if no other row has one" {
  var report = drafted("|May\nHull|1\n\nRye|closed")
  paint(edit report.sheet, "A2", :unmarked)
  expect answered(report, "A4") == ["B2 May", "B4 May · Rye"]
}
