import ../rules/cell { parse_ranges }
import ../rules/helpers { at, paint, report_of }
import ../rules/mark { Sum }
import ./outcomes { paths }
import ./spans { fit_spans }

// Marks each of `headings` in turn, before or after the values.
fn marked(text: Str, values: Str, headings: [Str], are_values_first: Bool = true) -> Report {
  var report = report_of(text)
  if are_values_first { paint(edit report.sheet, values, :value) }
  for ranges in headings { mark_headings(edit report, parse_ranges(ranges) else []) }
  paint(edit report.sheet, values, :value)
  fit_spans(edit report)
  report
}

test "stacked rows become levels, whatever is marked first" (are_values_first: Bool) {
  text = "|2024||2025\nPort|a|b|a\nWick|1|2|3"
  report = marked(text, "B3:D3", ["B1:D2", "A3"], are_values_first: are_values_first)
  expect paths(report) == ["2024 · a · Wick", "2024 · b · Wick", "2025 · a · Wick"]
  expect report.levels().map(level => level.name) == ["Year", "Level 2", "Port"]
}

test "indents become levels, and a row that isn't indented leaves the group above" {
  report = marked("North\n Isles\n  Wick|1\nSouth\n  Rye|2\nAbroad|3", "B3 B5:B6", ["A1:A6"])
  expect paths(report) == ["North · Isles · Wick", "South · Rye", "Abroad"]
}

test "a table that begins partway through a group still nests the groups after it" {
  text = " Isles\n  Wick|1\nNorth\n Coast\n  Rye|2\nSouth\n  Deal|3"
  report = marked(text, "B2 B5 B7", ["A1:A7"])
  expect paths(report).map(path => path.split_text(" · ").sorted().join(" "))
    == ["Isles Wick", "Coast North Rye", "Deal South"]
}

test "without indents, a label that has no figures begins a group" {
  report = marked("North\nWick|1\nSouth\nRye|2", "B2 B4", ["A1:A4"])
  expect paths(report) == ["North · Wick", "South · Rye"]
}

test "a row of missing figures leaves the groups above it, and begins none" {
  report = marked("North\n Isles\n  Wick|1\nAbroad\nSouth\n  Rye|2", "B3:B4 B6", ["A1:A6"])
  expect paths(report) == ["North · Isles · Wick", "Abroad", "South · Rye"]
}

test "a row of missing figures leaves the groups above it, even if the next label isn't marked" {
  report = marked("North\n Isles\n  Wick|1\nAbroad\nAt sea|2", "B3:B5", ["A1:A4"])
  expect paths(report)[1] == "Abroad" and not paths(report)[2].contains("Abroad")
}

test "a missing row's label shares a level with others of its indent, in any order of marking" {
  order = each(["A1", "A2", "A3", "A4", "A5"], ["A3", "A5", "A4", "A2", "A1"])
  report = marked("North\n Wick|1\nAbroad\nSouth\n Rye|2", "B2:B3 B5", order)
  expect paths(report) == ["North · Wick", "Abroad", "South · Rye"] and report.levels().size == 2
}

test "headings that are marked one at a time, or twice, make one level" {
  report = marked("a|b\n1|2\na|b\n3|4", "A2:B2 A4:B4", ["A1", "B1", "A1:B1", "A3:B3"])
  expect paths(report) == ["a", "b", "a", "b"] and report.levels().size == 1
}

test "an indented total joins its items' level, even if it's marked on its own" {
  text = "North\n Wick|1\nRye|2\n   Total|3"
  report = marked(text, "B2:B3", each(["A1:A3", "A4"], ["A4", "A1:A3"]))
  expect report.sheet.mark_at(at("A4")) == report.sheet.mark_at(at("A3"))
}

test "an indented row that's marked as a total needn't be called one, or add up" {
  var report = report_of("Hull|1\nRye|2\n  Net|9")
  paint(edit report.sheet, "B1:B2", :value)
  paint(edit report.sheet, "B3", :total(Sum { toward: :up }))
  mark_headings(edit report, parse_ranges("A1:A3") else [])
  expect report.levels().size == 1
}

test "labels of their own lines share a level, however they're marked" {
  order = each(["A1:A5"], ["A2", "A4", "A5"], ["A5", "A2", "A4"])
  report = marked("|Hull|1\nSubtotal||1\n|Rye|2\nSubtotal||2\nNet||3", "C1:C5", order + ["B1:B5"])
  expect paths(report) == ["Hull", "Subtotal", "Rye", "Subtotal", "Net"]
  expect report.levels().size == 2
}

test "headings may be centered, or come after their figures" {
  report = marked("|a||\n1|2|3|x\np|q|r", "A2:C2", ["A1:C1", "D2", "A3:C3"])
  expect paths(report) == ["a · x · p", "a · x · q", "a · x · r"]
}

test "amounts in the first column tell which way a heading faces, before they're marked" {
  expect paths(marked("Visits\n1\n2", "A2:A3", ["A1"], are_values_first: false))
    == ["Visits", "Visits"]
}
