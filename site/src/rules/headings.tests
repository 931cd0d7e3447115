import ./helpers { at, cells_in, head, report_of }
import ./report { Report }

// The headings of each cell, with "-" for none and "?" between rivals.
fn governing(report: Report, ranges: Str) -> List<Text> {
  cells_in(ranges).map(cell => {
    rulings(report.levels(), cell, report.decisions)
      .map(ruling => describe(report, ruling))
      .join(" ")
  })
}

fn describe(report: Report, ruling: Ruling) -> Text {
  match ruling {
    :unclaimed => "-"
    :sole(cell) | :decided(cell, _) => report.sheet.text_at(cell)
    :disputed(rivals) => rivals.map(cell => "{report.sheet.text_at(cell)}").join("?")
  }
}

test "a stacked heading spreads over the blanks beside it, as far as the next" {
  var report = report_of("|2024||2025\n|a|b|a|b\nx|1|2|3|4")
  head(edit report, "Half", "B2:E2", :down, :straight)
  head(edit report, "Year", "B1:E1", :down, :onward)
  expect governing(report, "A3:E3") == ["- -", "2024 a", "2024 b", "2025 a", "2025 b"]
}

test "headings can stand below or to the right, and spread backward" {
  var report = report_of("1|2|\n3|4|x\n5|6|y\na|b\n7|8|9|0")
  head(edit report, "Row", "C1:C3", :left, :backward)
  head(edit report, "Column", "A4:B4", :up, :straight)
  expect governing(report, "A1 B2 A3 A5 D3") == ["x a", "x b", "y a", "- -", "- -"]
}

test "an inner group ends where the next outer one begins, unless it isn't nested" {
  var report = report_of("North\n Isles\n  Wick|1\nSouth\n  Rye|2")
  head(edit report, "District", "A2", :right, :onward)
  head(edit report, "Region", "A1 A4", :right, :onward)
  expect governing(report, "B3 B5") == ["North Isles", "South -"]
  report.level_settings[1].is_nested = false
  expect governing(report, "B5") == ["South Isles"]
}

type Depth = Int where 0 <= it < 3

// Each title has one row under it. Titles start further right by an indent or by a column.
test "a row is in the groups that are open above it, whichever comes first" (depths: List<Depth>) {
  step = each(" ", "|")
  titles = depths.first_items(6)
  lines = List.filled_by(titles.size, i => "{step.repeat(titles[i])}T{i}\n{step.repeat(3)}x|1\n")
  var report = report_of(lines.join("") + "end")
  for i, depth in titles {
    title = Cell { row: 2 * i, column: if step == "|" { depth } else { 0 } }
    head(edit report, "Depth {depth}", title.address(), :right, :onward)
  }

  var open = List<(Depth, Text)>()
  for i, depth in titles {
    open.retain(it => it.0 < depth)
    open.push((depth, "T{i}"))
    found = governing(report, "E{2 * i + 2}")[0]
    expect found.words().list().filter(it => it != "-").map(it => "{it}") == open.map(it => it.1)
  }
}

test "a centered title is still outer to the groups that come after it" {
  var report = report_of("    Men\nNorth\n Wick|1\nSouth\n Rye|2\n    Women\n Deal|3")
  head(edit report, "Sex", "A1 A6", :right, :onward)
  head(edit report, "Region", "A2 A4", :right, :onward)
  expect governing(report, "B3 B5 B7") == ["Men North", "Men South", "Women -"]
}

test "a lower panel's headings hide those of the panel above" {
  var report = report_of("a|b\n1|2\nc|d\n3|4")
  head(edit report, "Column", "A1:B1 A3:B3", :down, :straight)
  expect governing(report, "A2:B2 A4:B4") == ["a", "b", "c", "d"]
}

test "headings are rivals if one is nearer by rows and the other by columns" {
  var report = report_of("a|b\n1|2\nc\n3|4")
  head(edit report, "Column", "A1:B1 A3", :down, :onward)
  expect governing(report, "A4:B4") == ["c", "b?c"]
}

test "headings that come from different sides are rivals, however near one is" {
  var report = report_of("x|||1|y")
  head(edit report, "Row", "A1", :right, :straight)
  head(edit report, "Row", "E1", :left, :straight)
  expect governing(report, "D1") == ["x?y"]
}

test "a decision settles one tie, and lapses when the rivals change" {
  var report = report_of("|a||b|\n1|2|3|4|5\n1|2|3|4|5\n||c")
  head(edit report, "Group", "A1:E1", :down, :both_ways)
  expect governing(report, "A2:E2") == ["a", "a", "a?b", "b", "b"]
  report.decisions[Dispute { cell: at("C2"), rivals: cells_in("B1 D1") }] = at("D1")
  expect governing(report, "C2:C3") == ["b", "a?b"]
  head(edit report, "Group", "C4", :up, :straight)
  expect governing(report, "C2") == ["a?b?c"]
}

type Small = Int where 0 <= it < 4
data Placed { row: Small, column: Small, reach: Reach }

// This turns the table so that the heading faces down, and gives a cell's rows below it and columns
// to its right.
fn turned(heading: Heading, cell: Cell) -> (Int, Int) {
  (rows, columns) = (cell.row - heading.cell.row, cell.column - heading.cell.column)
  [(rows, columns), (columns, rows), (-rows, columns), (-columns, rows)][Int(heading.reach.toward)]
}

fn model_claimants(headings: [Heading], cell: Cell) -> List<Cell> {
  reaching = headings.filter(it => {
    (below, right) = turned(it, cell)
    below >= 0 and [right == 0, right >= 0, right <= 0, true][Int(it.reach.spread)]
  })

  unbeaten = reaching.filter(it => reaching.all(other => {
    ((a, b), (c, d)) = (turned(it, cell), turned(other, cell))
    other.reach.toward != it.reach.toward or a < c or b * b < d * d or (a, b * b) == (c, d * d)
  }))

  unbeaten.map(it => it.cell)
}

test "from the marks to the rulings, headings match a plain model" (placed: List<Placed>) {
  var report = report_of("x|x|x|x\n".repeat(4)), headings = Map<Cell, Heading>()
  for it in placed {
    cell = Cell { row: it.row, column: it.column }
    report.sheet.set_mark(cell, :heading(1, it.reach))
    headings[cell] = Heading { cell, reach: it.reach }
  }

  for cell in report.sheet.cells_marked(:unmarked) {
    expected: Ruling = match model_claimants(headings.values(), cell).sorted() {
      [] => :unclaimed
      [only] => :sole(only)
      rivals => :disputed(rivals)
    }

    expect (rulings(report.levels(), cell, Map()).first() else :unclaimed) == expected
  }
}
