import ./cell { Direction, Lines }
import ./helpers { cells_in, choose, paint, report_of }
import ./mark { Sum }
import ./report { Report }
import ./totals { check_all }

fn ones(count: Int) -> Report {
  var report = report_of("1\n".repeat(count))
  paint(edit report.sheet, "A1:A{count}", :value)
  report
}

// Each total that's counted twice, and the figure at fault.
fn faults(report: Report) -> List<Text> {
  check_all(report, [], []).filter(it => it.verdict == :counted_twice).map(it => {
    fault = it.fault else panic("it has no fault")
    "{it.cell.address()}: {fault.figure.address()}{if fault.is_circular { " again" } else { "" }}"
  })
}

test "a value may not be subtracted twice, but may be added back" {
  var report = ones(6)
  choose(edit report, "A3", :rows, "A1", less: "A2")
  choose(edit report, "A4", :rows, "A3", less: "A2")
  choose(edit report, "A5", :rows, "A2 A3")
  choose(edit report, "A6", :rows, "A2 A4")
  expect faults(report) == ["A4: A2"]
}

test "a total that leads into a circle names a figure on it, even if the signs cancel" {
  var report = ones(4)
  choose(edit report, "A1", :rows, "A2")
  choose(edit report, "A2", :rows, "A3")
  choose(edit report, "A3", :rows, "A2")
  choose(edit report, "A4", :rows, "A2", less: "A3")
  expect faults(report) == ["A1: A2 again", "A2: A2 again", "A3: A3 again", "A4: A2 again"]
}

test "following stops at a total that isn't a sum, which may itself be counted twice" {
  var report = ones(4)
  paint(edit report.sheet, "A2", :total(Sum { toward: :up, makeup: :not_a_sum }))
  choose(edit report, "A3", :rows, "A1 A2")
  choose(edit report, "A4", :rows, "A2 A3")
  expect faults(report) == ["A4: A2"]
}

test "a blank can be counted twice, but a cell with no mark is only missing" {
  var report = report_of("\n1\n1")
  choose(edit report, "A2", :rows, "A1")
  choose(edit report, "A3", :rows, "A1 A2")
  expect check_all(report, [], []).map(it => it.verdict) == [:incomplete, :incomplete]
  paint(edit report.sheet, "A1", :value)
  expect faults(report) == ["A3: A1"]
}

test "an ordinary total is followed too, through the totals that it adds" {
  var report = report_of("1|1|2\n1|1|2\n2|2|4")
  paint(edit report.sheet, "A1:A2", :value)
  choose(edit report, "B1:B2", :columns, "A1")
  choose(edit report, "C1:C2", :columns, "A1:B1")
  paint(edit report.sheet, "C3", :total(Sum { toward: :up }))
  expect faults(report) == ["C1: A1", "C2: A2", "C3: A1"]
}

test "a count that doubles in every row is still only a fault" {
  var report = ones(70)
  for row in 2..=70 { choose(edit report, "A{row}", :rows, "A1:A{row - 1}") }
  expect faults(report) == List.filled_by(68, i => "A{i + 3}: A1")
}

fn with_of_which(take report: Report, lines: Lines, ranges: Str) -> Report {
  for cell in cells_in(ranges) { report.of_which.set(lines, cell.line(lines), true) }

  report
}

test "what's inside a whole may be subtracted from it, or added to another, but not added to it" {
  var report = with_of_which(ones(8), :rows, "A2:A3")
  choose(edit report, "A5", :rows, "A1 A3")
  choose(edit report, "A6", :rows, "A1", less: "A2:A3")
  choose(edit report, "A7", :rows, "A2:A4")
  choose(edit report, "A8", :rows, "A2 A6")
  expect faults(report) == ["A5: A3"]
}

test "a whole that's a total counts what's inside it, once even if that's its part" {
  var report = with_of_which(ones(5), :rows, "A3")
  choose(edit report, "A2", :rows, each("A1", "A3", "A1 A3"))
  choose(edit report, "A4", :rows, "A2")
  choose(edit report, "A5", :rows, "A2:A3")
  expect faults(report) == ["A5: A3"]
}

test "a total inside a whole stands for its values" {
  var report = with_of_which(ones(7), :rows, "A2:A3")
  choose(edit report, "A3", :rows, "A2 A4")
  choose(edit report, "A5", :rows, "A1 A4")
  choose(edit report, "A6", :rows, "A1")
  choose(edit report, "A7", :rows, "A1 A4", less: "A3")
  expect faults(report) == ["A5: A4"]
}

test "a total that's worked out from its whole is no circle, and spoils no total of that whole" {
  var report = with_of_which(ones(6), :rows, "A3:A4")
  choose(edit report, "A4", :rows, each("A2", "A1:A2"), less: "A3")
  choose(edit report, "A5", :rows, "A1:A2")
  choose(edit report, "A6", :rows, "A2 A4")
  expect faults(report) == ["A6: A2"]
}

test "a figure with two wholes is counted once by the whole of both" {
  var report =
    with_of_which(with_of_which(report_of("9|4|9\n3|1|3\n9|4|9"), :rows, "A2"), :columns, "B1")
  paint(edit report.sheet, "A1:B2", :value)
  paint(edit report.sheet, "C1:C2", :total(Sum { toward: :left }))
  paint(edit report.sheet, "A3:C3", :total(Sum { toward: each(Direction.up, :left) }))
  paint(edit report.sheet, "A3:B3", :total(Sum { toward: :up }))
  expect check_all(report, [], []).all(it => it.verdict == :agrees)

  // This adds A1 to B2, and to nothing else that's inside it.
  choose(edit report, "B3", :rows, "B2")
  choose(edit report, "C3", :columns, "A3:B3")
  expect faults(report) == ["C3: B2"]
}

type Place = Int where 0 <= it < 6

// The slow way, with each path written out. It returns none for a circle.
fn expand(sums: Sums, figure: Cell, sign: Int, path: List<Cell>) -> List<(Cell, Int)>? {
  if path.has(figure) { return none }
  terms = sums.get(figure) else return [(figure, sign)]
  var values = List<(Cell, Int)>()
  for term in terms {
    values.extend(try expand(sums, term.cell, sign * term.sign, path + [figure]))
  }

  values
}

test "the faults are those that following every path finds" (
  links: List<(Place, Place, Bool)>,
  has_circles: Bool,
) {
  var sums = Sums()
  for (a, b, is_added) in links.first_items(12) {
    if a == b and not has_circles { continue }
    (total, part) = if has_circles { (a, b) } else { (max(a, b), min(a, b)) }
    term = Term { cell: Cell { row: part, column: 0 }, sign: if is_added { 1 } else { -1 } }
    edit terms = sums.get_or_insert(Cell { row: total, column: 0 }, [])
    if not terms.any(it => it.cell == term.cell) { terms.push(term) }
  }

  found = double_counts(sums, Map())
  for total, _ in sums {
    values = expand(sums, total, 1, []) else {
      expect found[total].is_circular and expand(sums, found[total].figure, 1, []) is none
      continue
    }

    twice = values
      .map(it => it.0)
      .filter(value => values.filter(it => it.0 == value).sum(it => it.1).abs() > 1)
    expect found.get(total) == twice.min().map(figure => Fault { figure })
  }
}

// The fourth row and the fourth column hold totals.
test "wherever “of which” lines stand, ordinary totals count nothing twice" (
  rows: List<Place>,
  columns: List<Place>,
  corner_adds_up: Bool,
) {
  var report = report_of("1|1|1|1|1|1\n".repeat(6))
  for line in rows.filter(it => it != 3) { report.of_which.set(:rows, line, true) }
  for line in columns.filter(it => it != 3) { report.of_which.set(:columns, line, true) }
  paint(edit report.sheet, "A1:F6", :value)
  paint(edit report.sheet, "A4:F4", :total(Sum { toward: :up }))
  paint(edit report.sheet, "D1:D6", :total(Sum { toward: :left }))
  if corner_adds_up { paint(edit report.sheet, "D4", :total(Sum { toward: :up })) }
  expect faults(report).is_empty()
}
