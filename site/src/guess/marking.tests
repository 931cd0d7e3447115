import ../examples { Example }
import ../rules/cell { parse_ranges }
import ../rules/helpers { addresses, at, report_of }
import ../rules/totals { check_all }
import ./reach { TooManyLevels }

fn mark(edit report: Report, ranges: Str, role: Role) {
  mark_as(edit report, parse_ranges(ranges) else [], role)
}

fn parts(report: Report) -> List<Text> {
  check_all(report, report.levels(), []).map(check => addresses(check.parts))
}

test "a drag over values takes in blanks, but not the gaps in the layout" {
  var report = report_of("|a||b|c\nWick|1||2\nSouth\n Rye|||4")
  mark(edit report, each("B2:E4", "B2:B4 D2:E4", "B2:E2 B4:E4"), :value)
  expect addresses(report.sheet.cells_marked(:value)) == "B2 D2 E2 B4 D4 E4"
  mark(edit report, "B3", :value)
  expect report.sheet.mark_at(at("B3")) == :value
}

test "a year or a code can be a plain title, but a figure that's alone in its row can't" {
  var report = report_of("101\n|2024\n| Wick|1|2\n||3\n|||4")
  mark(edit report, "D1:D5", :value)
  expect addresses(report.sheet.cells_marked(:value)) == "D3 D4 D5"
}

test "a lone number that looks like a year is no title, once it's marked as a value" {
  var report = report_of("|2024\n||3")
  mark(edit report, "B1 C1:C2", :value)
  expect addresses(report.sheet.cells_marked(:value)) == "B1 C1 C2"
}

test "a column of totals keeps the blank of a row of missing figures" {
  var report = report_of("|a|b|Total\nHull|1|2|3\nYork\nRye|3|4|7\nTotal|4|6|10")
  mark(edit report, "B2:C4", :value)
  mark(edit report, "B5:D5", :total)
  mark(edit report, "D1:D5", :total)
  corner = check_all(report, [], []).first_where(it => it.cell == at("D5"))
  expect corner?.verdict == :incomplete
}

test "a column of totals keeps one that's missing, though its row has figures" {
  missing = each("", "..")
  var report = report_of("|a|b|Total\nHull|1|2|3\nYork|5|6|{missing}\nRye|3|4|7\nAll|9|12|10")
  mark(edit report, "B2:C4", :value)
  mark(edit report, "D1:D4", :total)
  mark(edit report, "A5:D5", :total)
  unpassed = check_all(report, [], []).filter(it => it.verdict != :agrees)
  expect unpassed.map(it => "{it.cell.address()} {it.verdict.name}")
    == ["D3 unstated", "D5 incomplete"]
}

test "a subtotal that's missing from its row still ends the next one" {
  var report = report_of("Hull|1|2\nRye|1|2\nSum|2|\nDeal|3|4\nLooe|3|4\nSum|6|8")
  mark(edit report, "B1:C2 B4:C5", :value)
  mark(edit report, "A3:C3 A6:C6", :total)
  expect parts(report) == ["B1 B2", "C1 C2", "B4 B5", "C4 C5"]
}

test "three ranks of totals are found, in whatever order they're marked" {
  var report = Example.budget.report()
  expected = parts(report)
  mark(edit report, "B2:C12", :value)
  for row in each([2, 3, 4, 7, 10], [10, 7, 4, 3, 2], [3, 2, 10, 4, 7]) {
    mark(edit report, "A{row}:C{row}", :total)
  }

  expect parts(report) == expected
}

test "a total that's wrong keeps the obvious parts" {
  var report = report_of("1\n2\n30")
  mark(edit report, "A1:A3", :value)
  mark(edit report, "A3", :total)
  expect parts(report) == ["A1 A2"]
}

test "a sum that a person has chosen is never changed, even to make it add up" {
  var report = report_of("5\n3|1|2")
  report.sheet.set_mark(at("A2"), :total(Sum { toward: :up }))
  mark(edit report, "A1 B2:C2", :value)
  mark(edit report, "A2", :total)
  expect parts(report) == ["A1"]
}

test "a total that's blank can be marked on its own, and is then listed as not given" {
  var report = report_of("Hull|1\nRye|2\nTotal|")
  mark(edit report, "B1:B2", :value)
  mark(edit report, "B3", :total)
  expect check_all(report, [], []).map(it => (it.cell, it.verdict)) == [(at("B3"), :unstated)]
}

type Row = Int where 0 <= it < 13
type Column = Int where 0 <= it < 7
data Drag { from: (Row, Column), to: (Row, Column) }
data Step { role: Role, drags: List<Drag> }

fn Drag.block(self) -> Block {
  Block.between(Cell { row: @from.0, column: @from.1 }, Cell { row: @to.0, column: @to.1 })
}

test "after any steps, each selected text has its role, and no other cell's has changed" (
  steps: List<Step>,
) {
  var report = Example.landings.report()
  for step in steps.first_items(4) {
    before = copy report.sheet
    blocks = step.drags.first_items(3).map(drag => drag.block())
    mark_as(edit report, blocks, step.role) catch TooManyLevels(_) { return }

    for cell in before.whole().cells() {
      role = report.sheet.mark_at(cell).role()
      if not blocks.any(block => block.has(cell)) {
        expect role == before.mark_at(cell).role()
      } else if step.role != :total and not before.is_blank(cell) {
        // Totals leaves a row's label out.
        expect role == step.role
      }
    }
  }
}
