import ./helpers { addresses, at, head, paint, report_of }
import ./mark { Reach, Spread }

// Where a group's subtotal stands, and how its label spreads over it.
table Placing | is_at_head: Bool | spread: Spread {
  total_last  | false            | :onward
  total_first | true             | :onward
  label_last  | true             | :backward
}

type Members = Int where 1 <= it <= 3
data Group { members: Members, has_subtotal: Bool }

// Groups run down the rows or across the columns. Labels are in lane 0, and figures in lane 1.
table Axis | onward: Direction | backward: Direction | sideways: Direction {
  rows     | :down             | :up                 | :right
  columns  | :right            | :left               | :down
}

fn Axis.cell(self, place: Int, lane: Int) -> Cell {
  if self == :rows { Cell { row: place, column: lane } } else { Cell { row: lane, column: place } }
}

fn parts(report: Report, total: Cell) -> Text {
  sum = report.sheet.mark_at(total).sum() else panic("that isn't a total")
  addresses(parts_of(report, total, sum, report.levels(), []))
}

test "a subtotal adds just its group, and a total every group, however they lie" (
  groups: List<Group>,
) {
  axis = each(Axis.rows, :columns)
  placing = each(Placing.total_last, :total_first, :label_last)

  // Every figure is blank.
  var report =
    report_of(if axis == :rows { "x||x\n".repeat(21) } else { "x|".repeat(21) + "\n\nx" })
  var expected = Map<Cell, List<Cell>>(), all = List<Cell>(), start = 0
  for group in groups.first_items(5) {
    end = start + group.members
    (own, toward) = if placing.is_at_head { (start, axis.onward) } else { (end, axis.backward) }
    label = axis.cell(if placing.spread == :onward { start } else { end }, 0)
    report.sheet.set_mark(label, :heading(1, Reach {
      toward: axis.sideways,
      spread: placing.spread,
    }))

    members = List.filled_by(group.members, i => axis.cell(start + Int(placing.is_at_head) + i, 1))
    for cell in members { report.sheet.set_mark(cell, :value) }
    if group.has_subtotal {
      report.sheet.set_mark(axis.cell(own, 1), :total(Sum { toward }))
      expected[axis.cell(own, 1)] = members
    }

    all.extend(members)
    start = end + 1
  }

  report.sheet.set_mark(axis.cell(start, 1), :total(Sum { toward: axis.backward, rank: :total }))
  expected[axis.cell(start, 1)] = all
  for total, members in expected { expect parts(report, total) == addresses(members) }
}

test "across columns too, a total keeps to a group that it heads, but not to its own label" {
  var report = report_of("North|||East|All\n3|1|2|9|12")
  head(edit report, "Region", "A1:E1", :down, :onward)
  paint(edit report.sheet, "B2:D2", :value)
  paint(edit report.sheet, "A2", :total(Sum { toward: :right, rank: :total }))
  paint(edit report.sheet, "E2", :total(Sum { toward: :left }))
  expect parts(report, at("A2")) == "B2 C2" and parts(report, at("E2")) == "B2 C2 D2"
}

test "column headings that are repeated partway down don't end a subtotal" {
  var report = report_of("2024\n1\n2024\n2\n3")
  head(edit report, "Year", "A1 A3", :down, :onward)
  paint(edit report.sheet, "A2 A4", :value)
  paint(edit report.sheet, "A5", :total(Sum { toward: :up }))
  expect parts(report, at("A5")) == "A2 A4"
}

test "row labels aren't groups just because one of them spreads" {
  var report = report_of("Hull|1\nRye|2\n|3\n|6")
  head(edit report, "Town", "A1", :right, :straight)
  head(edit report, "Town", "A2", :right, :onward)
  paint(edit report.sheet, "B1:B3", :value)
  paint(edit report.sheet, "B4", :total(Sum { toward: :up }))
  expect parts(report, at("B4")) == "B1 B2 B3"
}

test "a figure's own heading is found past a blank one" {
  var report = report_of("Men|Women|Men\n||\n1|2|1")
  head(edit report, "Sex", "A1:C2", :down, :straight)
  paint(edit report.sheet, "A3:B3", :value)
  paint(edit report.sheet, "C3", :total(Sum { toward: :left, same_heading: true }))
  expect parts(report, at("C3")) == "A3"
}

test "the total of a row of subtotals is passed over, even beyond a blank column" {
  var report = report_of("1||1\n1||1\n2||2\n3||3")
  paint(edit report.sheet, "A1 A3", :value)
  paint(edit report.sheet, "A2", :total(Sum { toward: :up }))
  paint(edit report.sheet, "C1:C3", :total(Sum { toward: :left }))
  paint(edit report.sheet, "C4", :total(Sum { toward: :up, rank: :total }))
  expect parts(report, at("C4")) == "C1 C3"
}

test "a row's total is still a part if a table beside it has a total in that row" {
  var report = report_of("5|1|1\n5|2|2\n|3|3")
  paint(edit report.sheet, "A1 B1:B2", :value)
  paint(edit report.sheet, "C1:C2", :total(Sum { toward: :left }))
  paint(edit report.sheet, "A2 C3", :total(Sum { toward: :up }))
  expect parts(report, at("C3")) == "C1 C2"
}
