// What has to hold of a total whose label is further out than those of its items.
import ../rules/cell { Cell }
import ../rules/helpers { addresses }
import ../rules/report { Report }
import ../rules/sheet { Sheet }
import ./outcomes { drafted, outcome, with_draft }

type Items = Int where 2 <= it <= 4

test "each item has a record under its own headings, and each total adds its own items" (
  first: Items,
  rest: List<Items>,
  is_across: Bool,
) {
  label = each("Total", "Subtotal:", "All items")
  var lines: List<List<Text>> = [["", "", "May"]], records = List<Text>(), sums = List<Text>()
  for items in [first] + rest.first_items(2) {
    var parts = List<Cell>(), sum = 0
    for i in 0..=items {
      cell = if is_across {
        Cell { row: 2, column: lines.size }
      } else {
        Cell { row: lines.size, column: 2 }
      }

      if i == items {
        lines.push([label, "", "{sum}"])
        sums.push("{cell.address()} = {addresses(parts)}")
        continue
      }

      item = "Item {lines.size}"
      records.push("{cell.address()} {if is_across { "{item} · May" } else { "May · {item}" }}")
      parts.push(cell)
      sum += 10 + lines.size
      lines.push(["", item, "{10 + lines.size}"])
    }
  }

  turned = List.filled_by(3, i => lines.map(line => "{line[i]}"))
  report = with_draft(Report { sheet: Sheet(if is_across { turned } else { lines }) })
  expect outcome(report) == records + sums
}

test "a total with a slip in it still has all its parts, though it equals the last" {
  expect outcome(drafted("||May\n|Hull|1\n|York|3\nTotal|{each("", "(2 towns)")}|3"))
    == ["C2 May · Hull", "C3 May · York", "C4 = C2 C3"]
}

test "a heading that says Total doesn't make totals of all the figures" {
  expect outcome(drafted("||May\nTotal||4\n|Hull|1\n|York|3"))
    == ["C3 May · Total · Hull", "C4 May · Total · York", "C2 = C3 C4"]
  expect outcome(drafted("|Total visits\nTown|May|June\nHull|1|2"))
    == ["B3 Total visits · May · Hull", "C3 Total visits · June · Hull"]
  expect outcome(drafted("Town|Total\nHull|1\nYork|2")) == ["B2 Total · Hull", "B3 Total · York"]
}
