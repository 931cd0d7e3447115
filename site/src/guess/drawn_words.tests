// What has to hold of a labeled row of words, wherever it stands under the figures.
import ../rules/helpers { addresses }
import ./outcomes { drafted, records_in }

table Row     | cells: Str {
  figures     | "1|2"
  missing     | "..|—"
  nil         | "Nil|nil"
  same_words  | "closed|closed"
  other_words | "closed|flooded"
  one_word    | "|withheld"
  one_heading | "May|closed"
}

// With `true`, the headings are repeated before a row of figures that comes after the drawn one.
test "each row has its own records, unless it repeats the headings" (rows: List<(Row, Bool)>) {
  var text = "Town|May|June\nHull|1|2\n", expected: List<Text> = ["B2 May · Hull", "C2 June · Hull"]
  for i, (row, is_repeated) in rows.first_items(6) {
    var lines: List<Text> = ["Town {i}|{row.cells}"]
    if is_repeated { lines.extend(["Town|May|June", "Port {i}|3|4"]) }
    for line in lines {
      text.add("{line}\n")
      (number, label) = (text.lines().size, line.cut('|').0)
      if label == "Town" { continue }
      expected.extend(["B{number} May · {label}", "C{number} June · {label}"])
    }
  }

  notes = each("", "Source:|Survey", "*|Estimated", "Town|May|June", "\nKey|Not counted")

  // The corner of repeated headings is taken for a title over the rows below.
  expect records_in(drafted(text + notes)).map(it => "{it.trim_suffix(" · Town")}") == expected
}

fn values_in(text: Str) -> Text { addresses(drafted(text).sheet.cells_marked(:value)) }

test "words under the figures don't outvote them, however many rows there are" {
  text = "Town|May|June\nHull|1|2\n" + "York|closed|flooded\n".repeat(3) + "Rye|closed|3"
  expect drafted(text).sheet.cells_marked(:value).size == 10
}

test "a last label may begin like a note" {
  label = each("B", "3 Rivers", "(a) Rent", "Notes payable")
  expect values_in("|May|June\nHull|1|2\n{label}|{each("nil|nil", "closed|flooded")}")
    == "B2 C2 B3 C3"
}

test "headings are repeated in any order or case, and with any markers" {
  row = each("Town|May|June", "Port|June|May", "Town|MAY*|JUNE")
  expect values_in("Town|May|June\nHull|1|2\n{row}\nRye|3|4") == "B2 C2 B4 C4"
}

test "one heading's word in every cell doesn't repeat the headings" {
  expect values_in("Town|Open|Closed\nHull|1|2\nYork|closed|closed\nRye|3|4") == "B2 C2 B3 C3 B4 C4"
}

test "other headings begin a panel if they have no label, or come after a blank row" {
  expect values_in("Town|May|June\nHull|1|2\n|July|August\nRye|3|4") == "B2 C2 B4 C4"
  expect values_in("Town|May|June\nHull|1|2\n\nTown|July|August\nRye|3|4") == "B2 C2 B5 C5"
}
