import ../examples { Example }
import ../rules/helpers { addresses, report_of }
import ../rules/records { Tidy }
import ../rules/sheet { Sheet }
import ../rules/totals { check_all }

// Each record, and each total's parts.
fn outcome(report: Report) -> List<Text> {
  tidy = Tidy(report)
  checks = check_all(report, tidy.levels, tidy.notes)
  tidy.records.map(it => "{it.cell.address()} {it.path()}{it.markers.join("")}")
    + checks.map(it => "{it.cell.address()} = {addresses(it.parts)}")
}

fn drafted(text: Str) -> List<Text> { draft(report_of(text)).map(outcome) else [] }

test "the draft of each example comes to the same as its marks, which were made by hand" {
  report = each(Example.landings, :cycling, :budget).report()
  expect draft(report).map(outcome) == outcome(report)
}

test "a title, two columns of labels and a block of totals" {
  table = """
    Table 1. Staff
    ||2024||2025||Total
    Site|Team|M|F|M|F|M|F
    Hull|Day|1|2|30|40|31|42
    """
  expect drafted(table) == [
    "C4 2024 · M · Hull · Day", "D4 2024 · F · Hull · Day", "E4 2025 · M · Hull · Day",
    "F4 2025 · F · Hull · Day", "G4 = C4 E4", "H4 = D4 F4",
  ]
}

test "years down the side are labels, and a last row of placeholders is still values" {
  expect drafted("Year|Rain\n2024|610\n2025|n/a\nSource: gauge")
    == ["B2 Rain · 2024", "B3 Rain · 2025"]
}

test "a label that only sounds like a total is one if it adds up" {
  expect drafted("|Litres\nWhole milk|50\nSkimmed|20\nAll others|5\nAll milk|75")
    == ["B2 Litres · Whole milk", "B3 Litres · Skimmed", "B4 Litres · All others", "B5 = B2 B3 B4"]
}

expect draft(report_of("Just|words\nand|more")) is none

table Piece | text: Str {
  blank     | ""
  number    | "7"
  year      | "2024"
  word      | "Wick"
  other     | "Looe*"
  indented  | "  Rye"
  total     | "Total"
}

test "any table can be drafted" (rows: List<List<Piece>>) {
  sheet = Sheet(rows.map(row => row.map(piece => "{piece.text}"))) catch _ { return }
  _ = draft(Report { sheet }).map(outcome)
}
