import ../examples { Example }
import ../rules/helpers { report_of }
import ../rules/sheet { Sheet }
import ./outcomes { drafted, outcome }

test "the draft of each example comes to the same as its marks, which were made by hand" {
  report = each(Example.landings, :cycling, :budget).report()
  expect draft(report).map(outcome) == outcome(report)
}

test "a title, two columns of labels and a block of totals" {
  table = """
    Table 1. Staff
    ||2024||2025||Total
    Site|Team|M|F|M|F|M|F
    Hull|Day|1|2|30|40|31|42
    """
  expect outcome(drafted(table)) == [
    "C4 2024 · M · Hull · Day", "D4 2024 · F · Hull · Day", "E4 2025 · M · Hull · Day",
    "F4 2025 · F · Hull · Day", "G4 = C4 E4", "H4 = D4 F4",
  ]
}

test "years down the side are labels, and a last row of placeholders is still values" {
  expect outcome(drafted("Year|Rain\n2024|610\n2025|n/a\nSource: gauge"))
    == ["B2 Rain · 2024", "B3 Rain · 2025"]
}

test "a first row or column of placeholders is values, and not headings" {
  expect outcome(drafted("Town|Visits\nHull|..\nYork|1"))
    == ["B2 Visits · Hull", "B3 Visits · York"]
  missing = each("n/a", "")
  expect outcome(drafted("Town|May|June\nHull|{missing}|1")) == ["B2 May · Hull", "C2 June · Hull"]
}

test "a column that's headed # keeps its heading" {
  expect outcome(drafted("Visits\nTown|#\nHull|1")) == ["B3 # · Hull"]
}

test "a label that only sounds like a total is one if it adds up" {
  expect outcome(drafted("|Litres\nWhole milk|50\nSkimmed|20\nAll others|5\nAll milk|75"))
    == ["B2 Litres · Whole milk", "B3 Litres · Skimmed", "B4 Litres · All others", "B5 = B2 B3 B4"]
}

test "a total is found whatever is written around the word" {
  label = each("Total:", "Total, north", "Total\u{a0}north", "(Sub-total)", "Subtotals", "All:")
  expect outcome(drafted("|May\nHull|1\nYork|2\n{label}|3"))[2..] == ["B4 = B2 B3"]
}

test "the seventh group's total is found as the first one's is" {
  groups = List.filled_by(7, i => "Town {i}\n Men|1\n Women|2\n Both sexes|3\n")
  expect outcome(drafted("|May\n" + groups.join(""))).last() == "B29 = B27 B28"
}

test "a row that would head nothing has missing figures, even if it's the first or the last" {
  expect outcome(drafted("|May\nNorth\n  York\n  Hull|1\n  Total|1"))
    == ["B3 May · North · York", "B4 May · North · Hull", "B5 = B3 B4"]

  label = each("York", "All others")
  expect outcome(drafted("|May\nHull|1\n{label}\nTotal|1"))
    == ["B2 May · Hull", "B3 May · {label}", "B4 = B2 B3"]
}

test "a group's total doesn't take in a row of missing figures that's outside the group" {
  expect outcome(drafted("|May\n North|1\n  Hull|1\n Abroad\nTotal|1"))[..3]
    == ["B3 May · North · Hull", "B4 May · Abroad", "B2 = B3"]
}

test "a first row with two labels has missing figures, unless they name their columns" {
  expect outcome(drafted(each("Site|Team|May", "||May") + "\nHull|Day\n|Night|1"))
    == ["C2 May · Hull · Day", "C3 May · Hull · Night"]
  expect outcome(drafted("Site|Team|May\nHull|Day\nRye|Night|1"))
    == ["C2 May · Hull · Day", "C3 May · Rye · Night"]
  expect outcome(drafted("||May\nSite|Team\nRye|Night|1")) == ["C3 May · Site · Team · Rye · Night"]
}

test "a title without an indent still makes totals of the rows under it" {
  title = each("Total", "All regions")
  table = "|May\nNorth\nMen|1\nWomen|2\nSouth\nMen|10\nWomen|20\n{title}\nMen|11\nWomen|22"
  expect outcome(drafted(table))[4..] == ["B9 = B3 B6", "B10 = B4 B7"]
}

test "a total that's indented deeper than its items adds them, whatever it's called" {
  label = each("Total", "All sales", "Net sales")
  expect outcome(drafted("|May\nHull|1\nRye|2\n  {label}|3"))
    == ["B2 May · Hull", "B3 May · Rye", "B4 = B2 B3"]
}

test "an indented Total adds its items, even with one item, a slip or a missing figure" {
  expect outcome(drafted("|May\nHull|1\n  Total|1")) == ["B2 May · Hull", "B3 = B2"]
  expect outcome(drafted("|May\nHull|1\nRye|{each("5", "..", "#", "nil")}\n  Total|3"))
    == ["B2 May · Hull", "B3 May · Rye", "B4 = B2 B3"]
}

test "a row that's indented under an indented total is no member of it" {
  expect outcome(drafted("|May\nRent|1\nWages|2\n  Total costs|3\n    Profit|9"))
    == ["B2 May · Rent", "B3 May · Wages", "B5 May · Profit", "B4 = B2 B3"]
}

test "a row that's level with an indented total is no member of the items above" {
  expect outcome(drafted("|May\nRent|1\nWages|2\n  All costs|3\n  Profit|9"))
    == ["B2 May · Rent", "B3 May · Wages", "B5 May · Profit", "B4 = B2 B3"]
}

test "a group with its figure on top is still one if its first member is called a total" {
  assets = "|May\nAssets|10\n Total current|3\n  Cash|1\n  Stock|2\n Total fixed|7\n  Land|7"
  expect outcome(drafted(assets))[3..] == ["B2 = B4 B5 B7", "B3 = B4 B5", "B6 = B7"]
  expect outcome(drafted("|May\nAssets|3\n Total current|3\n  Cash|1\n  Stock|2"))[2..]
    == ["B2 = B4 B5", "B3 = B4 B5"]

  // Rounded figures needn't add up exactly.
  expect outcome(drafted("|May\nAssets|4\n Total current|4\n  Cash|1\n  Stock|2"))[2..]
    == ["B2 = B4 B5", "B3 = B4 B5"]
}

test "a group with its figure on top is still one if its only member has the same figure" {
  expect outcome(drafted("|May\nAbroad|0\nNorth|5\n Hull|5"))
    == ["B2 May · Abroad", "B4 May · North · Hull", "B3 = B4"]
}

expect draft(report_of("Just|words\nand|more")) is none

table Wording | label: Str {
  plain       | "Total"
  colon       | "TOTAL:"
  repeated    | "All ages"
  bracketed   | "(both)"
  named       | "All of town #"
}

// Each group has a member that only sounds like a total.
test "however many groups there are, and however their totals are worded, none is a record" (
  wordings: List<Wording>,
) {
  var text = "|May\n", totals = List<Text>()
  groups = wordings.first_items(12) + List.filled(each(1, 7), Wording.named)
  for i, wording in groups {
    label = wording.label.replace("#", "{i}")
    text.add("Town {i}\n Young|{10 + i}\n Old|20\n All others|5\n {label}|{35 + i}\n")
    totals.push("B{5 * i + 6} = B{5 * i + 3} B{5 * i + 4} B{5 * i + 5}")
  }

  expect outcome(drafted(text))[3 * groups.size..] == totals
}

test "a total with a slip in it is still one, if most that are worded alike add up" {
  groups = [3, 9, 3].map(total => "Town\n Men|1\n Women|2\n Both sexes|{total}\n")
  expect outcome(drafted("|May\n" + groups.join("")))[6..]
    == ["B5 = B3 B4", "B9 = B7 B8", "B13 = B11 B12"]
}

table Entry | text: Str {
  figure    | "7"
  blank     | ""
  dots      | ".."
  dash      | "–"
  letters   | "N/A"
}

// Each row has some text beside its label, and one cell of the table has a figure.
test "wherever figures are missing, each cell has a record under its own headings" (
  rows: List<(Entry, Entry, Entry)>,
  place: u8,
) {
  var grid: List<List<Entry>> = rows.first_items(4).map(((a, b, c)) => [a, b, c])
  grid.retain(row => row.any(entry => entry != :blank))
  grid.push([:dots, :dots, :dots])
  grid[Int(place) / 3 % grid.size][Int(place) % 3] = :figure

  months = ["May", "June", "July"]
  var text = each("", "Visits\n", "|Visits\n") + "Town|May|June|July\n", expected = List<Text>()
  top = text.lines().size
  for i, row in grid {
    text.add("Town {i}|{row.map(entry => entry.text).join("|")}\n")
    for j, month in months {
      expected.push("{Cell { row: top + i, column: j + 1 }.address()} {month} · Town {i}")
    }
  }

  expect outcome(drafted(text)).map(line => line.replace("Visits · ", "")) == expected
}

table Piece | text: Str {
  blank     | ""
  number    | "7"
  year      | "2024"
  word      | "Wick"
  other     | "Looe*"
  indented  | "  Rye"
  total     | "Total"
  of_which  | " of which"
}

test "any table can be drafted" (rows: List<List<Piece>>) {
  sheet = Sheet(rows.map(row => row.map(piece => "{piece.text}"))) catch _ { return }
  _ = draft(Report { sheet }).map(outcome)
}
