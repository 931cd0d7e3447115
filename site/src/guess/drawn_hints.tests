// What has to hold of a dash, "nil" or a bound, wherever it stands for a figure.
import ../rules/cell { Cell }
import ./outcomes { drafted, records_in }

table Written | text: Str {
  number      | "7"
  hyphen      | "-"
  hyphens     | "--"
  long_dash   | "—"
  minus       | "−"
  bar         | "―"
  lower_nil   | "nil"
  upper_nil   | "NIL"
  under       | "<5"
  at_most     | "≤ 0.5"
  over        | ">1,000"
}

table Trimming | before: Str | after: Str {
  bare         | ""          | ""
  dollar       | "$ "        | ""
  euro         | ""          | "\u{a0}€"
  starred      | ""          | "*"
  raised       | "£"         | "¹"
  lettered     | ""          | " (a)"
  numbered     | ""          | "[1]†"
}

data Entry { written: Written, trimming: Trimming }

test "whatever stands for each figure, every cell has a record under its own headings" (
  first: (Entry, Entry, Entry),
  rest: List<(Entry, Entry, Entry)>,
) {
  months = ["May", "June", "July"]
  var text = each("", "Visits\n", "|Visits\n") + "Town|May|June|July\n", expected = List<Text>()
  top = text.lines().size
  for i, (a, b, c) in [first] + rest.first_items(3) {
    cells = [a, b, c].map(it => "{it.trimming.before}{it.written.text}{it.trimming.after}")
    text.add("Town {i}|{cells.join("|")}\n")
    for j, month in months {
      expected.push("{Cell { row: top + i, column: j + 1 }.address()} {month} · Town {i}")
    }
  }

  notes = "* Waived\n(a) Estimated\n—|Nil"
  expect records_in(drafted(text + notes)).map(line => line.replace("Visits · ", "")) == expected
}

test "one dash, nil or bound makes values of a first row or column that also has a word" {
  entry = each("—", "$ -", "nil", "<5")
  expect records_in(drafted("Town|May|June\nHull|{entry}|closed\nRye|1|2")).size == 4
  expect records_in(drafted("Town|May|June\nHull|closed|1\nRye|{entry}|2")).size == 4
}

test "a first row of currency dashes or of bounds is values" {
  row = each("Rent|$ -|$ -", "Rent|<5|<5")
  expect records_in(drafted("|2025|2024\n{row}\nWages|70|60\nTotal|70|60\n* Waived."))
    == ["B2 2025 · Rent", "C2 2024 · Rent", "B3 2025 · Wages", "C3 2024 · Wages"]
}

test "bands stay headings, wherever they stand" {
  bands = each("<5|5–14|15+", "<5|5 to 14|≥15", "≤64|≥65|n/a", "Nil|1–4|5+")
  above = each("", "Visits\n", "|Age\n", "|Young|Older|Oldest\n")
  records = records_in(drafted("{above}Town|{bands}\nHull|3|4|5"))
  expect records.size == 3 and records[0].ends_with("{bands.cut('|').0} · Hull")

  rows = bands.split('|').list().map(band => "Hull|{band}|3")
  expect records_in(drafted("Town|Age|May\n" + rows.join("\n")))[0]
    == "C2 May · Hull · {bands.cut('|').0}"
}

test "a row of hints stays headings if it tells apart the columns under one heading" {
  row = each("Nil|Low|High", "—|Men|Women", "<5|<10|<20")
  expect records_in(drafted("|{each("Risk", "Risk|Risk|Risk")}\nTown|{row}\nHull|3|4|5")).size == 3
}

test "a column with a bound stays labels if its words are all that tells two rows apart" {
  expect records_in(drafted("Town|Age|May\nHull|<18|1\n{each("", "Hull")}|Adults|3"))
    == ["C2 May · Hull · <18", "C3 May · Hull · Adults"]
}

test "codes that would only be numbers with the other decimal mark stay labels" {
  expect records_in(drafted("Town|Code|May\nHull|1,1|3\nYork|1,2|4"))[0] == "C2 May · Hull · 1,1"
}

test "a dash in place of a label leaves its column labels" {
  expect records_in(drafted("Region|Town|Pop\nNorth|Hull|3\nNorth|York|4\nAbroad|—|5"))
    == ["C2 Pop · North · Hull", "C3 Pop · North · York", "C4 Pop · Abroad · —"]
}

test "words above a dash make its column labels, and words above any other hint don't" {
  (entry, records) = each(("—", 3), ("$ -", 3), ("<5", 6), ("nil", 6), ("3 (a)", 6))
  expect records_in(drafted("Town|May|June\nHull|closed|1\nRye|flooded|2\nYork|{entry}|3")).size
    == records
}

test "alone in the first row, only a plain dash makes a column of missing figures" {
  (entry, first) = each(("-", "B3"), ("--", "C3"))
  expect records_in(drafted("|{entry}\n||May\nHull||1"))[0].starts_with(first)
}
