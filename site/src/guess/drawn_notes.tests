// What has to hold of a note, however it's indented.
import ./outcomes { drafted, outcome }

table Line | text: Str {
  item     | "Hull|1"
  member   | " York|2"
  deep     | "  Rye|3"
  title    | "North"
  total    | "Total|3"
  of_which | " of which men|1"
}

table Note | text: Str {
  source   | "Source: Survey"
  starred  | "* Estimated"
  lettered | "(a) Revised"
  sentence | "Figures are rounded"
}

type Indent = Int where 0 <= it <= 3

fn levels_and_outcome(text: Str) -> List<Text> {
  report = drafted(text)
  report.levels().map(level => level.name) + outcome(report)
}

test "notes under a table change none of its levels, records or totals" (
  lines: List<Line>,
  notes: List<(Indent, Note)>,
) {
  table = "Town|May\nDeal|5\n" + lines.first_items(6).map(it => "{it.text}\n").join("")
  under = notes.first_items(3).map(((indent, note)) => " ".repeat(indent) + note.text)
  expect levels_and_outcome(table + each("", "\n") + under.join("\n")) == levels_and_outcome(table)
}

test "a title that begins like a note still heads its members" {
  expect levels_and_outcome("|May\nNorth|3\n 1 Coast\n  Hull|3")[4..]
    == ["B4 May · North · 1 Coast · Hull", "B2 = B4"]
}

test "a plain note among the rows makes no total of the one above it" {
  note = each(Note.source, :starred, :lettered)
  found = levels_and_outcome("Town|May\nHull|1\nYork|3\n  {note.text}\nRye|5")
  expect found.has("B3 May · York") and not found.any(it => it.has('='))
}
