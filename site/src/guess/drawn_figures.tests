// What has to hold of a pasted figure, however it's written.
import ../reading/pasted { Pasted }
import ../rules/cell { Cell }
import ../rules/records { Tidy }
import ../rules/review { concerns }
import ../rules/totals { check_all }
import ./outcomes { with_draft }

// Each way to write a figure, and the number that its author meant.
table Written      | text: Str | meant: Str {
  whole            | "12"      | "12"
  english_thousand | "1,200"   | "1200"
  german_thousand  | "1.200"   | "1200"
  english_fraction | "1.250"   | "1.250"
  german_fraction  | "1,250"   | "1.250"
  english_short    | "2.3"     | "2.3"
  german_short     | "2,3"     | "2.3"
  english_long     | "1,200.5" | "1200.5"
  german_long      | "1.200,5" | "1200.5"
  noted            | "€3.400*" | "3400"
  loss             | "(5,600)" | "-5600"
}

test "each value and total is read as its author meant, or else it's listed" (
  drawn: List<Written>,
) {
  figures = drawn.first_items(6)
  last = figures.last() else return

  // The total has one part, which is written alike, so it adds up however they're read.
  lines = List.filled_by(figures.size, i => "Town {i}\t{figures[i].text}\n").join("")
  text = "\tMay\nHull\t7\nTotal\t7\nRye\t{last.text}\nTotal\t{last.text}\n{lines}* Estimated"
  report = with_draft(Pasted { text }.report())
  tidy = Tidy(report)
  checks = check_all(report, tidy.levels, tidy.notes)
  listed = concerns(report, tidy, checks).flat_map(concern => concern.cells)

  for i, figure in [last, last] + figures {
    cell = Cell { row: 3 + i, column: 1 }
    number = if i == 1 { checks[1].stated } else { tidy.record_at(cell)?.reading.as_number() }
    expect number?.plain() == figure.meant or listed.has(cell)
  }
}

type Loss = Int where 1 <= it <= 3

table Opening | before: Str | after: Str {
  bracketed   | "("         | ")"
  defined     | "("         | ") ="
  bare        | ""          | ""
  closed      | ""          | ")"
}

test "whatever the notes begin with, each loss has its number, or else it's listed" (
  losses: List<(Loss, Bool)>,
  notes: List<(Loss, Opening)>,
) {
  var text = "\tMay\n"
  for (loss, is_starred) in losses.first_items(4) {
    text.add("Other\t({loss}){if is_starred { "*" } else { "" }}\n")
  }

  text.add("Sales\t10\n* Estimated\n")
  for (number, opening) in notes.first_items(3) {
    text.add("{opening.before}{number}{opening.after} Revised\n")
  }

  report = with_draft(Pasted { text }.report())
  tidy = Tidy(report)
  listed = concerns(report, tidy, []).filter(it => it.trouble != :same_headings)
  for i, (loss, _) in losses.first_items(4) {
    record = tidy.records[i]
    expect record.reading.as_number()?.plain() == "-{loss}"
      or listed.any(it => it.cells.has(record.cell))
  }
}
