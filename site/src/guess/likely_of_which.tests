import ../rules/lone_cells { doubtful_titles }
import ./outcomes { drafted, sums_in }
import ./row_of_figures { mark_row_of_figures }

// Each record with its wholes, and each total with its parts.
fn wholes_and_sums(report: Report) -> List<Text> {
  values = Tidy(report).records.map(it => [it.cell] + report.wholes_of(it.cell))
  values.map(cells => cells.map(it => it.address()).join(" in ")) + sums_in(report)
}

test "an “of which” heading has to begin with those two words, in any case" {
  (label, outcome_of_b3) = each(
    ("OF WHICH fruit", "B3 in B2"),
    ("(Of\u{a0}which¹: fruit)", "B3 in B2"),
    ("of which total loss", "B3 in B2"),
    ("Fruit, of which some", "B3"),
    ("of whichever", "B3"),
  )

  expect wholes_and_sums(drafted("|May\nFood|9\n{label}|2")) == ["B2", outcome_of_b3]
}

test "rows in a later column are “of which” rows too, as far as the next label or a row with none" {
  expect wholes_and_sums(
    drafted("||May\nFood|Fresh|9\nof which|Fruit|2\n|Meat|3\n{each("Rent", "")}||4")
  ) == ["C2", "C3 in C2", "C4 in C2", "C5"]
}

test "a group with an “of which” row is still the total of its other members" {
  expect wholes_and_sums(drafted("|May\nFood|9\n of which organic|2\n Fruit|4\n Meat|5"))
    == ["B3 in B2", "B4", "B5", "B2 = B4 B5"]
}

test "an “of which” row isn't the total of the rows under it" {
  expect wholes_and_sums(drafted("|May\nFood|9\n of which fruit|5\n  Apples|2\n  Pears|3"))
    == ["B2", "B3 in B2", "B4 in B2", "B5 in B2"]
}

test "an “of which” heading that spreads marks its columns, but not a total's" {
  expect wholes_and_sums(drafted("|Staff|of which\n||women|nurses|Total\nHull|9|4|2|9"))
    == ["B3", "C3 in B3", "D3 in B3", "E3 = B3"]
  expect wholes_and_sums(drafted("||of which\n|Staff|women|Agency\nHull|9|4|2"))
    == ["B3", "C3 in B3", "D3"]
}

test "an “of which” column under Total holds values, unless there are others like it" {
  expect wholes_and_sums(drafted("|Men|Women|Total\n||||of which nurses\nHull|4|5|9|2"))
    == ["B3", "C3", "E3 in D3", "D3 = B3 C3"]
  repeated = "|Hull||York||Total\n" + "|n|of which nurses".repeat(3) + "\nMay|4|1|5|2|9|3"
  expect drafted(repeated).sheet.cells_marked(:total).map(it => it.address()) == ["F3", "G3"]
}

test "an “of which” column's total is found on either side of its parts, and in a row of totals" {
  columns = "\n" + "|All|of which women".repeat(3)
  expect sums_in(drafted("|Total||Doctors||Nurses{columns}\nHull|30|19|10|4|20|15"))
    == ["B3 = D3 F3", "C3 = E3 G3"]

  rows = "\nHull|10|4|20|15|30|19\nYork|8|3|12|9|20|12\nTotal|18|7|32|24|50|31"
  expect sums_in(drafted("|Doctors||Nurses||Total{columns}{rows}"))
      .filter(it => it.starts_with("G"))
    == ["G3 = C3 E3", "G4 = C4 E4", "G5 = G3 G4"]
}

const staff_by_rows = """
  ||Hull
  Doctors|All|10
  |of which women|4
  Nurses|All|20
  |of which women|15
  Total|All|30
  |of which women|19
  """

test "an “of which” row under Total adds those like it, if their labels have their own column" {
  expect wholes_and_sums(drafted(staff_by_rows.replace("All", each("All", ""))))
    == ["C2", "C3 in C2", "C4", "C5 in C4", "C6 = C2 C4", "C7 = C3 C5"]
}

test "an “of which” row holds values if the only ones like it are under totals too" {
  text = "||May\nHull||9\nTotal||9\n|of which men|2\nRye||5\nTotal||5\n|of which men|1"
  expect wholes_and_sums(drafted(text))
    == ["C2", "C4 in C3", "C5", "C7 in C6", "C3 = C2", "C6 = C5"]
}

// What follows an item or a total.
table Breakdown | lines: Str {
  nothing       | ""
  flush         | "of which: fruit|1\n"
  indented      | "  of which: fruit|1\n"
  missing       | "  Of which fruit|\n  of which meat|1\n"
  titled        | "  of which:\n    Fruit|1\n    Meat|..\n"
  nested        | "  of which fruit|2\n    of which pears|1\n"
}

test "whatever “of which” rows a list has, its items are records and its total adds just those" (
  first: Breakdown,
  second: Breakdown,
  rest: List<Breakdown>,
  last: Breakdown,
) {
  total = each("Total", "All items", "  Total", "  Net cost")
  var text = "|May\n", expected = List<Text>(), items = List<Text>(), sum = 0
  var like_rows = Map<Text, List<Text>>(), like_sums = List<Text>()
  breakdowns = [first, second] + rest.first_items(2) + [last]

  // By the rule, a total that's indented under such a row is one of them too.
  if total.starts_with(" ") and breakdowns[breakdowns.size - 2] == :flush { return }
  for i, breakdown in breakdowns {
    (whole, is_total) = ("B{text.lines().size + 1}", i == breakdowns.size - 1)
    if is_total {
      text.add("{total}|{sum}\n")
    } else {
      text.add("Item {i}|{10 * 2.pow(i)}\n")
      sum += 10 * 2.pow(i)
      items.push(whole)
      expected.push(whole)
    }

    for line in breakdown.lines.lines() {
      text.add("{line}\n")
      if not line.has('|') { continue }

      // One that's indented under "Total" adds those like it, if two of the items have one.
      cell = "B{text.lines().size}"
      edit like = like_rows.get_or_insert(line.cut('|').0.lower_ascii(), [])
      if is_total and total == "Total" and line.starts_with(" ") and like.size >= 2 {
        like_sums.push("{cell} = {like.join(" ")}")
      } else {
        expected.push("{cell} in {whole}")
        like.push(cell)
      }
    }

    if is_total { expected.extend(["{whole} = {items.join(" ")}"] + like_sums) }
  }

  // A row with only a label is doubtful as ever, if it isn't indented under the total.
  var report = drafted(text)
  titles = doubtful_titles(report.sheet, Tidy(report))
  expect titles.is_empty() or (last == :missing and total.starts_with(" "))
  for label in titles { mark_row_of_figures(edit report, label.row) }

  expect wholes_and_sums(report) == expected
}
