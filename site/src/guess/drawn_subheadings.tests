// What has to hold of the guessed reach of subheadings, across columns and down rows.
import ../rules/cell { Block }
import ../rules/mark { Role }
import ../rules/records { Tidy }
import ../rules/report { Report }
import ../rules/sheet { Sheet }
import ./marking { mark_as }
import ./outcomes { drafted, paths, with_draft }

// What's under one outer heading. Each character is a line of figures, and a letter is a
// subheading.
table Group | written: Str | meant: Str {
  bare      | "."          | "."
  bare_wide | ".."         | ".."
  single    | "a"          | "a"
  pair      | "ab"         | "ab"
  spreading | "a.b."       | "aabb"
  centered  | ".a."        | "aaa"
}

// `lines` has each line's outer heading, its subheading and its figure.
data Drawn { lines: List<List<Text>> = [], meant: List<List<Text>> = [] }

fn Drawn.new(groups: [Group], is_repeated: Bool) -> Drawn {
  var drawn = Drawn {}
  for i, group in groups.first_items(4) {
    for j in 0..group.written.size {
      outer = if j == 0 or is_repeated { "Outer {i}" } else { "" }
      drawn.lines.push([outer, subheading(group.written[j], i), "7"])
      drawn.meant.push(["Outer {i}", subheading(group.meant[j], i)].filter(it => not it.is_empty()))
    }
  }

  drawn
}

fn subheading(letter: u8, group: Int) -> Text {
  if letter == '.' { "" } else { "Inner {Char(letter)}{group}" }
}

// The lines are rows under one heading, or else columns beside one label.
fn Drawn.report(self, is_across: Bool) -> Report {
  first: List<List<Text>> = [["", "", "Hull"]]
  rows = first + @lines
  turned = List.filled_by(3, i => rows.map(row => "{row[i]}"))
  Report { sheet: Sheet(if is_across { turned } else { rows }) }
}

// The figures, the outer headings and the subheadings are each marked in one step, in any order.
fn Drawn.by_hand(self, is_across: Bool, order: [Int]) -> Report {
  var report = @report(is_across)
  for i in order {
    block = if is_across {
      Block { top: i, left: 1, bottom: i, right: @lines.size }
    } else {
      Block { top: 1, left: i, bottom: @lines.size, right: i }
    }

    mark_as(edit report, [block], if i == 2 { Role.value } else { :heading })
  }

  report
}

fn Drawn.every_way(self, is_across: Bool) -> List<Report> {
  [with_draft(@report(is_across))]
    + [[2, 0, 1], [2, 1, 0], [0, 1, 2], [1, 2, 0]].map(it => @by_hand(is_across, it))
}

// Each record's headings and undecided rivals, with the outer one first.
fn claims(report: Report) -> List<List<Text>> {
  Tidy(report).records.map(record => {
    cells = record.rulings.flat_map(ruling => match ruling {
      :disputed(rivals) => rivals
      else => [ruling.heading()].filter_map(it => it)
    })

    cells.map(it => "{report.sheet.text_at(it)}").filter(it => it != "Hull").sorted().reversed()
  })
}

test "no subheading reaches a value under another outer heading" (
  first: Group,
  rest: List<Group>,
  is_repeated: Bool,
  is_across: Bool,
) {
  drawn = Drawn([first] + rest, is_repeated)
  for report in drawn.every_way(is_across) {
    for i, found in claims(report) {
      expect found[0] == drawn.meant[i][0]
      expect found.all(heading => heading.last_bytes(1) == found[0].last_bytes(1))
    }
  }
}

// A table that centers some subheadings and not others may be read either way.
test "each subheading reaches all of its own values, whether or not it's centered" (
  first: Group,
  rest: List<Group>,
  is_repeated: Bool,
  is_across: Bool,
) {
  is_centered = each(true, false)
  groups = ([first] + rest).map(it => if (it == :centered) == is_centered { it } else { :bare })
  drawn = Drawn(groups, is_repeated)
  for report in drawn.every_way(is_across) { expect claims(report) == drawn.meant }
}

test "subheadings keep to their outer headings at each of three levels" {
  expect paths(drafted("|Area|People\n||Adults||Young\n||Men|Women\nHull|1|2|3|4")) == [
    "Area · Hull",
    "People · Adults · Men · Hull",
    "People · Adults · Women · Hull",
    "People · Young · Hull",
  ]
}

test "subheadings keep to centered outer headings, which reach all their columns" {
  expect paths(drafted("||People|||Area\n|Men|Women\nHull|1|2|3|4|5|6"))[2..]
    == ["People · Women · Hull", "Area · Hull", "Area · Hull", "Area · Hull"]
}

test "a second panel's subheadings keep to its outer headings, which are free of the first's" {
  panel = "||Men|Women\nHull|1|2|3\n"
  outer = "|Area|People\n"
  expect paths(drafted(outer + panel + each("{outer}", "") + panel))[3..]
    == ["Area · Hull", "People · Men · Hull", "People · Women · Hull"]
  expect paths(drafted("|May|June|July\nHull|1|2|3\n\n|Summer||Fall\nRye|4|5|6"))[4]
    == "June · Rye · Summer"
}

test "a code that names one row is no outer heading to a group" {
  (a, b) = each(("1", "2"), ("E12", "E06"))
  expect paths(drafted("|||May\n{a}|North|Hull|3\n{b}||York|4"))[1] == "May · {b} · North · York"
  expect paths(drafted("||May\nA|North|7\nB| Hull|3\nC| York|4"))[1] == "May · C · North · York"
}

test "a title ends with the outer heading that's repeated beside its members" {
  expect paths(drafted("Region|Town|May\nNorth|Isles\nNorth| Wick|3\nAbroad||5")).last()
    == "May · Abroad"
}
