// What has to hold of a group that's headed "Total", whatever the other groups have.
import ../rules/cell { Cell, parse_ranges }
import ../rules/helpers { addresses, at }
import ../rules/mark { Role }
import ../rules/records { Tidy }
import ../rules/review { concerns }
import ../rules/totals { check_all }
import ./marking { mark_as }
import ./outcomes { checks_in, drafted, sum_line }

// Two of these have the same words.
table Member | label: Str {
  hull       | "Hull"
  york       | "York"
  young      | "<65"
  old        | "65+"
}

// A group has its first member, and any others that are drawn.
data Group { first: Member, others: List<Member> }

fn Group.members(self) -> List<Member> { Set.of([@first] + @others.first_items(3)).keys() }

// The rows under Total are `slip` too large, which may make one equal to some other sum.
test "a row under Total adds the rows like it if there are two, and otherwise has a record" (
  first: Group,
  rest: List<Group>,
  total: Group,
  is_first: Bool,
  has_figures: Bool,
  slip: u8,
) {
  others = [first] + rest.first_items(3)
  groups = if is_first { [total] + others } else { others + [total] }
  own = if is_first { 0 } else { others.size }

  // No two sets of the other groups' rows have the same sum.
  var rows = List<(Int, Member, Cell)>(), row = 0
  for i, group in groups {
    row += 1
    for member in group.members() {
      row += 1
      rows.push((i, member, Cell { row, column: 1 }))
    }
  }

  var text = "Town|May", records = List<Cell>(), sums = List<Text>()
  for i, group in groups {
    text.add(if i == own { "\nTotal" } else { "\nGroup {i}" })
    if has_figures { text.add("|1") }
    for (_, member, cell) in rows.filter(it => it.0 == i) {
      parts = rows.filter(it => it.0 != own and it.1 == member).map(it => it.2)
      is_total = i == own and parts.size >= 2
      figure = if is_total { parts.sum(it => 3.pow(it.row)) + slip } else { 3.pow(cell.row) }
      text.add("\n  {member.label}|{figure}")
      if is_total { sums.push("{cell.address()} = {addresses(parts)}") } else { records.push(cell) }
    }
  }

  report = drafted(text)
  tidy = Tidy(report)
  checks = check_all(report, tidy.levels, tidy.notes)
  members = checks.filter(check => rows.any(it => it.2 == check.cell))
  expect tidy.records.map(it => it.cell) == records
  expect members.map(sum_line) == sums
  expect members.all(it => it.verdict == if slip == 0 { :agrees } else { :differs })
  if slip == 0 and not has_figures { expect concerns(report, tidy, checks).is_empty() }
}

// Each total's parts, and then how many cells To review lists.
fn sums_and_listed(text: Str) -> List<Text> {
  report = drafted(text.replace(";", "\n"))
  checks = checks_in(report)
  checks.map(sum_line)
    + ["{concerns(report, Tidy(report), checks).sum(it => it.cells.size)} listed"]
}

test "a label is the same in any case and with any markers, and an item in no group isn't a part" {
  expect sums_and_listed(
    "|May;Hull|9;Men; Hull*|1;Women; HULL (a)|5;Total; Hull|6;* Low;(a) Revised"
  ) == ["B8 = B4 B6", "0 listed"]
}

test "a Total inside a group adds that group's rows, and one outside adds them all" {
  north = "North; Men;  Hull|1; Women;  Hull|2; Total;  Hull|3"
  south = "South; Men;  Hull|10; Women;  Hull|20; Total;  Hull|30"
  expect sums_and_listed("|May;{north};{south};Total; Hull|33")
    == ["B8 = B4 B6", "B15 = B11 B13", "B17 = B4 B6 B11 B13", "0 listed"]
}

test "a deeper row under Total adds the like rows that are under the same titles" {
  groups = [("Men", 1), ("Women", 2), ("Total", 3)].map(
    ((name, n)) => "{name}; North;  Other|{n}; South;  Other|{10 * n}"
  )
  expect sums_and_listed("|May;" + groups.join(";")) == ["B14 = B4 B9", "B16 = B6 B11", "0 listed"]
}

test "a row isn't added along with one that it's inside" {
  expect sums_and_listed("|May;Men; York|1;  York|1;Women; York|5;Total; York|6")
    == ["B3 = B4", "B8 = B3 B6", "0 listed"]
}

test "each of several Totals adds the groups on its own side, and a last or first one adds all" {
  (north, south) = ("A; Hull|1;B; Hull|2", "C; Hull|10;D; Hull|20")
  expect sums_and_listed(
    "|May;{north};Total north; Hull|3;{south};Total south; Hull|30;Total; Hull|33"
  ) == ["B7 = B3 B5", "B13 = B9 B11", "B15 = B3 B5 B9 B11", "0 listed"]
  expect sums_and_listed(
    "|May;Total; Hull|33;Total north; Hull|3;{north};Total south; Hull|30;{south}"
  ) == ["B3 = B7 B9 B13 B15", "B5 = B7 B9", "B11 = B13 B15", "0 listed"]
}

test "groups that are all called totals of something hold values" {
  groups = "|May;Total imports; Goods|1;Total exports; Goods|2;Total transit; Goods|4"
  expect sums_and_listed(groups) == ["0 listed"]
  expect sums_and_listed("{groups};Total; Goods|7") == ["B9 = B3 B5 B7", "0 listed"]
}

test "Total's own figure is still checked against the rows under it" {
  groups = "Men|4; Hull|1; York|3;Women|12; Hull|5; York|7"
  total = "Total|{each(16, 17)}; Hull|6; York|10"
  expect sums_and_listed("|May;{groups};{total}").has("B8 = B9 B10")
  expect sums_and_listed("|May;{total};{groups}").has("B2 = B3 B4")
}

test "the rows under Total are still its members if their labels are marked again" {
  text = "|May\nMen\n Hull|1\nWomen\n Hull|5\nTotal|9\n Hull|6"
  var report = drafted(text)
  for role in [Role.unmarked, :heading] {
    mark_as(edit report, parse_ranges("A2:A7") else [], role)
  }

  expect report.sheet.mark_at(at("A7")) == report.sheet.mark_at(at("A5"))
}

test "a row under Total adds its like rows in a column of totals too" {
  rows = "Men; Hull|1|2|3;Women; Hull|4|5|9;Total; Hull|5|7|12"
  expect sums_and_listed("|May|June|{each("Total", "Both")};{rows}")
    == ["D3 = B3 C3", "D5 = B5 C5", "B7 = B3 B5", "C7 = C3 C5", "D7 = D3 D5", "0 listed"]
}
