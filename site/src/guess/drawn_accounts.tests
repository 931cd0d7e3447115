// What has to hold of a list of items and its total, however that's indented.
import ../rules/cell { Block, Cell }
import ../rules/helpers { addresses, report_of }
import ../rules/mark { Role }
import ../rules/records { Tidy }
import ../rules/report { Report }
import ../rules/totals { check_all }
import ./marking { mark_as }
import ./outcomes { drafted, listed_rows }
import ./row_of_figures { mark_row_of_figures }

type Items = Int where 2 <= it <= 4
type Indent = Int where 0 <= it <= 2

table Wording | label: Str {
  plain       | "Total"
  named       | "Total costs:"
  doubtful    | "All costs"
}

// A section may begin with a group of its own, and have one more item after its total.
data Section { items: Items, wording: Wording, indent: Indent, has_group: Bool, has_more: Bool }

data Accounts {
  lines: List<Text> = ["|2025"],
  records: List<Text> = [],
  sums: List<Text> = [],
  values: List<Cell> = [],
  totals: List<Cell> = [],
  // The items, by their position, that have only a label.
  gaps: List<Int> = [],
}

fn Accounts.next_cell(self) -> Cell { Cell { row: @lines.size, column: 1 } }

// No two sets of items have the same sum.
fn Accounts.add_item(edit self, indent: Int, path: Str) -> (Cell, Int) {
  (cell, figure) = (@next_cell(), if @gaps.has(@values.size) { 0 } else { 3 * 2.pow(@values.size) })
  @lines.push("{" ".repeat(indent)}Item {cell.row}|{if figure == 0 { "" } else { "{figure}" }}")
  @records.push("{path} · Item {cell.row}")
  @values.push(cell)
  (cell, figure)
}

fn Accounts.new(sections: [Section], gaps: List<Int> = []) -> Accounts {
  var accounts = Accounts { gaps }
  for i, section in sections.first_items(3) {
    accounts.lines.push("Part {i}")
    var parts = List<(Cell, Int)>()
    if section.has_group {
      accounts.lines.push(" Staff")
      parts.push(accounts.add_item(2, "2025 · Part {i} · Staff"))
    }

    for _ in 0..section.items { parts.push(accounts.add_item(1, "2025 · Part {i}")) }

    indent = 1 + section.indent
    accounts.totals.push(accounts.next_cell())
    accounts.sums.push(addresses(parts.map(it => it.0)))
    accounts.lines.push("{" ".repeat(indent)}{section.wording.label}|{parts.sum(it => it.1)}")
    if section.has_more { _ = accounts.add_item(indent, "2025 · Part {i}") }
  }

  accounts
}

fn Accounts.by_hand(self, order: [Role]) -> Report {
  var report = report_of(@lines.join("\n"))
  for role in order {
    blocks: List<Block> = match role {
      :value => @values.map(cell => cell.block())
      :total => @totals.map(cell => cell.block())
      else => [
        Cell { row: 0, column: 1 }.block(),
        Block { top: 1, left: 0, bottom: @lines.size - 1, right: 0 },
      ]
    }

    mark_as(edit report, blocks, role)
  }

  report
}

test "each item has a record, each total adds its items, and no level is empty" (
  first: Section,
  rest: List<Section>,
) {
  accounts = Accounts([first] + rest)
  for report in [
    drafted(accounts.lines.join("\n")),
    accounts.by_hand([:value, :total, :heading]),
    accounts.by_hand([:value, :heading, :total]),
    accounts.by_hand([:heading, :value, :total]),
  ] {
    tidy = Tidy(report)
    expect tidy.records.map(record => record.path()) == accounts.records
    expect check_all(report, tidy.levels, []).map(it => addresses(it.parts)) == accounts.sums
    for i in 0..tidy.levels.size { expect tidy.records.any(it => it.headings[i] is not none) }
  }
}

type Gap = Int where 0 <= it < 8

// Only its sum would show that "All costs" is a total, and a label with figures indented under it
// is a real title, so neither is drawn here.
test "once each listed item is said to be a row of figures, it's as good as any other" (
  first: Section,
  rest: List<Section>,
  gaps: List<Gap>,
  is_upward: Bool,
) {
  sections = ([first] + rest).map(it => Section { ..it, wording: :plain, has_more: false })
  accounts = Accounts(sections, gaps: gaps.first_items(3).map(gap => Int(gap)))
  var report = drafted(accounts.lines.join("\n"))
  listed = listed_rows(report).filter(cell => report.sheet.text_at(cell).starts_with("Item"))
  for label in if is_upward { listed.reversed() } else { listed } {
    mark_row_of_figures(edit report, label.row)
  }

  tidy = Tidy(report)
  checks = check_all(report, tidy.levels, [])
  expect tidy.records.map(record => record.path()) == accounts.records
  expect checks.map(it => addresses(it.parts)) == accounts.sums
  for i in 0..tidy.levels.size { expect tidy.records.any(it => it.headings[i] is not none) }
  for check in checks {
    expect (check.verdict == :agrees) == not check.parts.any(it => report.sheet.is_blank(it))
  }
}
