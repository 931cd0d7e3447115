// What the indents in a column of labels mean. A label is a group if a deeper one follows it, but
// accounts also indent a total deeper than the items that it adds.
import ../rules/cell { Block, Cell, Index }
import ../rules/figure { Figure }
import ../rules/footnotes { is_note_row }
import ../rules/report { Report }
import ../rules/sheet { Sheet }
import ./body { holds_figure }
import ./look { look_at }
import ./wording { may_say_total, says_total, words_at }

// An indented total has the depth of its items, and so do any figures that are indented with it.
// Every other label's depth is its indent. `wholes` has the parents whose members are all "of
// which" rows.
pub data Outline {
  depths: Map<Cell, Int> = Map(),
  parents: Set<Cell> = Set(),
  wholes: Set<Cell> = Set(),
  indented_totals: Set<Cell> = Set(),
}

pub fn Outline.new(report: Report, column: Index) -> Outline {
  sheet = report.sheet
  filled = sheet.column(column).filter(cell => not sheet.is_blank(cell))
  notes = Set.of(filled.filter(cell => is_note(report, cell)))
  labels = filled.filter(cell => not notes.has(cell))

  // Totals pass over "of which" rows, so those have no say in which labels are totals.
  var outline = outline_of(report, labels.filter(it => not report.of_which.covers(it, :rows)))
  for i, label in labels {
    if not report.of_which.covers(label, :rows) { continue }
    outline.depths[label] = sheet.indent_at(label)
    above = labels.get(i - 1) else continue
    if sheet.indent_at(above) < sheet.indent_at(label) and not outline.parents.has(above) {
      outline.parents.add(above)
      outline.wholes.add(above)
    }
  }

  for note in notes { outline.depths[note] = sheet.indent_at(note) }

  outline
}

// A note is no member of a group, whether or not it's marked yet. A title may begin like one, as
// "1 Coast" does, but it has something indented under it.
fn is_note(report: Report, cell: Cell) -> Bool {
  sheet = report.sheet
  if sheet.mark_at(cell) == :footnote { return true }
  next = sheet.seek(cell, :down, it => not sheet.is_blank(it))
  sheet.seek(cell, :right, it => not sheet.is_blank(it)) is none
    and is_note_row(sheet, cell.row)
    and not (next is some(below) and sheet.indent_at(below) > sheet.indent_at(cell))
}

fn outline_of(report: Report, labels: [Cell]) -> Outline {
  sheet = report.sheet

  // The list that a total could close begins at `first`.
  var outline = Outline {}, first = 0
  for i, label in labels {
    if outline.depths.has(label) { continue }
    indent = sheet.indent_at(label)
    outline.depths[label] = indent
    next = labels.get(i + 1) else break
    if sheet.indent_at(next) <= indent { continue }
    if not has_figures_beside(report, label) {
      outline.parents.add(label)
      continue
    }

    if closes_list(report, labels[first..=i], labels[i + 1..]) {
      outline.indented_totals.add(next)
      outline.depths[next] = indent
      for it in labels[i + 2..] {
        if sheet.indent_at(it) < sheet.indent_at(next) or not has_figures_beside(report, it) {
          break
        }

        outline.depths[it] = indent
      }
    } else {
      outline.parents.add(label)
    }

    first = i + 1
  }

  outline
}

// The depths at which some label is a group.
pub fn Outline.group_depths(self) -> Set<Int> { Set.of(@parents.keys().map(it => @depths[it])) }

// The total that's indented under an item, if there is one, and the labels that are indented with
// it.
pub fn Outline.leveled_with(self, sheet: Sheet, item: Cell) -> List<Cell> {
  claim every label in result { label.row > item.row }

  below = @depths.keys().filter(label => label.row > item.row).sorted()
  below.first_items(below.find_where(it => @depths[it] == sheet.indent_at(it)) else below.size)
}

// Whether the first of `rest` is the total of `items`, and not a member of the last of them.
fn closes_list(report: Report, items: [Cell], rest: [Cell]) -> Bool {
  (item, total) = (items[items.size - 1], rest[0])
  (words, members) = (words_at(report, total), members_of(report, item, rest))

  // One of several members might equal the sum of the items by chance.
  is_likely = members.size == 1 or says_total(words) or may_say_total(words)
  if is_likely and adds_up(report, total, items.reversed()) { return true }

  // A sum that keeps to its own label, even by a guess, adds like rows and not the list above it.
  is_marked = beside(report, total).any(cell => {
    report.sheet.mark_at(cell) is :total(sum) and sum.toward == :up and not sum.same_heading
  })

  (is_marked or says_total(words))
    and not adds_up(report, item, members)
    and members_of(report, total, rest[1..]).size < 2
}

// The labels that are one step deeper than a label, out of those that follow it.
fn members_of(report: Report, label: Cell, rest: [Cell]) -> List<Cell> {
  sheet = report.sheet
  end = rest.find_where(it => sheet.indent_at(it) <= sheet.indent_at(label)) else rest.size
  rest[..end].filter(it => sheet.indent_at(it) <= sheet.indent_at(rest[0]))
}

// Whether most of a row's numbers are the sums of two or more rows from the start of `parts`.
fn adds_up(report: Report, total: Cell, parts: [Cell]) -> Bool {
  numbered = beside(report, total).filter(cell => units_at(report, cell) != 0)
  fitting = numbered.count(cell => {
    stated = units_at(report, cell)
    numbers = parts.map(it => units_at(report, Cell { ..cell, row: it.row })).filter(it => it != 0)
    var sum: i128 = 0
    for i, number in numbers {
      sum += number
      if i > 0 and sum == stated { return true }
    }

    false
  })

  2 * fitting > numbered.size
}

// This only serves a guess at the layout, so a cell with no number may as well add nothing.
fn units_at(report: Report, cell: Cell) -> i128 {
  Figure(report.sheet.text_at(cell), report.decimal_mark, []).reading.as_number()?.units else 0
}

// The row is known to be a label's, so whatever may stand for a figure counts, even a placeholder.
fn has_figures_beside(report: Report, label: Cell) -> Bool {
  beside(report, label)
    .any(cell => holds_figure(report, cell) or look_at(report, cell) is not :amount | :other)
}

fn beside(report: Report, label: Cell) -> List<Cell> {
  Block { ..label.block(), left: label.column + 1, right: report.sheet.width() - 1 }.cells()
}
