// Finds each total's parts, and checks it against them.
import ./cell { Cell, Direction }
import ./figure { Figure }
import ./footnotes { Label, Note }
import ./headings { Level, rulings }
import ./mark { Rank, Sum }
import ./number { Number }
import ./report { Report }
import ./sheet { Sheet }

pub table Verdict | label: Str {
  agrees          | "Adds up"
  within_rounding | "Within rounding"
  differs         | "Doesn’t add up"
  incomplete      | "Parts missing"
  unstated        | "No total given"
  no_parts        | "No parts found"
}

pub fn Verdict.is_good(self) -> Bool { self is :agrees | :within_rounding }

// `added` is the sum of the parts that have a number, if any do, and `gaps` are the other parts.
pub data Check {
  key cell: Cell,
  parts: List<Cell>,
  gaps: List<Cell>,
  stated: Number?,
  added: Number?,
  verdict: Verdict,
}

// How much the total is above its parts.
pub fn Check.difference(self) -> Number? {
  (stated, added) = (try @stated, try @added)
  Number { units: stated.units - added.units, places: max(stated.places, added.places) }
}

pub fn check_all(report: Report, levels: [Level], notes: [Note]) -> List<Check> {
  // Each total is checked once, as it's marked, and no other cell is.
  claim every cell: Cell {
    result.count(it => it.cell == cell)
      == if report.sheet.mark_at(cell) is :total(_) { 1 } else { 0 }
  }

  claim every checked in result {
    report.sheet.mark_at(checked.cell) is :total(sum)
      and checked == check(report, checked.cell, sum, levels, notes)
  }

  report.sheet.cells_marked(:total).map(cell => {
    :total(sum) = report.sheet.mark_at(cell) else panic("it's marked as a total")
    check(report, cell, sum, levels, notes)
  })
}

spec fn figure_in(report: Report, cell: Cell, notes: [Note]) -> Number? {
  figure = Figure(report.sheet.text_at(cell), report.decimal_mark, notes)
  if figure.reading is :number(number) { number } else { none }
}

spec fn is_rounding_error(difference: Int, last_digits: Int) -> Bool {
  difference != 0 and -last_digits <= 2 * difference <= last_digits
}

pub fn check(report: Report, cell: Cell, sum: Sum, levels: [Level], notes: [Note]) -> Check {
  // A total is neither passed nor failed on the strength of a blank cell.
  claim if result.verdict is :agrees | :within_rounding | :differs {
    not report.sheet.is_blank(cell)
      and every part in result.parts { not report.sheet.is_blank(part) }
  }

  claim result.parts == parts_of(report, cell, sum, levels, notes)

  // It adds up just when it equals the sum of what's read from its parts.
  spec given = figure_in(report, cell, notes)
  spec is_complete = not result.parts.is_empty()
    and every part in result.parts { figure_in(report, part, notes) is not none }
  spec exact = result.parts.sum(part => figure_in(report, part, notes)?.units else 0)
  claim (result.verdict == :agrees)
    == (is_complete and given is some(total) and total.units == exact)
  claim (result.verdict is :agrees | :within_rounding | :differs)
    == (is_complete and given is not none)

  // Rounding excuses half a last digit for each figure, and only if it's allowed.
  spec digits = result.parts.sum(part => figure_in(report, part, notes)?.last_digit() else 0)
  claim (result.verdict == :within_rounding)
    == (report.is_rounded
      and is_complete
      and given is some(total)
      and is_rounding_error(total.units - exact, digits + total.last_digit()))

  // The figures that are shown beside the verdict are the ones that it came from.
  claim result.cell == cell and result.stated == given
  claim result.gaps == result.parts.filter(part => figure_in(report, part, notes) is none)
  claim (result.added is none)
    == every part in result.parts { figure_in(report, part, notes) is none }
  claim if result.added is some(added) { added.units == exact }

  parts = parts_of(report, cell, sum, levels, notes)
  numbers = parts.map(part => number_at(report, part, notes))
  stated = number_at(report, cell, notes)

  var gaps = List<Cell>()
  for i, number in numbers {
    if number is none { gaps.push(parts[i]) }
  }

  prove numbers.filter_map(it => it).sum(it => it.units)
    == parts.sum(part => figure_in(report, part, notes)?.units else 0)
  prove numbers.filter_map(it => it).sum(it => it.last_digit())
    == parts.sum(part => figure_in(report, part, notes)?.last_digit() else 0)
  verdict = judge(stated, numbers, report.is_rounded)
  Check { cell, parts, gaps, stated, added: add_up(numbers.filter_map(it => it)), verdict }
}

fn number_at(report: Report, cell: Cell, notes: [Note]) -> Number? {
  claim result == figure_in(report, cell, notes)

  Figure(report.sheet.text_at(cell), report.decimal_mark, notes).reading.as_number()
}

fn add_up(numbers: [Number]) -> Number? {
  claim (result is none) == numbers.is_empty()
  claim if result is some(total) { total.units == numbers.sum(it => it.units) }

  places = try numbers.map(it => it.places).max()
  Number { units: numbers.sum(it => it.units), places }
}

fn judge(stated: Number?, parts: [Number?], is_rounded: Bool) -> Verdict {
  spec is_complete = not parts.is_empty() and every part in parts { part is not none }
  spec exact = parts.filter_map(it => it).sum(it => it.units)
  claim (result == :agrees) == (is_complete and stated is some(given) and given.units == exact)
  claim if result == :within_rounding { is_rounded }
  claim if is_rounded and is_complete and stated is some(given) {
    digits = parts.filter_map(it => it).sum(it => it.last_digit()) + given.last_digit()
    (result == :within_rounding) == is_rounding_error(given.units - exact, digits)
  }

  // A blank part never counts as zero, whether that would pass the total or fail it.
  claim (result is :agrees | :within_rounding | :differs) == (is_complete and stated is not none)

  if parts.is_empty() { return :no_parts }
  total = stated else return :unstated
  if parts.any(part => part is none) { return :incomplete }

  numbers = parts.filter_map(it => it)
  difference = total.units - numbers.sum(it => it.units)
  if difference == 0 { return :agrees }

  // Rounding moves each figure, the total included, by at most half of its last digit.
  slack = (total.last_digit() + numbers.sum(it => it.last_digit())) / 2
  if is_rounded and -slack <= difference <= slack { :within_rounding } else { :differs }
}

spec fn is_of_its_kind(sheet: Sheet, total: Cell, sum: Sum, notes: [Note], cell: Cell) -> Bool {
  sheet.mark_at(cell) is :value | :total(_)
    and (not sum.same_heading
      or label_of(sheet, cell, sum.toward, notes) == label_of(sheet, total, sum.toward, notes))
}

spec fn ends_sum(
  report: Report,
  total: Cell,
  sum: Sum,
  levels: [Level],
  notes: [Note],
  cell: Cell,
) -> Bool {
  groupings = levels.filter(level => is_grouping(level, sum.toward))
  is_outside = any group in groups_of(report, total, groupings) {
    keeps_to(group, total, sum) and not groups_of(report, cell, groupings).has(group)
  }

  is_peer = rank_along(report.sheet, cell, sum.toward) is some(rank) and Int(rank) >= Int(sum.rank)
  is_of_its_kind(report.sheet, total, sum, notes, cell) and (is_outside or is_peer)
}

spec fn is_part(
  report: Report,
  total: Cell,
  sum: Sum,
  levels: [Level],
  notes: [Note],
  cell: Cell,
) -> Bool {
  steps = total.steps_to(cell, sum.toward)
  steps > 0
    and is_of_its_kind(report.sheet, total, sum, notes, cell)
    and rank_along(report.sheet, cell, sum.toward) is none
    and every other: Cell {
      if 0 < total.steps_to(other, sum.toward) <= steps {
        not ends_sum(report, total, sum, levels, notes, other)
      }
    }
}

// Lesser totals on the way are passed over, so that no figure counts twice.
fn parts_of(report: Report, total: Cell, sum: Sum, levels: [Level], notes: [Note]) -> List<Cell> {
  // Its parts are marked figures in its own row or column, on the side that it adds, each once.
  claim every part in result {
    report.sheet.mark_at(part) is :value | :total(_) and total.steps_to(part, sum.toward) > 0
  }

  claim result.all_distinct(part => part)

  // It takes every figure of its kind, blank or not, as far as the first one that ends it.
  claim every cell: Cell {
    if report.sheet.has(total) {
      result.has(cell) == is_part(report, total, sum, levels, notes, cell)
    }
  }

  // Whatever the helpers say, no value short of a part is skipped, and nothing counts twice through
  // a subtotal in the same line.
  claim every part in result {
    every cell: Cell {
      is_nearer = 0 < total.steps_to(cell, sum.toward) < total.steps_to(part, sum.toward)
      if is_nearer and report.sheet.mark_at(cell) == :value { result.has(cell) or sum.same_heading }
    }
  }

  claim every part in result {
    if report.sheet.mark_at(part) is :total(its) {
      its.toward.is_vertical() != sum.toward.is_vertical()
    }
  }

  sheet = report.sheet
  label: Text? = if sum.same_heading { label_of(sheet, total, sum.toward, notes) } else { none }
  groupings = levels.filter(level => is_grouping(level, sum.toward))
  bounds = groups_of(report, total, groupings).filter(group => keeps_to(group, total, sum))

  var parts = List<Cell>(), cell = total
  while sheet.next(cell, sum.toward) is some(next) {
    spec walked = total.steps_to(cell, sum.toward)

    invariant cell == total or (walked > 0 and sheet.has(cell))
    invariant parts.all_distinct(part => part)
    invariant every other: Cell {
      parts.has(other)
        == (total.steps_to(other, sum.toward) <= walked
          and is_part(report, total, sum, levels, notes, other))
    }

    invariant every other: Cell {
      if 0 < total.steps_to(other, sum.toward) <= walked {
        not ends_sum(report, total, sum, levels, notes, other)
      }
    }

    cell = next
    if sheet.mark_at(cell) is not :value | :total(_) { continue }
    if sum.same_heading and label_of(sheet, cell, sum.toward, notes) != label { continue }
    if not bounds.all(group => groups_of(report, cell, groupings).has(group)) { break }
    match rank_along(sheet, cell, sum.toward) {
      none => parts.push(cell)
      some(rank) => if Int(rank) >= Int(sum.rank) { break }
    }
  }

  parts.sorted()
}

// Nothing that `is_part` asks of a cell depends on what the figures say, so a blank is taken just
// as a number would be.
pub proof fn blanks_are_parts_too(
  a: Report,
  b: Report,
  total: Cell,
  sum: Sum,
  levels: [Level],
  notes: [Note],
  cell: Cell,
) {
  require a.sheet.has(total) and are_marked_alike(a.sheet, b.sheet)
  require identical(a.decisions, b.decisions)

  claim is_of_its_kind(a.sheet, total, sum, notes, cell)
    == is_of_its_kind(b.sheet, total, sum, notes, cell)
  claim rank_along(a.sheet, cell, sum.toward) == rank_along(b.sheet, cell, sum.toward)
  claim ends_sum(a, total, sum, levels, notes, cell) == ends_sum(b, total, sum, levels, notes, cell)
}

// Whether two sheets differ only in the text of cells that aren't headings.
spec fn are_marked_alike(a: Sheet, b: Sheet) -> Bool {
  a.height() == b.height() and a.width() == b.width() and every cell: Cell {
    a.mark_at(cell) == b.mark_at(cell)
      and (a.mark_at(cell) is not :heading(_, _) or a.text_at(cell) == b.text_at(cell))
  }
}

// Whether a level divides the figures in this direction into groups. Centered headings don't say
// where their groups end.
fn is_grouping(level: Level, toward: Direction) -> Bool {
  level.headings.all(
    it => it.grouping_reach().spread is :onward | :backward and not it.reach.toward.is_along(toward)
  )
}

fn groups_of(report: Report, cell: Cell, groupings: [Level]) -> List<Cell> {
  rulings(groupings, cell, report.decisions).filter_map(ruling => ruling.heading())
}

// A subtotal keeps to the groups that it's in, and a total to one that it stands at the head of.
// A heading beside a total that adds backward is just its label, such as "Total north".
fn keeps_to(group: Cell, total: Cell, sum: Sum) -> Bool {
  is_beside = if sum.toward.is_vertical() {
    group.row == total.row
  } else {
    group.column == total.column
  }

  if is_beside {
    sum.rank != :grand_total and sum.toward is :down | :right
  } else {
    sum.rank == :subtotal
  }
}

// The nearest heading above a figure that's added across, or to the left of one that's added down.
fn label_of(sheet: Sheet, cell: Cell, toward: Direction, notes: [Note]) -> Text? {
  side: Direction = if toward.is_vertical() { :left } else { :up }
  heading = try sheet.seek(
    cell,
    side,
    it => sheet.mark_at(it).role() == :heading and not sheet.is_blank(it),
  )
  Label(sheet.text_at(heading), notes).text
}

// A cell's rank as a total in this direction, or none if it's an ordinary part. A cell where a row
// of totals crosses a column of them is marked for one direction, but is a total in both.
fn rank_along(sheet: Sheet, cell: Cell, toward: Direction) -> Rank? {
  own = try sheet.mark_at(cell).sum()
  if own.toward.is_along(toward) { return own.rank }

  first_part = try sheet.seek(cell, own.toward, it => match sheet.mark_at(it) {
    :total(other) => other.toward.is_along(toward)
    else => sheet.mark_at(it) == :value
  })

  sheet.mark_at(first_part).sum()?.rank
}
