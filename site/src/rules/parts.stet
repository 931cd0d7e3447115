// Which cells a total adds up.
import ./cell { Cell, Direction, Index }
import ./footnotes { Label, Note }
import ./headings { Level, headings_over }
import ./mark { Choice, Rank, Sum }
import ./report { Report }
import ./sheet { Sheet }

spec fn is_of_which(report: Report, cell: Cell, toward: Direction) -> Bool {
  match toward {
    :up | :down => report.of_which.rows.has(cell.row)
    :left | :right => report.of_which.columns.has(cell.column)
  }
}

spec fn is_passed_over(report: Report, total: Cell, sum: Sum, cell: Cell) -> Bool {
  is_of_which(report, cell, sum.toward)
    and not (sum.same_heading and is_of_which(report, total, sum.toward))
}

spec fn is_of_its_kind(report: Report, total: Cell, sum: Sum, notes: [Note], cell: Cell) -> Bool {
  sheet = report.sheet
  sheet.mark_at(cell).is_figure()
    and not is_passed_over(report, total, sum, cell)
    and (not sum.same_heading
      or label_of(sheet, cell, sum.toward, notes) == label_of(sheet, total, sum.toward, notes))
}

spec fn ends_sum(
  report: Report,
  total: Cell,
  sum: Sum,
  levels: [Level],
  notes: [Note],
  cell: Cell,
) -> Bool {
  groupings = levels.filter(level => is_grouping(level, sum.toward))
  is_outside = any group in groups_of(report, total, groupings) {
    keeps_to(group, total, sum) and not groups_of(report, cell, groupings).has(group)
  }

  is_peer = rank_along(report, cell, sum.toward) is some(rank) and Int(rank) >= Int(sum.rank)
  is_of_its_kind(report, total, sum, notes, cell) and (is_outside or is_peer)
}

spec fn is_part(
  report: Report,
  total: Cell,
  sum: Sum,
  levels: [Level],
  notes: [Note],
  cell: Cell,
) -> Bool {
  steps = total.steps_to(cell, sum.toward)
  steps > 0
    and is_of_its_kind(report, total, sum, notes, cell)
    and rank_along(report, cell, sum.toward) is none
    and every other: Cell {
      if 0 < total.steps_to(other, sum.toward) <= steps {
        not ends_sum(report, total, sum, levels, notes, other)
      }
    }
}

// Whether a cell is where one of these rows or columns meets a total's own column or row.
spec fn is_in_lines(total: Cell, choice: Choice, lines: [Index], cell: Cell) -> Bool {
  match choice.lines {
    :rows => cell.column == total.column and lines.has(cell.row)
    :columns => cell.row == total.row and lines.has(cell.column)
  }
}

// `subtracted` has those of `cells` that aren't added.
pub data Parts { cells: List<Cell> = [], subtracted: List<Cell> = [] }

// A chosen part is one however it's marked, so that a total can't pass by leaving it out.
pub fn chosen_parts(sheet: Sheet, total: Cell, choice: Choice) -> Parts {
  claim every cell: Cell {
    if sheet.has(total) {
      is_chosen = is_in_lines(total, choice, choice.added, cell)
        or is_in_lines(total, choice, choice.subtracted, cell)
      result.cells.has(cell) == (sheet.has(cell) and is_chosen)
        and result.subtracted.has(cell)
          == (sheet.has(cell) and is_in_lines(total, choice, choice.subtracted, cell))
    }
  }

  claim result.cells.all_distinct(part => part)

  line = if choice.lines == :rows { sheet.column(total.column) } else { sheet.row(total.row) }
  cells = line.filter(cell => {
    choice.added.has(cell.line(choice.lines)) or choice.subtracted.has(cell.line(choice.lines))
  })

  Parts { cells, subtracted: cells.filter(cell => choice.subtracted.has(cell.line(choice.lines))) }
}

// The parts of an ordinary sum. Lesser totals on the way are passed over, so that no figure counts
// twice.
pub fn parts_of(
  report: Report,
  total: Cell,
  sum: Sum,
  levels: [Level],
  notes: [Note],
) -> List<Cell> {
  // Its parts are marked figures in its own row or column, on the side that it adds, each once.
  claim every part in result {
    report.sheet.mark_at(part).is_figure() and total.steps_to(part, sum.toward) > 0
  }

  claim result.all_distinct(part => part)

  // It takes every figure of its kind, blank or not, as far as the first one that ends it.
  claim every cell: Cell {
    if report.sheet.has(total) {
      result.has(cell) == is_part(report, total, sum, levels, notes, cell)
    }
  }

  // Whatever the helpers say, no value short of a part is skipped unless it's "of which". Only a
  // total in a like line takes such a figure, and none takes a subtotal in the same line.
  claim every part in result {
    every cell: Cell {
      is_nearer = 0 < total.steps_to(cell, sum.toward) < total.steps_to(part, sum.toward)
      if is_nearer and report.sheet.mark_at(cell) == :value {
        result.has(cell) or sum.same_heading or is_of_which(report, cell, sum.toward)
      }
    }
  }

  claim every part in result {
    if is_of_which(report, part, sum.toward) {
      is_of_which(report, total, sum.toward)
        and sum.same_heading
        and label_of(report.sheet, part, sum.toward, notes)
          == label_of(report.sheet, total, sum.toward, notes)
    }
  }

  claim every part in result {
    if report.sheet.mark_at(part) is :total(its) {
      its.bearing().is_vertical() != sum.toward.is_vertical()
    }
  }

  sheet = report.sheet
  label: Text? = if sum.same_heading { label_of(sheet, total, sum.toward, notes) } else { none }
  groupings = levels.filter(level => is_grouping(level, sum.toward))
  bounds = groups_of(report, total, groupings).filter(group => keeps_to(group, total, sum))

  var parts = List<Cell>(), cell = total
  while sheet.next(cell, sum.toward) is some(next) {
    spec walked = total.steps_to(cell, sum.toward)

    invariant cell == total or (walked > 0 and sheet.has(cell))
    invariant parts.all_distinct(part => part)
    invariant every other: Cell {
      parts.has(other)
        == (total.steps_to(other, sum.toward) <= walked
          and is_part(report, total, sum, levels, notes, other))
    }

    invariant every other: Cell {
      if 0 < total.steps_to(other, sum.toward) <= walked {
        not ends_sum(report, total, sum, levels, notes, other)
      }
    }

    cell = next
    if not sheet.mark_at(cell).is_figure() { continue }
    if passes_over(report, total, sum, cell) { continue }
    if sum.same_heading and label_of(sheet, cell, sum.toward, notes) != label { continue }
    if not bounds.all(group => groups_of(report, cell, groupings).has(group)) { break }
    match rank_along(report, cell, sum.toward) {
      none => parts.push(cell)
      some(rank) => if Int(rank) >= Int(sum.rank) { break }
    }
  }

  parts.sorted()
}

// A sum passes over "of which" lines, unless it's in one itself and keeps to its own heading.
fn passes_over(report: Report, total: Cell, sum: Sum, cell: Cell) -> Bool {
  lines = sum.toward.crosses()
  report.of_which.covers(cell, lines)
    and not (sum.same_heading and report.of_which.covers(total, lines))
}

// Nothing that `is_part` asks of a cell depends on what the figures say, so a blank is taken just
// as a number would be.
pub proof fn blanks_are_parts_too(
  a: Report,
  b: Report,
  total: Cell,
  sum: Sum,
  levels: [Level],
  notes: [Note],
  cell: Cell,
) {
  require a.sheet.has(total) and are_marked_alike(a.sheet, b.sheet)
  require identical(a.decisions, b.decisions) and identical(a.of_which, b.of_which)

  claim is_of_its_kind(a, total, sum, notes, cell) == is_of_its_kind(b, total, sum, notes, cell)
  claim rank_along(a, cell, sum.toward) == rank_along(b, cell, sum.toward)
  claim ends_sum(a, total, sum, levels, notes, cell) == ends_sum(b, total, sum, levels, notes, cell)
}

// Whether two sheets differ only in the text of cells that aren't headings.
spec fn are_marked_alike(a: Sheet, b: Sheet) -> Bool {
  a.height() == b.height() and a.width() == b.width() and every cell: Cell {
    a.mark_at(cell) == b.mark_at(cell)
      and (a.mark_at(cell) is not :heading(_, _) or a.text_at(cell) == b.text_at(cell))
  }
}

// Whether a level divides the figures in this direction into groups. Centered headings don't say
// where their groups end.
fn is_grouping(level: Level, toward: Direction) -> Bool {
  level.headings.all(
    it => it.grouping_reach().spread is :onward | :backward and not it.reach.toward.is_along(toward)
  )
}

fn groups_of(report: Report, cell: Cell, groupings: [Level]) -> List<Cell> {
  headings_over(groupings, cell, report.decisions)
}

// A subtotal keeps to the groups that it's in, and a total to one that it stands at the head of.
// A heading beside a total that adds backward is just its label, such as "Total north".
fn keeps_to(group: Cell, total: Cell, sum: Sum) -> Bool {
  is_beside = if sum.toward.is_vertical() {
    group.row == total.row
  } else {
    group.column == total.column
  }

  if is_beside {
    sum.rank != :grand_total and sum.toward is :down | :right
  } else {
    sum.rank == :subtotal
  }
}

// The nearest heading above a figure that's added across, or to the left of one that's added down.
fn label_of(sheet: Sheet, cell: Cell, toward: Direction, notes: [Note]) -> Text? {
  side: Direction = if toward.is_vertical() { :left } else { :up }
  heading = try sheet.seek(
    cell,
    side,
    it => sheet.mark_at(it).role() == :heading and not sheet.is_blank(it),
  )
  Label.of_heading(sheet.text_at(heading), notes).text
}

// A cell's rank as a total in this direction, or none if it's an ordinary part. A cell where a row
// of totals crosses a column of them is marked for one direction, but is a total in both.
fn rank_along(report: Report, cell: Cell, toward: Direction) -> Rank? {
  sheet = report.sheet
  own = try sheet.mark_at(cell).sum()
  if own.bearing().is_along(toward) { return own.rank }

  // Chosen parts have no regard to headings.
  across = Sum {
    toward: own.bearing(),
    same_heading: own.same_heading and own.makeup.choice() is none,
  }

  first_part = try sheet.seek(cell, across.toward, it => match sheet.mark_at(it) {
    _ if passes_over(report, cell, across, it) => false
    :total(other) => other.bearing().is_along(toward)
    else => sheet.mark_at(it) == :value
  })

  sheet.mark_at(first_part).sum()?.rank
}
