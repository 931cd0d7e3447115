// A guess at what each total adds up, found by trying the ways that it might.
import ../rules/cell { Cell, Direction }
import ../rules/footnotes { Note, notes_in }
import ../rules/headings { Level }
import ../rules/mark { Rank, Sum }
import ../rules/report { Report }
import ../rules/sheet { Sheet }
import ../rules/totals { Check, check }

// So that a large table stays quick, only this many totals of a line are tried, and the search
// gives up after this many lines that don't add up in any way.
const sample_size = 6
const most_misfits = 8

const exact_points = 4
const close_points = 3

spec fn is_guess(sheet: Sheet, cell: Cell) -> Bool {
  sheet.mark_at(cell) is :total(sum) and sum.is_guessed
}

pub spec fn differs_only_in_guesses(before: Sheet, after: Sheet) -> Bool {
  every cell: Cell {
    if is_guess(before, cell) {
      is_guess(after, cell)
    } else {
      after.mark_at(cell) == before.mark_at(cell)
    }
  }
}

// Only a sum that `is_guessed` is changed.
pub fn fit_sums(edit report: Report) {
  claim differs_only_in_guesses((old report).sheet, report.sheet)

  (levels, notes) = (report.levels(), notes_in(report.sheet))
  fit_sums_at(edit report, report.sheet.cells_marked(:total), levels, notes)
}

// One line's rank affects the others, so there are two passes.
pub fn fit_sums_at(edit report: Report, cells: [Cell], levels: [Level], notes: [Note]) {
  claim differs_only_in_guesses((old report).sheet, report.sheet)

  for _ in 0..2 {
    var misfits = 0
    for line in guessed_lines(report, cells) {
      if not fit_line(edit report, line, levels, notes) { misfits += 1 }
      if misfits == most_misfits { break }
    }
  }
}

data Line { sum: Sum, cells: List<Cell> }

fn guessed_lines(report: Report, cells: [Cell]) -> List<Line> {
  claim every line in result {
    line.sum.is_guessed and every cell in line.cells { is_guess(report.sheet, cell) }
  }

  var lines = Map<(Sum, Int), Line>()
  for cell in cells {
    sum = report.sheet.mark_at(cell).sum() else continue
    if not sum.is_guessed { continue }
    position: Int = cell.line(sum.toward.crosses())
    lines.get_or_insert((sum, position), Line { sum, cells: [] }).cells.push(cell)
  }

  lines.values()
}

// Returns whether the line now mostly adds up.
fn fit_line(edit report: Report, line: Line, levels: [Level], notes: [Note]) -> Bool {
  proved require line.sum.is_guessed and every cell in line.cells { is_guess(report.sheet, cell) }
  claim differs_only_in_guesses((old report).sheet, report.sheet)

  sample = line.cells.first_items(sample_size)
  enough = 2 * sample.size + 1
  var best = copy line.sum, best_score = score(report, sample, line.sum, levels, notes)
  for sum in candidates(line) {
    if best_score >= close_points * sample.size { break }
    points = score(report, sample, sum, levels, notes)

    // A way that fits only a few by chance mustn't displace the obvious one.
    if points > best_score and (points >= enough or best_score == 0) {
      (best, best_score) = (sum, points)
    }
  }

  for cell in line.cells { report.sheet.set_mark(cell, :total(copy best)) }

  best_score >= enough
}

// The simplest come first. A row of totals adds up or down, but a single cell may add any way.
fn candidates(line: Line) -> List<Sum> {
  claim every sum in result { sum.is_guessed }

  var sums = List<Sum>()
  for same_heading in [false, true] {
    for rank in Rank.all {
      for toward in [Direction.up, :left, :down, :right] {
        if line.cells.size == 1 or toward.is_along(line.sum.toward) {
          sums.push(Sum { toward, rank, same_heading, is_guessed: true })
        }
      }
    }
  }

  sums
}

fn score(report: Report, totals: [Cell], sum: Sum, levels: [Level], notes: [Note]) -> Int {
  totals.sum(cell => points_for(check(report, cell, sum, levels, notes)))
}

pub fn is_close(checked: Check) -> Bool { points_for(checked) >= close_points }

fn points_for(checked: Check) -> Int {
  if checked.parts.is_empty() { return 0 }
  difference = checked.difference() else return 1
  if difference.units == 0 { return exact_points }
  slack = difference.last_digit() * (checked.parts.size / 2)
  if -slack <= difference.units <= slack { close_points } else { 1 }
}
