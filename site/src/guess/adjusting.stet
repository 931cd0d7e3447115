// The changes that leave each cell its role, but may call for new guesses.
import ../rules/cell { Cell, Direction, Index, Lines }
import ../rules/mark { LevelId, Reach, Spread }
import ../rules/report { Report }
import ./revise { revise_guesses }

pub fn turn_headings(edit report: Report, cells: [Cell], toward: Direction) {
  change_reach(edit report, cells, it => it.toward = toward)
}

// A spread that a person has chosen is no longer kept to its outer heading.
pub fn choose_spread(edit report: Report, cells: [Cell], spread: Spread) {
  for cell in cells { report.settle_spread(cell) }
  change_reach(edit report, cells, it => it.spread = spread)
}

fn change_reach(edit report: Report, cells: [Cell], change: fn(edit Reach)) {
  for cell in cells {
    :heading(level, before) = report.sheet.mark_at(cell) else continue
    var reach = before
    change(edit reach)
    report.sheet.set_mark(cell, :heading(level, reach))
  }

  revise_guesses(edit report, :headings)
}

// With no `existing` level, they get a new one.
pub fn move_to_level(edit report: Report, cells: [Cell], existing: LevelId?) {
  level = existing else report.add_level()
  for cell in cells {
    reach = report.sheet.mark_at(cell).reach() else continue
    report.sheet.set_mark(cell, :heading(level, reach))
  }

  revise_guesses(edit report, :headings)
}

pub fn set_of_which(edit report: Report, lines: Lines, picked: [Index], is_marked: Bool) {
  for line in picked { report.of_which.set(lines, line, is_marked) }
  revise_guesses(edit report, :of_which)
}

pub fn with_kept_marks(before: Report, fresh: Report) -> Report {
  var report = before.carried_to(fresh)
  revise_guesses(edit report, :text)
  report
}
