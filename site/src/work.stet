// The report that's open, its history, and all that follows from it.
import extra/undo
import ./examples { Example }
import ./rules/records { Tidy }
import ./rules/report { Report }
import ./rules/review
import ./rules/totals { check_all }

pub var report = Example.landings.report()
pub var history = undo.History<Report>.new(max_steps: 100)

pub live tidy = Tidy(@report)
pub live checks = check_all(@report, @tidy.levels, @tidy.notes)
pub live verdicts = Map.of(@checks, check => (check.cell, check.verdict))
pub live concerns = review.concerns(@report, @tidy, @checks)

// Makes one step that can be undone.
pub fn change(make_change: fn(edit Report)) { @history.change(edit @report, make_change) }

pub fn step_back() { @history.undo(edit @report) }
pub fn step_forward() { @history.redo(edit @report) }
