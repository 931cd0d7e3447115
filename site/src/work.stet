// The report that's open, its history, and all that follows from it.
import storage
import extra/undo
import ./examples { Example }
import ./rules/records { Tidy }
import ./rules/report { Report }
import ./rules/review
import ./rules/totals { check_all }

live saved =
  storage.slot("report", Example.landings.report(), on.outside_change: follow_other_tab())

// This is a copy, so that work can go on even if the browser won't save it.
pub var report: Report = @saved.value
pub var history = undo.History<Report>.new(max_steps: 100)

pub live tidy = Tidy(@report)
pub live checks = check_all(@report, @tidy.levels, @tidy.notes)
pub live verdicts = Map.of(@checks, check => (check.cell, check.verdict))
pub live concerns = review.concerns(@report, @tidy, @checks)

// Makes one step that can be undone.
pub fn change<E>(make_change: fn(edit Report) fails E) fails E {
  @history.change(edit @report, make_change)
  @saved.set(@report)
}

pub fn step_back() {
  if @history.undo(edit @report) { @saved.set(@report) }
}

pub fn step_forward() {
  if @history.redo(edit @report) { @saved.set(@report) }
}

// The history goes too, or Undo would erase what the other tab did.
fn follow_other_tab() {
  @report = @saved.value
  @history.clear()
}
