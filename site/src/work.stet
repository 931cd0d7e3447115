// The report that's open, its history, and all that follows from it.
import format { Flat }
import json { Json }
import storage
import extra/undo
import ./desk { Desk }
import ./examples { Example }
import ./rules/acceptance { drop_lapsed, is_accepted }
import ./rules/records { Tidy }
import ./rules/report { Report }
import ./rules/review
import ./rules/totals { check_all }

// The two tables share a slot, so that a save which fails can't lose either.
data Saved { report: Flat<Report>, replaced: Frozen<Report>? = none }
Saved is Json

live saved = storage.slot(
  "report",
  Saved { report: Flat(Example.landings.report()) },
  on.outside_change: follow_other_tab(),
)

// These are copies, so that work can go on even if the browser won't save it. If `report` were a
// live part of a Desk, any change to it would work out all the records again.
pub var report: Report = @saved.value.report.value
pub var replaced: Frozen<Report>? = @saved.value.replaced

// Undo takes back both tables, or undoing a swap would lose one.
pub var history = undo.History<Desk>.new(max_steps: 100)

// Whether the open table could only be saved without the replaced one.
pub var is_short_of_room = false

pub live tidy = Tidy(@report)
pub live checks = check_all(@report, @tidy.levels, @tidy.notes)
pub live verdicts = Map.of(@checks, check => (check.cell, check.verdict))
pub live accepted = Set.of(@checks.filter(it => is_accepted(@report, it)).map(it => it.cell))
pub live concerns = review.concerns(@report, @tidy, @checks)

// Makes one step that can be undone.
pub fn change<E>(make_change: fn(edit Report) fails E) fails E {
  change_desk(it => {
    make_change(edit it.report)
    drop_lapsed(edit it.report)
  })
}

pub fn change_desk<E>(make_change: fn(edit Desk) fails E) fails E {
  var desk = current_desk()
  @history.change(edit desk, make_change)
  keep(desk)
}

pub fn step_back() {
  var desk = current_desk()
  if @history.undo(edit desk) { keep(desk) }
}

pub fn step_forward() {
  var desk = current_desk()
  if @history.redo(edit desk) { keep(desk) }
}

fn current_desk() -> Desk { Desk { report: @report, replaced: @replaced } }

fn keep(take desk: Desk) {
  @report = desk.report
  @replaced = desk.replaced
  @saved.set(Saved { report: Flat(@report), replaced: @replaced })
  @is_short_of_room = false
  if @saved.has_failed and @replaced is not none {
    @saved.set(Saved { report: Flat(@report) })
    @is_short_of_room = not @saved.has_failed
  }
}

// The history goes too, or Undo would erase what the other tab did.
fn follow_other_tab() {
  @report = @saved.value.report.value
  @replaced = @saved.value.replaced
  @is_short_of_room = false
  @history.clear()
}
