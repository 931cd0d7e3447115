// The report that's open, its history, and all that follows from it.
import format { Flat }
import json { Json }
import storage
import extra/undo
import ./desk { Desk }
import ./examples { Example }
import ./rules/records { Tidy }
import ./rules/report { Report }
import ./rules/review
import ./rules/totals { check_all }

// The two tables share a slot, so that a save which fails can't lose either.
data Saved { report: Flat<Report>, replaced: Frozen<Report>? = none }
Saved is Json

live saved = storage.slot(
  "report",
  Saved { report: Flat(Example.landings.report()) },
  on.outside_change: follow_other_tab(),
)

// This is a copy, so that work can go on even if the browser won't save it.
var desk = saved_desk()

// Undo takes back both tables, or undoing a swap would lose one.
pub var history = undo.History<Desk>.new(max_steps: 100)

// Whether the open table could only be saved without the replaced one.
pub var is_short_of_room = false

pub live report = @desk.report
pub live replaced = @desk.replaced
pub live tidy = Tidy(@report)
pub live checks = check_all(@report, @tidy.levels, @tidy.notes)
pub live verdicts = Map.of(@checks, check => (check.cell, check.verdict))
pub live concerns = review.concerns(@report, @tidy, @checks)

// Makes one step that can be undone.
pub fn change<E>(make_change: fn(edit Report) fails E) fails E {
  change_desk(it => make_change(edit it.report))
}

pub fn change_desk<E>(make_change: fn(edit Desk) fails E) fails E {
  @history.change(edit @desk, make_change)
  save()
}

pub fn step_back() {
  if @history.undo(edit @desk) { save() }
}

pub fn step_forward() {
  if @history.redo(edit @desk) { save() }
}

fn save() {
  @saved.set(Saved { report: Flat(@desk.report), replaced: @desk.replaced })
  @is_short_of_room = false
  if @saved.has_failed and @desk.replaced is not none {
    @saved.set(Saved { report: Flat(@desk.report) })
    @is_short_of_room = not @saved.has_failed
  }
}

fn saved_desk() -> Desk {
  Desk { report: @saved.value.report.value, replaced: @saved.value.replaced }
}

// The history goes too, or Undo would erase what the other tab did.
fn follow_other_tab() {
  @desk = saved_desk()
  @is_short_of_room = false
  @history.clear()
}
