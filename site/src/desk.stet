// The table that's open, and the last one that was replaced.
import ./examples { Example }
import ./rules/report { Report }

// Undo's steps are whole copies of this, and share the replaced table.
pub data Desk { report: Report, replaced: Frozen<Report>? = none }

pub fn Desk.open(edit self, take opened: Report) {
  spec before = old self
  claim @report == opened

  // A person's table is never dropped as it leaves the desk, and nothing else takes its place.
  claim if is_unchanged_example(before.report) or before.report == opened {
    @replaced == before.replaced
  } else {
    @replaced is some(kept) and kept.value == before.report
  }

  is_worth_keeping = @report != opened and not is_unchanged_example(@report)
  left = replace(edit @report, opened)
  if is_worth_keeping { @replaced = Frozen.of(left) }
}

pub fn Desk.bring_back(edit self) {
  spec before = old self
  claim match before.replaced {
    some(kept) => @report == kept.value
    none => self == before
  }

  // The two change places, unless that would keep an example or a second copy.
  claim if before.replaced is some(kept) {
    if is_unchanged_example(before.report) or before.report == kept.value {
      @replaced is none
    } else {
      @replaced is some(swapped) and swapped.value == before.report
    }
  }

  if @replaced.take() is some(kept) { @open(kept.into_owned()) }
}

// An earlier version saved its examples without saying who chose the decimal mark.
fn is_unchanged_example(report: Report) -> Bool {
  Example.all.any(it => report == Report { ..it.report(), decimal_mark_by: report.decimal_mark_by })
}
