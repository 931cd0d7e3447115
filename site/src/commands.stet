// What the toolbar's buttons and their keys do.
import widgets/shortcuts { Command }
import widgets/toasts
import ./desk { Desk }
import ./guess/adjusting { set_of_which, with_kept_marks }
import ./guess/draft { draft, without_marks }
import ./guess/marking { mark_as }
import ./guess/reach { TooManyLevels, max_levels }
import ./guess/row_of_figures { mark_row_of_figures }
import ./rules/cell { Index, Lines }
import ./rules/mark { Role }
import ./rules/report { Report }
import ./selected
import ./work

pub type Order = mark(Role) | draft | clear | undo | redo | deselect

pub const keys: List<Command<Order>> = [
  Command { id: :mark(:value), label: "Mark as values", keys: "v" },
  Command { id: :mark(:heading), label: "Mark as headings", keys: "h" },
  Command { id: :mark(:total), label: "Mark as totals", keys: "t" },
  Command { id: :mark(:footnote), label: "Mark as footnotes", keys: "f" },
  Command { id: :mark(:unmarked), label: "Unmark", keys: "u" },
  Command { id: :undo, label: "Undo", keys: "mod+z" },
  Command { id: :redo, label: "Redo", keys: "mod+shift+z" },
  Command { id: :deselect, label: "Select nothing", keys: "escape" },
]

pub fn key_for(order: Order) -> Text { keys.first_where(it => it.id == order)?.keys else "" }

pub fn run(order: Order) {
  match order {
    :mark(role) => mark_selection(role)
    :draft => {
      replacement = drafted(work.report)
      work.change(report => report = replacement)
    }
    :clear => work.change(report => report = without_marks(report))
    :undo => work.step_back()
    :redo => work.step_forward()
    :deselect => selected.escape()
  }
}

fn mark_selection(role: Role) {
  blocks = copy selected.blocks
  change_marks(report => mark_as(edit report, blocks, role))
}

pub fn make_row_of_figures(row: Index) {
  change_marks(report => mark_row_of_figures(edit report, row))
}

pub fn mark_of_which(lines: Lines, picked: [Index], is_marked: Bool) {
  work.change(report => set_of_which(edit report, lines, picked, is_marked))
}

fn change_marks(make_change: fn(edit Report) fails TooManyLevels) {
  work.change(make_change) catch _ {
    toasts.show("That would make more than {max_levels} levels of headings.", kind: :warning)
  }
}

pub fn open(opened: Report) { change_table(desk => desk.open(opened)) }
pub fn bring_back() { change_table(desk => desk.bring_back()) }

fn change_table(make_change: fn(edit Desk)) {
  selected.select([])
  work.change_desk(make_change)
  Window.scroll("scroller", 0, 0)
}

// The ways to begin on a table that has just been pasted.
pub type Start = unmarked | drafted | same_marks

pub fn begin(fresh: Report, start: Start) {
  open(match start {
    :unmarked => fresh
    :drafted => drafted(fresh)
    :same_marks => with_kept_marks(work.report, fresh)
  })
}

fn drafted(report: Report) -> Report {
  result = draft(report) else {
    toasts.show("This table’s layout couldn’t be guessed, so mark it by hand.", kind: :warning)
    return report
  }

  toasts.show("These marks are a guess. Click a few values to check them.")
  result
}
