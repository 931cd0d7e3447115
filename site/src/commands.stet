// What the toolbar's buttons and their keys do.
import widgets/shortcuts { Command }
import ./guess/marking { mark_as }
import ./rules/mark { Role }
import ./rules/report { Report }
import ./selected
import ./work

pub type Order = mark(Role) | undo | redo | deselect

pub const keys: List<Command<Order>> = [
  Command { id: :mark(:value), label: "Mark as values", keys: "v" },
  Command { id: :mark(:heading), label: "Mark as headings", keys: "h" },
  Command { id: :mark(:total), label: "Mark as totals", keys: "t" },
  Command { id: :mark(:footnote), label: "Mark as footnotes", keys: "f" },
  Command { id: :mark(:unmarked), label: "Unmark", keys: "u" },
  Command { id: :undo, label: "Undo", keys: "mod+z" },
  Command { id: :redo, label: "Redo", keys: "mod+shift+z" },
  Command { id: :deselect, label: "Select nothing", keys: "escape" },
]

pub fn key_for(order: Order) -> Text { keys.first_where(it => it.id == order)?.keys else "" }

pub fn run(order: Order) {
  match order {
    :mark(role) => {
      blocks = copy selected.blocks
      work.change(report => mark_as(edit report, blocks, role))
    }
    :undo => work.step_back()
    :redo => work.step_forward()
    :deselect => selected.escape()
  }
}

// Undo brings back the table that this replaces.
pub fn open(opened: Report) {
  selected.select([])
  work.change(report => report = opened)
  Window.scroll("scroller", 0, 0)
}
