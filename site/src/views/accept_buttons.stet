// Accepts the selected totals as they're printed, or withdraws that.
import ../rules/acceptance { accept, can_accept, withdraw }
import ../selected
import ../work

pub view AcceptButtons() {
  live totals = Set.of(selected.with_role(:total))
  live open = work.checks.filter(it => @totals.has(it.cell) and can_accept(work.report, it))
  live accepted = @totals.keys().filter(cell => work.accepted.has(cell))

  // One total's button needs no count.
  fn count(size: Int) -> Text {
    if @totals.size == 1 { "" } else { " ({size.with_noun("total", "totals")})" }
  }

  if not @open.is_empty() {
    <button
      on.click={
        checks = copy @open
        work.change(report => accept(edit report, checks))
      }
    >
      "Accept as printed{count(@open.size)}"
    </button>
  }
  if not @accepted.is_empty() {
    <button
      on.click={
        cells = copy @accepted
        work.change(report => withdraw(edit report, cells))
      }
    >
      "Withdraw acceptance{count(@accepted.size)}"
    </button>
  }
}
