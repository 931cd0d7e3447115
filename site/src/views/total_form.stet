// Sets what the selected totals add up.
import ../rules/cell { Cell, Direction }
import ../rules/mark { Rank, Sum }
import ../work
import ./words { shared }

table side(toward: Direction) -> Str {
  :up    => "above"
  :left  => "left"
  :down  => "below"
  :right => "right"
}

table extent(rank: Rank) -> Str {
  :subtotal    => "It stops at the next total of any kind, or where its group ends."
  :total       => "It goes on past subtotals, and stops at the next total."
  :grand_total => "It goes on past every lesser total."
}

pub view TotalForm(cells: List<Cell>) {
  live sums = cells.filter_map(cell => work.report.sheet.mark_at(cell).sum())
  live toward = shared(@sums.map(sum => sum.toward))
  live rank = shared(@sums.map(sum => sum.rank))

  <div class="field">
    "Parts are"
    <div class="segmented" role="group" aria-label="Parts are">
      for way in [Direction.up, :left, :down, :right] {
        <button aria-pressed={@toward == way} on.click={change_sum(cells, it => it.toward = way)}>
          {side(way)}
        </button>
      }
    </div>
  </div>
  <div class="field">
    "Kind"
    <div class="segmented" role="group" aria-label="Kind">
      for kind in Rank.all {
        <button aria-pressed={@rank == kind} on.click={change_sum(cells, it => it.rank = kind)}>
          {kind.label}
        </button>
      }
    </div>
  </div>
  if @rank is some(rank) { <small>{extent(rank)}</small> }
  <label>
    <input
      type="checkbox"
      checked={@sums.all(sum => sum.same_heading)}
      on.change={change_sum(cells, it => it.same_heading = checked)}
    />
    "Add only figures with the same heading"
  </label>
}

fn change_sum(cells: [Cell], change: fn(edit Sum)) {
  work.change(
    report => for cell in cells {
      var sum = report.sheet.mark_at(cell).sum() else continue
      change(edit sum)
      report.sheet.set_mark(cell, :total(Sum { ..sum, is_guessed: false }))
    }
  )
}
