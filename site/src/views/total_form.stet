// Sets what the selected totals add up.
import ../rules/cell { Cell, Direction, Lines }
import ../rules/mark { Choice, Makeup, Rank, Sum }
import ../work
import ./choice_fields { ChoiceFields }
import ./words { shared }

table side(toward: Direction) -> Str {
  :up    => "above"
  :left  => "left"
  :down  => "below"
  :right => "right"
}

table extent(rank: Rank) -> Str {
  :subtotal    => "It stops at the next total of any kind, or where its group ends."
  :total       => "It goes on past subtotals, and stops at the next total."
  :grand_total => "It goes on past every lesser total."
}

pub view TotalForm(cells: List<Cell>) {
  live sums = cells.filter_map(cell => work.report.sheet.mark_at(cell).sum())
  live toward = shared(@sums.map(sum => sum.toward))
  live rank = shared(@sums.map(sum => sum.rank))
  live is_ordinary = @sums.all(sum => sum.makeup == :ordinary)

  <MakeupFields cells={cells} makeups={@sums.map(sum => sum.makeup)}/>
  if @is_ordinary {
    <div class="field">
      "Parts are"
      <div class="segmented" role="group" aria-label="Parts are">
        for way in [Direction.up, :left, :down, :right] {
          <button aria-pressed={@toward == way} on.click={change_sum(cells, it => it.toward = way)}>
            {side(way)}
          </button>
        }
      </div>
    </div>
  }
  <div class="field">
    "Kind"
    <div class="segmented" role="group" aria-label="Kind">
      for kind in Rank.all {
        <button aria-pressed={@rank == kind} on.click={change_sum(cells, it => it.rank = kind)}>
          {kind.label}
        </button>
      }
    </div>
  </div>
  if not @is_ordinary {
    <small>"An ordinary sum stops at it, unless that sum is of a higher kind."</small>
    return
  }

  if @rank is some(rank) { <small>{extent(rank)}</small> }
  <label>
    <input
      type="checkbox"
      checked={@sums.all(sum => sum.same_heading)}
      on.change={change_sum(cells, it => it.same_heading = checked)}
    />
    "Add only figures with the same heading"
  </label>
}

view MakeupFields(cells: List<Cell>, makeups: List<Makeup>) {
  live choices = makeups.filter_map(makeup => makeup.choice())
  live chosen_lines: Lines? = if @choices.size == makeups.size {
    shared(@choices.map(it => it.lines))
  } else {
    none
  }

  fn set(makeup: Makeup) { change_sum(cells, it => it.makeup = makeup) }

  // Totals that have no such choice yet take that of one that's selected with them.
  fn begin_choice(lines: Lines) {
    choice = @choices.first_where(it => it.lines == lines) else Choice { lines }
    change_sum(cells, it => if it.makeup.choice()?.lines != lines { it.makeup = :chosen(choice) })
  }

  <div class="makeups" role="group" aria-label="Made of">
    <button aria-pressed={shared(makeups) == :ordinary} on.click={set(:ordinary)}>
      "Ordinary sum"
    </button>
    <button aria-pressed={shared(makeups) == :not_a_sum} on.click={set(:not_a_sum)}>
      "Not a sum"
    </button>
    for lines in Lines.all {
      <button
        aria-pressed={@chosen_lines == lines}
        disabled={not are_in_one(lines, cells)}
        on.click={begin_choice(lines)}
      >
        "Chosen {lines.name}"
      </button>
    }
  </div>
  if not Lines.all.any(lines => are_in_one(lines, cells)) {
    <small>"To choose their parts, select totals in one row or in one column."</small>
  }
  if @chosen_lines is some(lines) and are_in_one(lines, cells) and cells.first() is some(total) {
    if shared(@choices) is none {
      <small>"Their parts differ. What you pick here replaces them all."</small>
    }
    <ChoiceFields
      total={total}
      choice={shared(@choices) else Choice { lines }}
      on.change={set(:chosen(value))}
    />
  }
}

fn are_in_one(lines: Lines, cells: [Cell]) -> Bool {
  shared(cells.map(cell => cell.line(lines))) is not none
}

fn change_sum(cells: [Cell], change: fn(edit Sum)) {
  work.change(
    report => for cell in cells {
      var sum = report.sheet.mark_at(cell).sum() else continue
      change(edit sum)
      report.sheet.set_mark(cell, :total(Sum { ..sum, is_guessed: false }))
    }
  )
}
