// Sets the level of the selected headings, and which way they reach.
import ../guess/adjusting { choose_spread, move_to_level, turn_headings }
import ../rules/cell { Block, Cell, Direction }
import ../rules/headings { Heading }
import ../rules/mark { LevelId, Reach, Spread }
import ../work
import ./words { arrow, shared }

table spread_label(is_vertical: Bool, spread: Spread) -> Str {
  true  | :straight  => "Own column"
  false | :straight  => "Own row"
  true  | :onward    => "And right"
  false | :onward    => "And down"
  true  | :backward  => "And left"
  false | :backward  => "And up"
  _     | :both_ways => "Both sides"
}

pub view HeadingForm(cells: List<Cell>) {
  live marks = cells.map(cell => work.report.sheet.mark_at(cell))
  live reaches = @marks.filter_map(mark => mark.reach())
  live toward = shared(@reaches.map(reach => reach.toward))
  live spread = shared(@reaches.map(reach => reach.spread))

  fn turn(way: Direction) {
    work.change(report => turn_headings(edit report, cells, way))
  }

  fn choose(way: Spread) {
    work.change(report => choose_spread(edit report, cells, way))
  }

  <LevelField cells={cells} chosen={shared(@marks.filter_map(mark => mark.level()))}/>
  <div class="field">
    "Reaches"
    <div class="segmented" role="group" aria-label="Reaches">
      for way in Direction.all {
        <button aria-pressed={@toward == way} on.click={turn(way)}>
          "{arrow(Reach { toward: way, spread: :straight })} {way.name}"
        </button>
      }
    </div>
  </div>
  if @toward is some(toward) {
    <div class="spreads" role="group" aria-label="Spreads">
      for way in Spread.all {
        <button aria-pressed={@spread == way} on.click={choose(way)}>
          <Diagram reach={Reach { toward, spread: way }}/>
          {spread_label(toward.is_vertical(), way)}
        </button>
      }
    </div>
    if cells.any(cell => work.report.is_kept_in(cell)) {
      <p class="muted">"It keeps to its own outer heading, until you choose how it spreads."</p>
    }
  }
}

view LevelField(cells: List<Cell>, chosen: LevelId?) {
  <label class="field">
    "Level"
    <select
      value={chosen.map(id => "{id}") else ""}
      on.change={work.change(report => move_to_level(edit report, cells, value.to_int()))}
    >
      if chosen is none { <option value="" disabled>"Several levels"</option> }
      for level in work.tidy.levels { <option value="{level.id}">{level.name}</option> }
      <option value="new">"A new level"</option>
    </select>
  </label>
}

table diagram_start(toward: Direction) -> Cell {
  :down  => Cell { row: 0, column: 1 }
  :up    => Cell { row: 2, column: 1 }
  :right => Cell { row: 1, column: 0 }
  :left  => Cell { row: 1, column: 2 }
}

// A tiny table, shaded by the same rule as the real one.
view Diagram(reach: Reach) {
  heading = Heading { cell: diagram_start(reach.toward), reach }

  <svg viewBox="0 0 38 26" aria-hidden="true">
    for cell in Block { top: 0, left: 0, bottom: 2, right: 2 }.cells() key cell {
      <rect
        x={cell.column * 13}
        y={cell.row * 9}
        width="12"
        height="8"
        rx="1.5"
        class.covered={heading.covers(cell)}
        class.source={cell == heading.cell}
      />
    }
  </svg>
}
