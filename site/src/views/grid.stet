// The sheet, in which cells are selected with a pointer or the keys.
import extra/data_table/cells { move_for }
import ../rules/cell { Block, Cell, Index, Lines }
import ../selected
import ../work
import ./grid_cell { GridCell, cell_id }
import ./geometry { Geometry, gutter_width }
import ./overlay { Overlay }

pub view Grid() {
  live geometry = Geometry(work.report.sheet)

  <div class="scroller" id="scroller">
    <div
      class="paper"
      style.width="{@geometry.width()}px"
      on.pointerdown={
        if event.button == 0 {
          selected.begin_drag(@geometry.cell_at(event.x, event.y), event)
        }
      }
      on.pointermove={selected.drag_to(@geometry.cell_at(event.x, event.y), event)}
      on.pointerup={selected.end_drag()}
      on.contextmenu={selected.end_drag()}
      on.pointercancel={selected.cancel_drag()}
    >
      <table
        id="sheet"
        role="grid"
        tabindex="0"
        aria-label="Your table"
        aria-multiselectable="true"
        aria-activedescendant={selected.selection.map(it => cell_id(it.head))}
        on.keydown={press_key(event)}
      >
        <thead><ColumnLetters geometry={@geometry}/></thead>
        <tbody>
          for row in 0..work.report.sheet.height() row_height 28 {
            <GridRow row={row} geometry={@geometry}/>
          }
        </tbody>
      </table>
      <Overlay geometry={@geometry}/>
    </div>
  </div>
}

fn press_key(event: KeyEvent) {
  is_command = event.ctrl or event.meta
  if is_command and event.key == "a" {
    selected.select([work.report.sheet.whole()])
  } else {
    selected.move(move_for(event.key, is_command, false) else return, event.shift)
  }

  event.prevent_default()
}

view ColumnLetters(geometry: Geometry) {
  whole = work.report.sheet.whole()

  <tr>
    <Edge block={whole} style.width="{gutter_width}px">""</Edge>
    for column in 0..work.report.sheet.width() {
      <Edge
        block={Block { ..whole, left: column, right: column }}
        scope="col"
        style.width="{geometry.span(column)}px"
      >
        <LineName lines={:columns} line={column}/>
      </Edge>
    }
  </tr>
}

view GridRow(row: Index, geometry: Geometry) {
  <tr>
    <Edge block={Block { ..work.report.sheet.whole(), top: row, bottom: row }} scope="row">
      <LineName lines={:rows} line={row}/>
    </Edge>
    for column in 0..work.report.sheet.width() {
      <GridCell cell={Cell { row, column }} geometry={geometry}/>
    }
  </tr>
}

view LineName(lines: Lines, line: Index) {
  {work.report.line_name(lines, line)}
  if work.report.of_which.has(lines, line) { <span class="of-which">"of which"</span> }
}

// A row's number or a column's letter, which selects all of it.
view Edge(block: Block, children: view(), ...th) {
  <th on.pointerdown={event.stop_propagation()} ...>
    <button
      class="plain"
      tabindex="-1"
      aria-label="Select {work.report.ranges([block])}"
      on.click={
        selected.press(block, event)
        Window.focus("sheet")
      }
    >
      children()
    </button>
  </th>
}
