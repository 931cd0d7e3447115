// What's selected in the sheet, and the gestures that change it.
import extra/data_table/cells { Move }
import ./rules/cell { Block, Cell, first_cell }
import ./rules/mark { Role }
import ./rules/selection { Selection }
import ./rules/spotlight { Light, lights_for }
import ./work

// `before` comes back if the drag is interrupted.
data Drag { pointer: Int, before: Selection? }

// The page opens on a value, to show what a click does.
var picked = work.tidy.records.max_by(record => record.markers.size).map(it => Selection(it.cell))
var drag: Drag? = none

// Another table may have been opened, which is too small for what was picked.
pub live selection: Selection? = if @picked is some(it) and fits(it) { it } else { none }
pub live blocks: List<Block> = @selection?.blocks() else []
pub live all_cells: List<Cell> = @selection?.all_cells() else []
pub live only_cell: Cell? = if @all_cells.size == 1 { @all_cells[0] } else { none }

pub live lights: Map<Cell, Light> =
  @only_cell.map(cell => lights_for(cell, work.tidy, work.checks)) else Map()

fn fits(wanted: Selection) -> Bool {
  wanted.blocks().all(block => work.report.sheet.has(block.end()))
}

pub fn has(cell: Cell) -> Bool { @blocks.any(block => block.has(cell)) }

pub fn with_role(role: Role) -> List<Cell> {
  @all_cells.filter(cell => work.report.sheet.mark_at(cell).role() == role)
}

pub fn select(wanted: [Block]) {
  @picked = Selection.of_blocks(wanted)
  reveal_head()
}

pub fn select_cells(wanted: [Cell]) { select(wanted.map(cell => cell.block())) }

// As in a spreadsheet, Shift stretches the selection, and Control or Command adds to it.
pub fn press(block: Block, event: PointerEvent) {
  @picked = match @selection {
    some(current) if event.shift => Selection { ..current, head: block.end() }
    else => Selection {
      earlier: if event.ctrl or event.meta { @blocks } else { [] },
      anchor: block.start(),
      head: block.end(),
    }
  }
}

pub fn begin_drag(cell: Cell, event: PointerEvent) {
  @drag = Drag { pointer: event.id, before: @selection }
  press(cell.block(), event)
}

pub fn drag_to(cell: Cell, event: PointerEvent) {
  current = @selection else return
  if @drag?.pointer != event.id or current.head == cell { return }
  @picked = Selection { ..current, head: cell }
  reveal_head()
}

pub fn end_drag() { @drag = none }

pub fn cancel_drag() {
  if @drag.take() is some(canceled) { @picked = canceled.before }
}

pub fn escape() {
  if @drag is none { @picked = none } else { cancel_drag() }
}

pub fn move(step: Move, is_extending: Bool) {
  last = work.report.sheet.last_cell()
  @picked = @selection?.after(step, last, is_extending) else Selection(first_cell)
  reveal_head()
}

action reveal_head() {
  restart if running

  await next_draw()
  Window.scroll_into_view("selection-head")
}
