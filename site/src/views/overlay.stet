// What's drawn over the cells.
import ../rules/cell { Cell }
import ../rules/spotlight { Light }
import ../selected
import ../work
import ./geometry { Frame, Geometry }
import ./thread { route }
import ./words { tone }

pub view Overlay(geometry: Geometry) {
  <svg width={geometry.width()} height={geometry.height()} aria-hidden="true">
    for i, block in selected.blocks key i {
      <Outline frame={geometry.frame(block)} class="selection"/>
    }
    if selected.selection?.head is some(head) {
      // The sheet scrolls to this, since the cell itself may not be drawn yet.
      <Outline frame={geometry.frame(head.block())} id="selection-head"/>
    }
    if selected.only_cell is some(value) {
      for lit, light in selected.lights key (lit, value) {
        <Thread heading={lit} value={value} light={light} geometry={geometry}/>
      }
    }
  </svg>
}

view Thread(heading: Cell, value: Cell, light: Light, geometry: Geometry) {
  :heading(_, reach) = work.report.sheet.mark_at(heading) else return
  level = light.level else return
  points =
    route(geometry.frame(heading.block()), geometry.frame(value.block()), reach.toward, level)
  end = points.last() else return

  <g class="thread tone-{tone(level)}" class.rival={light.is_rival}>
    <polyline points={points.map(it => "{it.x},{it.y}").join(" ")}/>
    <circle cx={end.x} cy={end.y} r="3"/>
  </g>
}

view Outline(frame: Frame, ...rect) {
  <rect
    x={frame.left}
    y={frame.top}
    width={frame.right - frame.left - 1}
    height={frame.bottom - frame.top - 1}
    rx="3"
    ...
  />
}
