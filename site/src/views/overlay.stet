// What's drawn over the cells.
import ../rules/cell { Block }
import ../selected
import ./layout { Frame, Layout }

pub view Overlay(layout: Layout) {
  <svg width={layout.width()} height={layout.height()} aria-hidden="true">
    for i, block in selected.blocks key i {
      <Outline frame={layout.frame(block)} class="selection"/>
    }
    if selected.selection?.head is some(head) {
      // The sheet scrolls to this, since the cell itself may not be drawn yet.
      <Outline frame={layout.frame(Block.between(head, head))} id="selection-head"/>
    }
  </svg>
}

view Outline(frame: Frame, ...rect) {
  <rect
    x={frame.left}
    y={frame.top}
    width={frame.right - frame.left - 1}
    height={frame.bottom - frame.top - 1}
    rx="3"
    ...
  />
}
