// The line that joins a heading to a value. It keeps to the cells' margins, to cross little text.
import ../rules/cell { Direction }
import ./geometry { Frame }

// A line starts this far inside its heading.
const inset = 4

pub data Point { x: Int, y: Int }

// Returns the line's corners, from the heading on. Each level has a lane, so that lines don't
// merge.
pub fn route(heading: Frame, value: Frame, toward: Direction, level: Int) -> List<Point> {
  if toward.is_vertical() {
    x = value.left + 26 + level % 3 * 7
    (from, to) = if toward == :down {
      (heading.bottom, value.top)
    } else {
      (heading.top, value.bottom)
    }

    [
      Point { x: x.clamp(heading.left + inset, heading.right - inset), y: from - 1 },
      Point { x, y: from - 1 },
      Point { x, y: to },
    ]
  } else {
    y = if level % 2 == 0 { value.top + 4 } else { value.bottom - 5 }
    (from, to) = if toward == :right {
      (heading.right, value.left)
    } else {
      (heading.left, value.right)
    }

    [
      Point { x: from - 1, y: y.clamp(heading.top + inset, heading.bottom - inset) },
      Point { x: from - 1, y },
      Point { x: to, y },
    ]
  }
}
