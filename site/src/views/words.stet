// The words, arrows and colors that stand for marks.
import ../rules/cell { Direction }
import ../rules/mark { Reach, Spread }

// style.css has this many colors for levels.
const tones = 6

// The color of the level at this position.
pub fn tone(position: Int) -> Int { position % tones }

pub fn arrow(reach: Reach) -> Str { arrow_for(reach.toward, reach.spread) }

table arrow_for(toward: Direction, spread: Spread) -> Str {
  :down  | :straight  => "↓"
  :up    | :straight  => "↑"
  :right | :straight  => "→"
  :left  | :straight  => "←"
  :down  | :onward    => "↓→"
  :up    | :onward    => "↑→"
  :right | :onward    => "→↓"
  :left  | :onward    => "←↓"
  :down  | :backward  => "↓←"
  :up    | :backward  => "↑←"
  :right | :backward  => "→↑"
  :left  | :backward  => "←↑"
  :down  | :both_ways => "←↓→"
  :up    | :both_ways => "←↑→"
  :right | :both_ways => "↑→↓"
  :left  | :both_ways => "↑←↓"
}
