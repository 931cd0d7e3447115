// The words, arrows and colors that several views share.
import ../rules/cell { Cell, Direction }
import ../rules/mark { Reach, Spread }
import ../rules/number { Number }
import ../rules/report { Report }
import ../rules/totals { Check }

// style.css has this many colors for levels.
const tones = 6

// The color of the level at this position.
pub fn tone(position: Int) -> Int { position % tones }

pub fn arrow(reach: Reach) -> Str { arrow_for(reach.toward, reach.spread) }

table arrow_for(toward: Direction, spread: Spread) -> Str {
  :down  | :straight  => "↓"
  :up    | :straight  => "↑"
  :right | :straight  => "→"
  :left  | :straight  => "←"
  :down  | :onward    => "↓→"
  :up    | :onward    => "↑→"
  :right | :onward    => "→↓"
  :left  | :onward    => "←↓"
  :down  | :backward  => "↓←"
  :up    | :backward  => "↑←"
  :right | :backward  => "→↑"
  :left  | :backward  => "←↑"
  :down  | :both_ways => "←↓→"
  :up    | :both_ways => "←↑→"
  :right | :both_ways => "↑→↓"
  :left  | :both_ways => "↑←↓"
}

pub fn printed(report: Report, number: Number?) -> Text {
  number?.printed(report.decimal_mark) else "—"
}

// The first few addresses, as in "B4, B5, B6 and 2 more".
pub fn some_addresses(report: Report, cells: [Cell]) -> Text {
  shown = cells.first_items(4)
  listed = shown.map(cell => report.address(cell)).join(", ")
  if shown.size == cells.size { listed } else { "{listed} and {cells.size - shown.size} more" }
}

pub fn explain(report: Report, check: Check) -> Text {
  difference = printed(report, check.difference())
  gap = match difference.strip_prefix("-") {
    some(amount) => "{amount} less than its parts"
    none => "{difference} more than its parts"
  }

  match check.verdict {
    :agrees => "It equals the sum of its parts."
    :within_rounding => "It’s {gap}, which rounding can explain."
    :differs => "It’s {gap}."
    :incomplete =>
      "It can’t be checked, since there’s no number in {some_addresses(report, check.gaps)}."
    :unstated => "It has no number to check."
    :no_parts => "No values were found for it to add."
  }
}

// What all the items are, if they're the same. A form shows no choice for cells that differ.
pub fn shared<T: Equal + Copy + Owned>(items: [T]) -> T? {
  first = try items.first()
  if items.all(item => item == first) { first } else { none }
}
