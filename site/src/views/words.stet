// The words, arrows and colors that several views share.
import ../rules/cell { Cell, Direction }
import ../rules/double_counts { Fault }
import ../rules/mark { Reach, Spread }
import ../rules/number { Number }
import ../rules/report { Report }
import ../rules/totals { Check }

// style.css has this many colors for levels.
const tones = 6

// The color of the level at this position.
pub fn tone(position: Int) -> Int { position % tones }

pub fn arrow(reach: Reach) -> Str { arrow_for(reach.toward, reach.spread) }

table arrow_for(toward: Direction, spread: Spread) -> Str {
  :down  | :straight  => "↓"
  :up    | :straight  => "↑"
  :right | :straight  => "→"
  :left  | :straight  => "←"
  :down  | :onward    => "↓→"
  :up    | :onward    => "↑→"
  :right | :onward    => "→↓"
  :left  | :onward    => "←↓"
  :down  | :backward  => "↓←"
  :up    | :backward  => "↑←"
  :right | :backward  => "→↑"
  :left  | :backward  => "←↑"
  :down  | :both_ways => "←↓→"
  :up    | :both_ways => "←↑→"
  :right | :both_ways => "↑→↓"
  :left  | :both_ways => "↑←↓"
}

pub fn printed(report: Report, number: Number?) -> Text {
  number?.printed(report.decimal_mark) else "—"
}

// The first few items, as in "B4, B5, B6 and 2 more".
pub fn some_of<T>(items: [T], name: fn(T) -> Text) -> Text {
  shown = items.first_items(4)
  listed = shown.map(name).join(", ")
  if shown.size == items.size { listed } else { "{listed} and {items.size - shown.size} more" }
}

pub fn some_addresses(report: Report, cells: [Cell]) -> Text {
  some_of(cells, cell => report.address(cell))
}

// A total's parts, as in "B2, B3 minus B7". Every one that's subtracted is named.
pub fn parts_text(report: Report, check: Check) -> Text {
  added = some_addresses(report, check.added_parts())
  if check.subtracted.is_empty() { return added }
  "{added} minus {check.subtracted.map(cell => report.address(cell)).join(", ")}".trim()
}

fn blame(report: Report, fault: Fault) -> Text {
  name = report.address(fault.figure)
  if fault.is_circular {
    "Its parts lead in a circle, through {name}."
  } else {
    "It counts {name} twice."
  }
}

pub fn explain(report: Report, check: Check) -> Text {
  difference = printed(report, check.difference())
  gap = match difference.strip_prefix("-") {
    some(amount) => "{amount} less than its parts"
    none => "{difference} more than its parts"
  }

  strays = check.gaps.filter(cell => not report.sheet.mark_at(cell).is_figure())
  match check.verdict {
    :agrees if check.subtracted.is_empty() => "It equals the sum of its parts."
    :agrees => "It equals the parts that it adds, less those that it subtracts."
    :within_rounding => "It’s {gap}, which rounding can explain."
    :differs => "It’s {gap}."
    :incomplete if not strays.is_empty() =>
      "It can’t be checked, since there’s no value or total in {some_addresses(report, strays)}."
    :incomplete =>
      "It can’t be checked, since there’s no number in {some_addresses(report, check.gaps)}."
    :unstated => "It has no number to check."
    :no_parts => "No values were found for it to add."
    :counted_twice => blame(report, check.fault else panic("that verdict comes with a fault"))
    :not_a_sum => "It isn’t a sum, so it has no parts to be checked against."
  }
}

// What all the items are, if they're the same. A form shows no choice for cells that differ.
pub fn shared<T: Equal + Copy + Owned>(items: [T]) -> T? {
  first = try items.first()
  if items.all(item => item == first) { first } else { none }
}
