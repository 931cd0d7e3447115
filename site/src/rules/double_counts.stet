// Follows totals down to their values, to find any that's counted twice.
import ./cell { Cell }

// `sign` is -1 for a part that's subtracted.
pub type Sign = Int where it == 1 or it == -1
pub data Term { cell: Cell, sign: Sign }

// The totals that have parts to follow, and each of their parts once. Any other figure counts as a
// value.
pub type Sums = Map<Cell, List<Term>>

// A figure that's counted twice, or one that's among its own parts.
pub data Fault { figure: Cell, is_circular: Bool = false }

// How many times a figure adds each value, on balance.
type Tally = Map<Cell, Int>

// The figures that are inside each whole.
pub type Insides = Map<Cell, List<Cell>>

// The values that counting each whole also counts.
type Contents = Map<Cell, Map<Cell, Sign>>

// Whether every path from a figure through its parts ends within this many steps.
spec fn ends_within(sums: Sums, figure: Cell, steps: Int) -> Bool {
  terms = sums.get(figure) else return true
  steps > 0 and every term in terms { ends_within(sums, term.cell, steps - 1) }
}

// How many times a figure adds a value on balance, following each path for this many steps.
spec fn balance_of(sums: Sums, contents: Contents, figure: Cell, value: Cell, steps: Int) -> Int {
  own = match sums.get(figure) {
    none => if figure == value { 1 } else { 0 }
    some(terms) if steps > 0 =>
      terms.sum(term => term.sign * balance_of(sums, contents, term.cell, value, steps - 1))
    some(_) => 0
  }

  if own != 0 { own } else { contents.get(figure)?.get(value) else 0 }
}

spec fn is_sound(sums: Sums, contents: Contents, total: Cell, steps: Int) -> Bool {
  ends_within(sums, total, steps)
    and every value: Cell { -1 <= balance_of(sums, contents, total, value, steps) <= 1 }
}

// Whether a total leads in no circle, and on balance adds or subtracts no value twice.
pub spec fn counts_once(sums: Sums, insides: Insides, total: Cell) -> Bool {
  any steps: Int { is_sound(sums, contents_of(sums, insides), total, steps) }
}

pub spec fn has_each_part_once(sums: Sums) -> Bool {
  every _, terms in sums { terms.all_distinct(term => term.cell) }
}

// Returns a fault for each total that has one.
pub fn double_counts(sums: Sums, insides: Insides) -> Map<Cell, Fault> {
  proved require has_each_part_once(sums)
  claim every total, _ in sums { result.has(total) or counts_once(sums, insides, total) }

  faults_in(sums, contents_of(sums, insides))
}

// The values inside each whole, and those that the totals inside it stand for.
fn contents_of(sums: Sums, insides: Insides) -> Contents {
  claim every whole, figures in insides {
    every figure in figures { sums.has(figure) or result.get(whole)?.get(figure) == 1 }
  }

  var values = Contents(), inner_totals = List<(Cell, Cell)>()
  for whole, figures in insides {
    invariant every done, inside in insides {
      _rest.has(done) or every it in inside { sums.has(it) or values.get(done)?.get(it) == 1 }
    }

    // Where such a row crosses such a column, a figure is inside one that's inside the whole.
    within = figures + figures.flat_map(it => insides.get(it) else [])
    values[whole] = Map.of(within.filter(it => not sums.has(it)), it => (it, Sign(1)))
    inner_totals.extend(within.filter(it => sums.has(it)).map(it => (whole, it)))
  }

  with_values_of(inner_totals, sums, values)
}

// A total inside a whole stands for its values, unless it's worked out from the whole's own, as
// "of which other" may be the whole less the rest.
fn with_values_of(inner_totals: [(Cell, Cell)], sums: Sums, values: Contents) -> Contents {
  claim keeps_all(result, values)

  tallies = tally_all(sums, values, inner_totals.flat_map(it => [it.0, it.1]))
  var contents = copy values
  for (whole, total) in inner_totals {
    tally = tallies.get(total) else continue
    own = tallies.get(whole) else continue
    if tally.any((value, _) => own.has(value) and not values[whole].has(value)) { continue }
    for value, count in tally {
      invariant keeps_all(contents, values)

      if count != 0 and not contents[whole].has(value) {
        contents[whole][value] = if count > 0 { 1 } else { -1 }
      }
    }
  }

  contents
}

spec fn keeps_all(after: Contents, before: Contents) -> Bool {
  every whole, values in before {
    every value, sign in values { after.get(whole)?.get(value) == sign }
  }
}

fn faults_in(sums: Sums, contents: Contents) -> Map<Cell, Fault> {
  proved require has_each_part_once(sums)
  claim every total, _ in sums {
    result.has(total) or any steps: Int { is_sound(sums, contents, total, steps) }
  }

  // Most totals only add values, each once, and tallying them all would slow a large table.
  suspects =
    sums.keys().filter(total => sums[total].any(it => not is_plain(sums, contents, it.cell)))
  tallies = tally_all(sums, contents, suspects)
  var faults = Map<Cell, Fault>()
  for done, total in suspects {
    invariant every it in suspects[..done] {
      faults.has(it) or (tallies.get(it) is some(tally) and first_repeated(tally) is none)
    }

    match tallies.get(total) {
      some(tally) => if first_repeated(tally) is some(figure) { faults[total] = Fault { figure } }
      none => faults[total] = obstacle(sums, tallies, total)
    }
  }

  prove every total, _ in sums { suspects.has(total) or is_sound(sums, contents, total, 1) } by {
    if not suspects.has(total) { plain_total_is_sound(sums, contents, total) }
  }

  faults
}

spec fn count_in(tally: Tally, value: Cell) -> Int { tally.get(value) else 0 }

spec fn is_tally(sums: Sums, contents: Contents, figure: Cell, tally: Tally, steps: Int) -> Bool {
  ends_within(sums, figure, steps) and every value: Cell {
    count_in(tally, value) == balance_of(sums, contents, figure, value, steps)
  }
}

spec fn are_tallies(sums: Sums, contents: Contents, tallies: Map<Cell, Tally>, steps: Int) -> Bool {
  every figure, tally in tallies { is_tally(sums, contents, figure, tally, steps) }
}

// What some parts come to, going by the tallies that are known.
spec fn tallied(
  sums: Sums,
  contents: Contents,
  tallies: Map<Cell, Tally>,
  terms: [Term],
  value: Cell,
) -> Int {
  terms.sum(term => term.sign * count_for(sums, contents, tallies, term.cell, value))
}

spec fn count_for(
  sums: Sums,
  contents: Contents,
  tallies: Map<Cell, Tally>,
  part: Cell,
  value: Cell,
) -> Int {
  if is_plain(sums, contents, part) {
    return if part == value { 1 } else { 0 }
  }

  if tallies.get(part) is some(tally) { count_in(tally, value) } else { 0 }
}

proof fn plain_total_is_sound(sums: Sums, contents: Contents, total: Cell) {
  require sums.get(total) is some(terms)
    and terms.all_distinct(term => term.cell)
    and every term in terms { is_plain(sums, contents, term.cell) }
  claim is_sound(sums, contents, total, 1)

  prove every value: Cell { -1 <= balance_of(sums, contents, total, value, 1) <= 1 } by {
    plain_parts_count_once(sums, contents, sums[total], value)
  }
}

// A total of different values, with nothing inside any of them, counts each at most once.
proof fn plain_parts_count_once(sums: Sums, contents: Contents, terms: [Term], value: Cell) {
  require terms.all_distinct(term => term.cell)
  require every term in terms { is_plain(sums, contents, term.cell) }

  spec count = terms.sum(term => term.sign * balance_of(sums, contents, term.cell, value, 0))
  claim -1 <= count <= 1 and (count == 0 or any term in terms { term.cell == value })

  if terms.size > 0 {
    plain_parts_count_once(sums, contents, terms[..terms.size - 1], value)
  }
}

// Whether a figure counts nothing but itself. Such a figure needs no tally.
fn is_plain(sums: Sums, contents: Contents, figure: Cell) -> Bool {
  not sums.has(figure) and not contents.has(figure)
}

fn first_repeated(tally: Tally) -> Cell? {
  claim (result is none) == every value: Cell { -1 <= count_in(tally, value) <= 1 }

  var first: Cell? = none
  for value, count in tally {
    invariant (first is none) == every it: Cell { _rest.has(it) or -1 <= count_in(tally, it) <= 1 }

    if not -1 <= count <= 1 { first = min(first else value, value) }
  }

  first
}

// Tallies these figures and their parts, except any that leads in a circle or whose count
// overflows.
fn tally_all(sums: Sums, contents: Contents, figures: [Cell]) -> Map<Cell, Tally> {
  claim any steps: Size { are_tallies(sums, contents, result, steps) }

  var tallies = Map<Cell, Tally>()
  order = parts_first(sums, contents, figures)
  for done, figure in order {
    invariant every steps: Int { steps < done or are_tallies(sums, contents, tallies, steps) }

    if tally_of(sums, contents, tallies, figure) is some(tally) { tallies[figure] = tally }
  }

  tallies
}

fn tally_of(sums: Sums, contents: Contents, tallies: Map<Cell, Tally>, figure: Cell) -> Tally? {
  claim every steps: Int {
    if steps > 0 and are_tallies(sums, contents, tallies, steps - 1) and result is some(tally) {
      is_tally(sums, contents, figure, tally, steps)
    }
  }

  var tally = Map<Cell, Int>()
  match sums.get(figure) {
    none => tally[figure] = 1
    some(terms) => tally = try tally_of_parts(sums, contents, tallies, terms)
  }

  if contents.get(figure) is some(inside) { fill(edit tally, inside) }

  tally
}

fn tally_of_parts(
  sums: Sums,
  contents: Contents,
  tallies: Map<Cell, Tally>,
  terms: [Term],
) -> Tally? {
  claim every steps: Int {
    if are_tallies(sums, contents, tallies, steps) and result is some(tally) {
      (every term in terms { ends_within(sums, term.cell, steps) }) and every value: Cell {
        count_in(tally, value)
          == terms.sum(term => term.sign * balance_of(sums, contents, term.cell, value, steps))
      }
    }
  }

  var tally = Map<Cell, Int>()
  for done, term in terms {
    invariant every it in terms[..done] {
      is_plain(sums, contents, it.cell) or tallies.has(it.cell)
    }

    invariant every value: Cell {
      count_in(tally, value) == tallied(sums, contents, tallies, terms[..done], value)
    }

    fits = if is_plain(sums, contents, term.cell) {
      add(edit tally, term.cell, 1, term.sign)
    } else {
      add_all(edit tally, try tallies.get(term.cell), term.sign)
    }

    if not fits { return none }
  }

  tally
}

// These two return false if a count would overflow.
fn add_all(edit tally: Tally, part: Tally, sign: Sign) -> Bool {
  claim if result {
    every it: Cell {
      count_in(tally, it) == count_in(old tally, it) + sign * count_in(part, it)
    }
  }

  for value, count in part {
    if not add(edit tally, value, count, sign) { return false }
  }

  true
}

fn add(edit tally: Tally, value: Cell, count: Int, sign: Sign) -> Bool {
  claim if result {
    every it: Cell {
      count_in(tally, it) == count_in(old tally, it) + if it == value { sign * count } else { 0 }
    }
  }

  edit balance = tally.get_or_insert(value, 0)
  sum = if sign > 0 { balance.checked_add(count) } else { balance.checked_sub(count) }
  balance = sum else return false
  true
}

// What's inside a whole counts once, even if the whole's parts count it too.
fn fill(edit tally: Tally, inside: Map<Cell, Sign>) {
  claim every it: Cell {
    count_in(tally, it)
      == if count_in(old tally, it) != 0 { count_in(old tally, it) } else { inside.get(it) else 0 }
  }

  for value, sign in inside {
    if (tally.get(value) else 0) == 0 { tally[value] = sign }
  }
}

// Each figure comes after its parts, except where they lead back to it.
fn parts_first(sums: Sums, contents: Contents, figures: [Cell]) -> List<Cell> {
  var order = List<Cell>(), seen = Set<Cell>(), stack = figures.map(figure => (figure, false))
  while stack.pop() is some((figure, is_ready)) {
    if is_ready { order.push(figure) }
    if seen.has(figure) { continue }
    seen.add(figure)
    stack.push((figure, true))
    terms = sums.get(figure) else continue
    stack.extend(
      terms.filter(it => not is_plain(sums, contents, it.cell)).map(it => (it.cell, false))
    )
  }

  order
}

// Finds why a total has no tally, by following its parts that have none.
fn obstacle(sums: Sums, tallies: Map<Cell, Tally>, total: Cell) -> Fault {
  var seen = Set<Cell>(), figure = total
  while sums[figure].first_where(term => sums.has(term.cell) and not tallies.has(term.cell))
      is some(term) {
    seen.add(figure)
    figure = term.cell
    if seen.has(figure) { return Fault { figure, is_circular: true } }
  }

  repeated = sums[figure].filter_map(term => first_repeated(try tallies.get(term.cell)))
  Fault { figure: repeated.min() else panic("only a huge count overflows") }
}
