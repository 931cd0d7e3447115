// Follows totals down to their values, to find any that's counted twice.
import ./cell { Cell }

// `sign` is -1 for a part that's subtracted.
pub type Sign = Int where it == 1 or it == -1
pub data Term { cell: Cell, sign: Sign }

// The totals that have parts to follow, and each of their parts once. Any other figure counts as a
// value.
pub type Sums = Map<Cell, List<Term>>

// A figure that's counted twice, or one that's among its own parts.
pub data Fault { figure: Cell, is_circular: Bool = false }

// How many times a figure adds each value, on balance.
type Tally = Map<Cell, Int>

// The figures that are inside each whole.
pub type Insides = Map<Cell, List<Cell>>

// The values that counting each whole also counts.
type Contents = Map<Cell, Map<Cell, Sign>>

// Returns a fault for each total that has one.
pub fn double_counts(sums: Sums, insides: Insides) -> Map<Cell, Fault> {
  faults_in(sums, contents_of(sums, insides))
}

// A total inside a whole stands for its values, unless it's worked out from the whole's own, as
// "of which other" may be the whole less the rest. Those are tallied first, with just the values.
fn contents_of(sums: Sums, insides: Insides) -> Contents {
  var contents = Contents(), inner_totals = List<(Cell, Cell)>()
  for whole, figures in insides {
    // Where such a row crosses such a column, a figure is inside one that's inside the whole.
    for figure in figures + figures.flat_map(it => insides.get(it) else []) {
      if sums.has(figure) {
        inner_totals.push((whole, figure))
      } else {
        contents.get_or_insert(whole, Map())[figure] = 1
      }
    }
  }

  if inner_totals.is_empty() { return contents }
  (values, tallies) =
    (copy contents, tally_all(sums, contents, inner_totals.flat_map(it => [it.0, it.1])))
  for (whole, total) in inner_totals {
    tally = tallies.get(total) else continue
    is_from_whole = tally.any((value, _) => {
      tallies.get(whole)?.has(value) == true and values.get(whole)?.has(value) != true
    })

    if is_from_whole { continue }
    for value, times in tally {
      if times != 0 {
        _ = contents
          .get_or_insert(whole, Map())
          .get_or_insert(value, if times > 0 { 1 } else { -1 })
      }
    }
  }

  contents
}

fn faults_in(sums: Sums, contents: Contents) -> Map<Cell, Fault> {
  // Most totals only add values, each once, and tallying them all would slow a large table.
  suspects =
    sums.keys().filter(total => sums[total].any(it => not is_plain(sums, contents, it.cell)))
  tallies = tally_all(sums, contents, suspects)
  var faults = Map<Cell, Fault>()
  for total in suspects {
    match tallies.get(total) {
      some(tally) => if first_repeated(tally) is some(figure) { faults[total] = Fault { figure } }
      none => faults[total] = obstacle(sums, tallies, total)
    }
  }

  faults
}

// Whether a figure counts nothing but itself. Such a figure needs no tally.
fn is_plain(sums: Sums, contents: Contents, figure: Cell) -> Bool {
  not sums.has(figure) and not contents.has(figure)
}

fn first_repeated(tally: Tally) -> Cell? {
  var first: Cell? = none
  for value, times in tally {
    if not -1 <= times <= 1 { first = min(first else value, value) }
  }

  first
}

// Tallies these figures and their parts, except any that leads in a circle or whose count
// overflows.
fn tally_all(sums: Sums, contents: Contents, figures: [Cell]) -> Map<Cell, Tally> {
  var tallies = Map<Cell, Tally>()
  for figure in parts_first(sums, contents, figures) {
    var tally = tally_of(sums, contents, tallies, figure) else continue
    if contents.get(figure) is some(inside) { fill(edit tally, inside) }
    tallies[figure] = tally
  }

  tallies
}

fn tally_of(sums: Sums, contents: Contents, tallies: Map<Cell, Tally>, figure: Cell) -> Tally? {
  var tally = Map<Cell, Int>()
  terms = sums.get(figure) else {
    tally[figure] = 1
    return tally
  }

  for term in terms {
    if is_plain(sums, contents, term.cell) {
      if not add(edit tally, term.cell, 1, term.sign) { return none }
      continue
    }

    for value, times in try tallies.get(term.cell) {
      if not add(edit tally, value, times, term.sign) { return none }
    }
  }

  tally
}

// Returns false if the count would overflow.
fn add(edit tally: Tally, value: Cell, times: Int, sign: Sign) -> Bool {
  edit count = tally.get_or_insert(value, 0)
  sum = if sign > 0 { count.checked_add(times) } else { count.checked_sub(times) }
  count = sum else return false
  true
}

// What's inside a whole counts once, even if the whole's parts count it too.
fn fill(edit tally: Tally, inside: Map<Cell, Sign>) {
  for value, sign in inside {
    if (tally.get(value) else 0) == 0 { tally[value] = sign }
  }
}

// Each figure comes after its parts, except where they lead back to it.
fn parts_first(sums: Sums, contents: Contents, figures: [Cell]) -> List<Cell> {
  var order = List<Cell>(), seen = Set<Cell>(), stack = figures.map(figure => (figure, false))
  while stack.pop() is some((figure, is_ready)) {
    if is_ready { order.push(figure) }
    if seen.has(figure) { continue }
    seen.add(figure)
    stack.push((figure, true))
    terms = sums.get(figure) else continue
    stack.extend(
      terms.filter(it => not is_plain(sums, contents, it.cell)).map(it => (it.cell, false))
    )
  }

  order
}

// Finds why a total has no tally, by following its parts that have none.
fn obstacle(sums: Sums, tallies: Map<Cell, Tally>, total: Cell) -> Fault {
  var seen = Set<Cell>(), figure = total
  while sums[figure].first_where(term => sums.has(term.cell) and not tallies.has(term.cell))
      is some(term) {
    seen.add(figure)
    figure = term.cell
    if seen.has(figure) { return Fault { figure, is_circular: true } }
  }

  repeated = sums[figure].filter_map(term => first_repeated(try tallies.get(term.cell)))
  Fault { figure: repeated.min() else panic("only a huge count overflows") }
}
