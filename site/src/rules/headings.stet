// Which headings govern a cell.
import ./cell { Cell, Direction, Index }
import ./mark { LevelId, Reach }

// The rows or the columns that a heading may spread over. They're between these two, and it has no
// end on a side that has none.
pub data Span { after: Index? = none, before: Index? = none }

pub const endless = Span {}

fn Span.has(self, line: Index) -> Bool {
  (@after else -1) < line and line < (@before else line + 1)
}

// An empty group is a label that keeps to its own row, with no figures, in a level of groups.
pub data Heading { cell: Cell, reach: Reach, is_empty_group: Bool = false, span: Span = endless }

// An empty group ends the groups before it, just as if it spread like them.
pub fn Heading.grouping_reach(self) -> Reach {
  if @is_empty_group { Reach { ..@reach, spread: :onward } } else { @reach }
}

// If a level `is_nested`, its headings keep to their spans, and end where a heading of an earlier
// level begins.
pub data Level { key id: LevelId, name: Text, is_nested: Bool, headings: List<Heading> }

// A decision is about exactly these rivals, so it lapses if they change.
pub data Dispute { cell: Cell, rivals: List<Cell> }
pub type Decisions = Map<Dispute, Cell>

// What one level has to say about a cell. Each case holds the cells of headings.
pub type Ruling =
  | unclaimed
  | sole(Cell)
  | decided(chosen: Cell, rivals: List<Cell>)
  | disputed(rivals: List<Cell>)

pub fn Ruling.heading(self) -> Cell? {
  match self {
    :sole(cell) | :decided(cell, _) => cell
    :unclaimed | :disputed(_) => none
  }
}

// How far a cell is in front of a heading. It's negative if the cell is behind.
pub fn Heading.ahead(self, cell: Cell) -> Int {
  match @reach.toward {
    :down => cell.row - @cell.row
    :up => @cell.row - cell.row
    :right => cell.column - @cell.column
    :left => @cell.column - cell.column
  }
}

// How far a cell is to one side of a heading's own line. It's positive onward.
fn Heading.aside(self, cell: Cell) -> Int {
  if @reach.toward.is_vertical() { cell.column - @cell.column } else { cell.row - @cell.row }
}

pub fn Heading.covers(self, cell: Cell) -> Bool {
  is_in_spread = match @reach.spread {
    :straight => @aside(cell) == 0
    :onward => @aside(cell) >= 0
    :backward => @aside(cell) <= 0
    :both_ways => true
  }

  is_in_spread and @ahead(cell) >= 0
}

// The last district of one region mustn't run on into the next region, if that has no districts.
fn Heading.is_ended_by(self, outer: Heading) -> Bool {
  @reach.spread == :onward and outer.grouping_reach() == @reach and @aside(outer.cell) > 0
}

// Whether a heading of `outer` could end one of this level's groups. This says nothing of spans,
// which `is_nested` governs too.
pub fn Level.could_be_ended_by(self, outer: Level) -> Bool {
  reaches = Set.of(outer.headings.map(heading => heading.reach))
  @headings.any(heading => heading.reach.spread == :onward and reaches.has(heading.reach))
}

// `outer` has the headings of earlier levels that claim the cell.
fn Level.reaches(self, heading: Heading, cell: Cell, outer: [Heading]) -> Bool {
  claim result == is_in_reach(self, heading, cell, outer)

  if not heading.covers(cell) { return false }
  if not @is_nested { return true }
  heading.span.has(cell.line(heading.reach.toward.sides()))
    and not outer.any(it => heading.is_ended_by(it))
}

// One heading hides another only if it faces the same way and is plainly nearer. If it's nearer by
// rows and farther by columns, that's for a person to decide.
fn Heading.hides(self, other: Heading, cell: Cell) -> Bool {
  claim if faces(self, cell) and faces(other, cell) {
    result == is_plainly_nearer(self, other, cell)
  }

  @reach.toward == other.reach.toward
    and @ahead(cell) <= other.ahead(cell)
    and @aside(cell).abs() <= other.aside(cell).abs()
    and @distance(cell) < other.distance(cell)
}

fn Heading.distance(self, cell: Cell) -> Int { @ahead(cell) + @aside(cell).abs() }

// Returns the headings that reach a cell and aren't hidden from it.
fn Level.claimants(self, cell: Cell, outer: [Heading]) -> List<Heading> {
  claim every heading in result { @headings.has(heading) and @reaches(heading, cell, outer) }

  // A heading that reaches the cell is only ever dropped in favor of one that's plainly nearer.
  claim every heading in @headings {
    if @reaches(heading, cell, outer) {
      result.has(heading)
        != any other in @headings { @reaches(other, cell, outer) and other.hides(heading, cell) }
    }
  }

  claim result == claiming(self, cell, outer)

  reaching = @headings.filter(heading => @reaches(heading, cell, outer))
  prove every heading in reaching {
    has_claim(self, heading, cell, outer) != reaching.any(other => other.hides(heading, cell))
  }

  prove claiming(self, cell, outer) == reaching.filter(it => has_claim(self, it, cell, outer))
  nearest = reaching.min_by(heading => heading.distance(cell)) else return []

  // The nearest one usually hides all the rest, so trying it first saves comparing every pair.
  reaching.filter(heading => {
    not nearest.hides(heading, cell) and not reaching.any(other => other.hides(heading, cell))
  })
}

fn rule(cell: Cell, claimants: List<Cell>, decisions: Decisions) -> Ruling {
  spec decision = decisions.get(Dispute { cell, rivals: claimants })
  spec is_decided = any rival in claimants { decision == rival }
  claim (result == :disputed(claimants)) == (claimants.size >= 2 and not is_decided)
  claim (result == :unclaimed) == claimants.is_empty()

  // The page never picks among rivals by itself, or uses a heading that has no claim.
  claim if result.heading() is some(heading) {
    claimants.has(heading) and (claimants.size == 1 or decision == heading)
  }

  if claimants.is_empty() { return :unclaimed }
  if claimants.size == 1 { return :sole(claimants[0]) }
  match decisions.get(Dispute { cell, rivals: claimants }) {
    some(chosen) if claimants.has(chosen) => :decided(chosen, claimants)
    else => :disputed(claimants)
  }
}

spec fn faces(heading: Heading, cell: Cell) -> Bool {
  (from, is_wide) = (heading.cell, heading.reach.spread != :straight)
  match heading.reach.toward {
    :down => from.row <= cell.row and (is_wide or from.column == cell.column)
    :up => from.row >= cell.row and (is_wide or from.column == cell.column)
    :right => from.column <= cell.column and (is_wide or from.row == cell.row)
    :left => from.column >= cell.column and (is_wide or from.row == cell.row)
  }
}

// These say which headings have a claim to a cell, in README.md's terms and apart from the code.
spec fn spreads_over(heading: Heading, cell: Cell) -> Bool {
  match (heading.reach.toward, heading.reach.spread) {
    (:down | :up, :onward) => heading.cell.column <= cell.column
    (:down | :up, :backward) => heading.cell.column >= cell.column
    (:right | :left, :onward) => heading.cell.row <= cell.row
    (:right | :left, :backward) => heading.cell.row >= cell.row
    else => true
  }
}

spec fn ends_group(outer: Heading, inner: Heading) -> Bool {
  is_later = match inner.reach.toward {
    :down | :up => outer.cell.column > inner.cell.column
    :right | :left => outer.cell.row > inner.cell.row
  }

  are_groups =
    inner.reach.spread == :onward and (outer.reach.spread == :onward or outer.is_empty_group)
  are_groups and outer.reach.toward == inner.reach.toward and is_later
}

spec fn is_outside(heading: Heading, cell: Cell) -> Bool {
  line = if heading.reach.toward is :down | :up { cell.column } else { cell.row }
  (heading.span.after is some(after) and line <= after)
    or (heading.span.before is some(before) and line >= before)
}

spec fn is_in_reach(level: Level, heading: Heading, cell: Cell, outer: [Heading]) -> Bool {
  faces(heading, cell)
    and spreads_over(heading, cell)
    and not (level.is_nested and is_outside(heading, cell))
    and not (level.is_nested and any other in outer { ends_group(other, heading) })
}

spec fn is_plainly_nearer(near: Heading, far: Heading, cell: Cell) -> Bool {
  rows = (far.cell.row - cell.row).abs() - (near.cell.row - cell.row).abs()
  columns = (far.cell.column - cell.column).abs() - (near.cell.column - cell.column).abs()
  near.reach.toward == far.reach.toward and rows >= 0 and columns >= 0 and (rows > 0 or columns > 0)
}

spec fn has_claim(level: Level, heading: Heading, cell: Cell, outer: [Heading]) -> Bool {
  is_in_reach(level, heading, cell, outer) and not any other in level.headings {
    is_in_reach(level, other, cell, outer) and is_plainly_nearer(other, heading, cell)
  }
}

spec fn claiming(level: Level, cell: Cell, outer: [Heading]) -> [Heading] {
  level.headings.filter(heading => has_claim(level, heading, cell, outer))
}

// The headings of the first `count` levels that claim a cell.
spec fn outer_claims(levels: [Level], count: Int, cell: Cell) -> [Heading] {
  if not 0 < count <= levels.size { return [] }
  outer = outer_claims(levels, count - 1, cell)
  outer + claiming(levels[count - 1], cell, outer)
}

// The cells of the headings of level `i` that claim a cell.
pub spec fn claims_on(cell: Cell, levels: [Level], i: Int) -> [Cell] {
  level = levels.get(i) else return []
  claiming(level, cell, outer_claims(levels, i, cell)).map(heading => heading.cell)
}

// Whether a ruling names all the claimants, and flags rivals until a person has picked among them.
pub spec fn is_fair(ruling: Ruling, cell: Cell, claimants: [Cell], decisions: Decisions) -> Bool {
  match ruling {
    :unclaimed => claimants.is_empty()
    :sole(heading) => claimants == [heading]
    :decided(chosen, rivals) => rivals == claimants
      and rivals.size >= 2
      and rivals.has(chosen)
      and decisions.get(Dispute { cell, rivals }) == chosen
    :disputed(rivals) => rivals == claimants
      and rivals.size >= 2
      and every rival in rivals { decisions.get(Dispute { cell, rivals }) != rival }
  }
}

// Returns a ruling for each level, in order.
pub fn rulings(levels: [Level], cell: Cell, decisions: Decisions) -> List<Ruling> {
  claim result.size == levels.size

  // No cell is put under a heading of another level, or one that faces away from it.
  claim every i in 0..levels.size {
    if result[i].heading() is some(chosen) {
      any heading in levels[i].headings { heading.cell == chosen and faces(heading, cell) }
    }
  }

  // Every heading that has a claim is passed on.
  claim every i in 0..levels.size {
    is_fair(result[i], cell, claims_on(cell, levels, i), decisions)
  }

  var found = List<Ruling>(), outer = List<Heading>()
  for done, level in levels {
    invariant found.size == done and outer == outer_claims(levels, done, cell)
    invariant every i in 0..done {
      is_fair(found[i], cell, claims_on(cell, levels, i), decisions)
    }

    claimants = level.claimants(cell, outer)
    found.push(rule(cell, claimants.map(heading => heading.cell), decisions))
    outer.extend(claimants)
  }

  found
}

// The cells of the headings that govern a cell, in the order of their levels.
pub fn headings_over(levels: [Level], cell: Cell, decisions: Decisions) -> List<Cell> {
  rulings(levels, cell, decisions).filter_map(ruling => ruling.heading())
}
