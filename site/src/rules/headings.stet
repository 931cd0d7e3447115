// Which headings govern a cell.
import ./cell { Cell, Direction }
import ./mark { LevelId, Reach }

// An empty group is a label that keeps to its own row, with no figures, in a level of groups.
pub data Heading { cell: Cell, reach: Reach, is_empty_group: Bool = false }

// An empty group ends the groups before it, just as if it spread like them.
pub fn Heading.grouping_reach(self) -> Reach {
  if @is_empty_group { Reach { ..@reach, spread: :onward } } else { @reach }
}

// If a level `is_nested`, its headings end where a heading of an earlier level begins.
pub data Level { key id: LevelId, name: Text, is_nested: Bool, headings: List<Heading> }

// A decision is about exactly these rivals, so it lapses if they change.
pub data Dispute { cell: Cell, rivals: List<Cell> }
pub type Decisions = Map<Dispute, Cell>

// What one level has to say about a cell. Each case holds the cells of headings.
pub type Ruling =
  | unclaimed
  | sole(Cell)
  | decided(chosen: Cell, rivals: List<Cell>)
  | disputed(rivals: List<Cell>)

pub fn Ruling.heading(self) -> Cell? {
  match self {
    :sole(cell) | :decided(cell, _) => cell
    :unclaimed | :disputed(_) => none
  }
}

// How far a cell is in front of a heading. It's negative if the cell is behind.
fn Heading.ahead(self, cell: Cell) -> Int {
  match @reach.toward {
    :down => cell.row - @cell.row
    :up => @cell.row - cell.row
    :right => cell.column - @cell.column
    :left => @cell.column - cell.column
  }
}

// How far a cell is to one side of a heading's own line. It's positive onward.
fn Heading.aside(self, cell: Cell) -> Int {
  if @reach.toward.is_vertical() { cell.column - @cell.column } else { cell.row - @cell.row }
}

pub fn Heading.covers(self, cell: Cell) -> Bool {
  is_in_spread = match @reach.spread {
    :straight => @aside(cell) == 0
    :onward => @aside(cell) >= 0
    :backward => @aside(cell) <= 0
    :both_ways => true
  }

  is_in_spread and @ahead(cell) >= 0
}

// The last district of one region mustn't run on into the next region, if that has no districts.
fn Heading.is_ended_by(self, outer: Heading) -> Bool {
  @reach.spread == :onward and outer.grouping_reach() == @reach and @aside(outer.cell) > 0
}

// Whether `is_nested` could make any difference.
pub fn Level.could_nest_in(self, outer: Level) -> Bool {
  reaches = Set.of(outer.headings.map(heading => heading.reach))
  @headings.any(heading => heading.reach.spread == :onward and reaches.has(heading.reach))
}

// `outer` has the headings of earlier levels that claim the cell.
fn Level.reaches(self, heading: Heading, cell: Cell, outer: [Heading]) -> Bool {
  heading.covers(cell) and not (@is_nested and outer.any(it => heading.is_ended_by(it)))
}

// One heading hides another only if it faces the same way and is plainly nearer. If it's nearer by
// rows and farther by columns, that's for a person to decide.
fn Heading.hides(self, other: Heading, cell: Cell) -> Bool {
  @reach.toward == other.reach.toward
    and @ahead(cell) <= other.ahead(cell)
    and @aside(cell).abs() <= other.aside(cell).abs()
    and @distance(cell) < other.distance(cell)
}

fn Heading.distance(self, cell: Cell) -> Int { @ahead(cell) + @aside(cell).abs() }

// Returns the headings that reach a cell and aren't hidden from it.
fn Level.claimants(self, cell: Cell, outer: [Heading]) -> List<Heading> {
  claim every heading in result { @headings.has(heading) and @reaches(heading, cell, outer) }

  // A heading that reaches the cell is only ever dropped in favor of one that's plainly nearer.
  claim every heading in @headings {
    if @reaches(heading, cell, outer) {
      result.has(heading)
        != any other in @headings { @reaches(other, cell, outer) and other.hides(heading, cell) }
    }
  }

  reaching = @headings.filter(heading => @reaches(heading, cell, outer))
  nearest = reaching.min_by(heading => heading.distance(cell)) else return []

  // The nearest one usually hides all the rest, so trying it first saves comparing every pair.
  reaching.filter(heading => {
    not nearest.hides(heading, cell) and not reaching.any(other => other.hides(heading, cell))
  })
}

fn rule(cell: Cell, claimants: List<Cell>, decisions: Decisions) -> Ruling {
  spec decision = decisions.get(Dispute { cell, rivals: claimants })
  spec is_decided = any rival in claimants { decision == rival }
  claim (result == :disputed(claimants)) == (claimants.size >= 2 and not is_decided)
  claim (result == :unclaimed) == claimants.is_empty()

  // The page never picks among rivals by itself, or uses a heading that has no claim.
  claim if result.heading() is some(heading) {
    claimants.has(heading) and (claimants.size == 1 or decision == heading)
  }

  if claimants.is_empty() { return :unclaimed }
  if claimants.size == 1 { return :sole(claimants[0]) }
  match decisions.get(Dispute { cell, rivals: claimants }) {
    some(chosen) if claimants.has(chosen) => :decided(chosen, claimants)
    else => :disputed(claimants)
  }
}

spec fn faces(heading: Heading, cell: Cell) -> Bool {
  (from, is_wide) = (heading.cell, heading.reach.spread != :straight)
  match heading.reach.toward {
    :down => from.row <= cell.row and (is_wide or from.column == cell.column)
    :up => from.row >= cell.row and (is_wide or from.column == cell.column)
    :right => from.column <= cell.column and (is_wide or from.row == cell.row)
    :left => from.column >= cell.column and (is_wide or from.row == cell.row)
  }
}

// Returns a ruling for each level, in order.
pub fn rulings(levels: [Level], cell: Cell, decisions: Decisions) -> List<Ruling> {
  claim result.size == levels.size

  // No cell is put under a heading of another level, or one that faces away from it.
  claim every i in 0..levels.size {
    if result[i].heading() is some(chosen) {
      any heading in levels[i].headings { heading.cell == chosen and faces(heading, cell) }
    }
  }

  var found = List<Ruling>(), outer = List<Heading>()
  for level in levels {
    claimants = level.claimants(cell, outer)
    found.push(rule(cell, claimants.map(heading => heading.cell), decisions))
    outer.extend(claimants)
  }

  found
}
