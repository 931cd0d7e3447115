// What a person can say about a cell.
import ./cell { Direction, Index, Lines }

// The headings of one level, such as the years, become one column of the records.
pub type LevelId = Int

// How far a heading spreads sideways from its own row or column. Onward is to the right or
// downward, as a table is read.
pub type Spread = straight | onward | backward | both_ways

pub data Reach { toward: Direction, spread: Spread }

// A total adds figures until it meets another of its own rank or a higher one.
pub table Rank | label: Str {
  subtotal     | "Subtotal"
  total        | "Total"
  grand_total  | "Grand total"
}

// The rows or the columns that a person has chosen for a total. A line is in one list at most.
pub data Choice { lines: Lines, added: List<Index> = [], subtracted: List<Index> = [] }

// Sets the lines that it adds, or those that it subtracts, and takes them out of the other list.
pub fn Choice.with_lines(self, wanted: List<Index>, is_subtracted: Bool) -> Choice {
  others = (if is_subtracted { @added } else { @subtracted }).filter(line => not wanted.has(line))
  if is_subtracted {
    Choice { ..self, added: others, subtracted: wanted }
  } else {
    Choice { ..self, added: wanted, subtracted: others }
  }
}

pub type Makeup = ordinary | chosen(Choice) | not_a_sum

pub fn Makeup.adding_rows(rows: List<Index>) -> Makeup {
  :chosen(Choice { lines: :rows, added: rows })
}

pub fn Makeup.choice(self) -> Choice? {
  if self is :chosen(choice) { choice } else { none }
}

// `toward` points from a total to its parts. With `same_heading`, it only takes those that are
// headed as it is, as a total for "Women" takes each year's "Women" and skips the "Men" between.
// One that `is_guessed` was the page's idea, which it may revise as more cells are marked.
// Those are kept whatever its `makeup`, so that it can go back to the ordinary sum.
pub data Sum {
  toward: Direction,
  rank: Rank = :subtotal,
  same_heading: Bool = false,
  is_guessed: Bool = false,
  makeup: Makeup = :ordinary,
}

// A total of like rows, such as "Hull" under "Total", adds the rows that are labeled as it is. They
// are chosen, so that a wrong figure can't be fitted to some other sum. Chosen parts ignore
// `same_heading`, but that's what tells this total from others, and the ordinary sum that it can go
// back to keeps to its label too.
pub fn Sum.of_like_rows(toward: Direction, rows: List<Index>) -> Sum {
  claim if toward is :up | :down { result.adds_like_rows() }

  Sum { toward, same_heading: true, makeup: Makeup.adding_rows(rows) }
}

// Whether it's such a total, or one that a person has kept to its own label. A sum that's only
// guessed may have been fitted that way by chance.
pub fn Sum.adds_like_rows(self) -> Bool {
  @same_heading and @toward.is_vertical() and not @is_guessed
}

// Which way it adds, as other totals see it.
pub fn Sum.bearing(self) -> Direction {
  match @makeup {
    :chosen(choice) if choice.lines != @toward.crosses() => choice.lines.backward()
    else => @toward
  }
}

// A cell has just one mark, so nothing can be both a value and a total.
pub type Mark = unmarked | value | heading(level: LevelId, reach: Reach) | total(Sum) | footnote

pub table Role | label: Str {
  value        | "Values"
  heading      | "Headings"
  total        | "Totals"
  footnote     | "Footnotes"
  unmarked     | "Unmark"
}

pub fn Mark.role(self) -> Role {
  match self {
    :unmarked => :unmarked
    :value => :value
    :heading(_, _) => :heading
    :total(_) => :total
    :footnote => :footnote
  }
}

// A figure is a value or a total, whether or not its cell has a number.
pub fn Mark.is_figure(self) -> Bool {
  // Other claims use this too, so it's pinned down here.
  claim result == (self == :value or self is :total(_))

  self is :value | :total(_)
}

pub fn Mark.sum(self) -> Sum? {
  if self is :total(sum) { sum } else { none }
}

pub fn Mark.level(self) -> LevelId? {
  if self is :heading(level, _) { level } else { none }
}

pub fn Mark.reach(self) -> Reach? {
  if self is :heading(_, reach) { reach } else { none }
}
