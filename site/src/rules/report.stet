// Everything that a person has pasted and said about it. All else is worked out from this.
import json { Json }
import ./acceptance { Acceptance }
import ./cell { Block, Cell, Index, Lines, column_name, first_cell, parse_ranges }
import ./figure { Brackets, Figure }
import ./footnotes { Note }
import ./headings { Decisions, Heading, Level, Span, endless }
import ./mark { LevelId, Reach }
import ./nesting { outer_first }
import ./number { DecimalMark }
import ./of_which { OfWhich }
import ./sheet { Sheet, has_same_text }

pub data LevelSettings { name: Text = "", is_nested: Bool = true }

// Who chose the decimal mark. An example's is only known to suit that example.
pub type Chooser = page | example | person

// What a row with no figures was taken for.
pub type RowKind = title | footnote

pub data Report {
  title: Text = "",
  sheet: Sheet,
  // Where the sheet's first cell was in the spreadsheet that it was copied from.
  origin: Cell = first_cell,
  level_settings: Map<LevelId, LevelSettings> = Map(),
  // The headings whose spread was the page's idea, and the lines that each keeps to.
  guessed_spreads: Map<Cell, Span> = Map(),
  decisions: Decisions = Map(),
  decimal_mark: DecimalMark = :point,
  decimal_mark_by: Chooser = :page,
  brackets: Brackets = :unasked,
  // The symbols, such as a dash, that a person has said mean zero.
  zero_symbols: Set<Text> = Set(),
  // Whether the figures were rounded before they were printed, so that totals may be a little out.
  is_rounded: Bool = false,
  // Draft took every row from this one down for a footnote.
  first_drafted_note: Index? = none,
  // The rows that a person has said are what they were taken for.
  settled_rows: Map<Index, RowKind> = Map(),
  of_which: OfWhich = OfWhich {},
  acceptances: Map<Cell, Acceptance> = Map(),
}

pub Report is Json

pub fn Report.choose_decimal_mark(edit self, mark: DecimalMark) {
  @decimal_mark = mark
  @decimal_mark_by = :person
}

// What a cell says by itself, whatever the symbols for zero.
pub fn Report.figure_at(self, cell: Cell, notes: [Note]) -> Figure {
  Figure(@sheet.text_at(cell), @decimal_mark, notes, brackets: @brackets)
}

pub fn Report.original(self, cell: Cell) -> Cell {
  Cell { row: @origin.row + cell.row, column: @origin.column + cell.column }
}

// A cell's address in the original spreadsheet.
pub fn Report.address(self, cell: Cell) -> Text {
  claim result == "{column_name(@origin.column + cell.column)}{@origin.row + cell.row + 1}"

  @original(cell).address()
}

// The original addresses of some cells, with spaces between them.
pub fn Report.addresses(self, cells: [Cell]) -> Text { cells.map(cell => @address(cell)).join(" ") }

pub fn Report.wholes_of(self, cell: Cell) -> List<Cell> { @of_which.wholes_of(@sheet, cell) }

// A row's number or a column's letter in the original spreadsheet.
pub fn Report.line_name(self, lines: Lines, line: Index) -> Text {
  if lines == :rows { "{@origin.row + line + 1}" } else { column_name(@origin.column + line) }
}

// Blocks as ranges of the original spreadsheet, such as "B4:C5 F8".
pub fn Report.ranges(self, blocks: [Block]) -> Text {
  blocks
    .map(block => {
      (start, end) = (@address(block.start()), @address(block.end()))
      if start == end { start } else { "{start}:{end}" }
    })
    .join(" ")
}

// Reads such ranges back, if they're all inside the sheet.
pub fn Report.blocks_at(self, ranges: Str) -> List<Block>? {
  var blocks = List<Block>()
  for block in try parse_ranges(ranges) {
    blocks.push(Block.between(try @within_sheet(block.start()), try @within_sheet(block.end())))
  }

  blocks
}

fn Report.within_sheet(self, original: Cell) -> Cell? {
  row = try Index.of(original.row - @origin.row)
  cell = Cell { row, column: try Index.of(original.column - @origin.column) }
  if @sheet.has(cell) { cell } else { none }
}

// The levels that have any headings, in the order in which a reader meets them, but with outer
// groups before inner ones. A blank cell is no heading, even if it was marked along with its
// neighbors.
pub fn Report.levels(self) -> List<Level> {
  // Headings that were marked at one level end up together, so that they can be rivals.
  claim every later in 0..result.size {
    every earlier in 0..later { result[earlier].id != result[later].id }
  }

  claim every level in result {
    every heading in level.headings { is_marked(self, heading, level.id) }
  }

  claim every cell: Cell {
    if @sheet.mark_at(cell) is :heading(id, _) and not @sheet.is_blank(cell) {
      any level in result {
        level.id == id and level.headings.count(it => it.cell == cell) == 1
      }
    }
  }

  claim every level in result {
    every heading in level.headings {
      heading.is_empty_group == heads_nothing(self, heading, level.headings)
    }
  }

  var levels = Map<LevelId, Level>()
  marked = @sheet.cells_marked(:heading)
  for done, cell in marked {
    invariant every id, level in levels {
      level.id == id and every heading in level.headings { is_marked(self, heading, id) }
    }

    invariant every other: Cell {
      if @sheet.mark_at(other) is :heading(id, _) and not @sheet.is_blank(other) {
        marked[..done].count(it => it == other)
          == if levels.get(id) is some(level) {
            level.headings.count(it => it.cell == other)
          } else {
            0
          }
      }
    }

    :heading(id, reach) = @sheet.mark_at(cell) else continue
    if @sheet.is_blank(cell) { continue }
    if not levels.has(id) {
      settings = @settings_of(id)
      levels[id] = Level {
        id,
        name: settings.name.trim(),
        is_nested: settings.is_nested,
        headings: [],
      }
    }

    levels[id].headings.push(Heading { cell, reach, span: @span_at(cell) })
  }

  found = levels.values().map(it => Level { ..it, headings: @with_empty_groups(it.headings) })
  with_names(outer_first(@sheet, found))
}

fn with_names(levels: [Level]) -> List<Level> {
  claim result.size == levels.size and every i, level in levels {
    result[i].id == level.id and result[i].headings == level.headings
  }

  List.filled_by(levels.size, i => Level {
    ..levels[i],
    name: if levels[i].name.is_empty() { "Level {i + 1}" } else { levels[i].name },
  })
}

spec fn is_marked(report: Report, heading: Heading, level: LevelId) -> Bool {
  report.sheet.mark_at(heading.cell) == :heading(level, heading.reach)
    and not report.sheet.is_blank(heading.cell)
    and heading.span == report.span_at(heading.cell)
}

// Whether a label keeps to its own row, which has no number after it, in a level of groups.
spec fn heads_nothing(report: Report, label: Heading, level: [Heading]) -> Bool {
  toward = label.reach.toward
  has_groups = any other in level {
    other.reach.toward == toward and other.reach.spread == :onward
  }

  is_row_empty = every cell: Cell {
    if label.cell.steps_to(cell, toward) > 0 { not report.has_number_at(cell) }
  }

  toward is :right | :left and label.reach.spread == :straight and has_groups and is_row_empty
}

pub fn Report.has_number_at(self, cell: Cell) -> Bool {
  claim if result { @sheet.has(cell) }

  Figure(@sheet.text_at(cell), @decimal_mark, []).reading is :number(_)
}

fn Report.with_empty_groups(self, headings: [Heading]) -> List<Heading> {
  claim result.map(it => (it.cell, it.reach, it.span))
    == headings.map(it => (it.cell, it.reach, it.span))
  claim every cell: Cell {
    result.count(it => it.cell == cell) == headings.count(it => it.cell == cell)
  }

  claim every heading in result {
    heading.is_empty_group == heads_nothing(self, heading, result) or not @sheet.has(heading.cell)
  }

  reaches = Set.of(headings.map(it => it.reach))
  headings.map(heading => {
    Reach { toward, spread } = heading.reach
    is_empty_group = spread == :straight
      and not toward.is_vertical()
      and reaches.has(Reach { toward, spread: :onward })
      and @sheet.seek(heading.cell, toward, it => @has_number_at(it)) is none
    Heading { ..heading, is_empty_group }
  })
}

// A spread that a person has chosen has no ends.
pub fn Report.span_at(self, heading: Cell) -> Span { @guessed_spreads.get(heading) else endless }

pub fn Report.is_spread_guessed(self, heading: Cell) -> Bool { @guessed_spreads.has(heading) }

// Says that a heading's spread is the page's idea. It has no ends until the spans are next fitted.
pub fn Report.guess_spread(edit self, heading: Cell) { @guessed_spreads[heading] = endless }

// Says that it's a person's choice.
pub fn Report.settle_spread(edit self, heading: Cell) { _ = @guessed_spreads.swap_remove(heading) }

// Whether a heading would spread further, if it weren't kept to its outer heading.
pub fn Report.is_kept_in(self, heading: Cell) -> Bool {
  :heading(level, reach) = @sheet.mark_at(heading) else return false
  reach.spread != :straight and @settings_of(level).is_nested and @span_at(heading) != endless
}

pub fn Report.settings_of(self, id: LevelId) -> LevelSettings {
  @level_settings.get(id) else LevelSettings {}
}

pub fn Report.add_level(edit self, name: Str = "") -> LevelId {
  id = (@level_settings.keys().max() else 0) + 1
  @level_settings[id] = LevelSettings { name }
  id
}

// Lays these marks and settings over another table, such as next month's. Decisions, settled rows
// and acceptances were about this table's cells, so they're left behind.
pub fn Report.carried_to(self, fresh: Report) -> Report {
  claim has_same_text(result.sheet, fresh.sheet)
  claim every cell: Cell {
    if fresh.sheet.has(cell) { result.sheet.mark_at(cell) == @sheet.mark_at(cell) }
  }

  claim result.origin == @origin and result.decimal_mark == @decimal_mark
  claim result.is_rounded == @is_rounded and result.level_settings == @level_settings
  claim result.brackets == @brackets and result.first_drafted_note == @first_drafted_note
  claim result.of_which == @of_which and result.zero_symbols == @zero_symbols
  claim result.guessed_spreads == @guessed_spreads
  claim result.decisions.size == 0
    and result.settled_rows.size == 0
    and result.acceptances.size == 0

  // The decimal mark is only settled for the new table if a person had settled it.
  claim result.decimal_mark_by == if @decimal_mark_by == :person { :person } else { :page }

  var sheet = copy fresh.sheet
  for cell in sheet.whole().cells() { sheet.set_mark(cell, @sheet.mark_at(cell)) }

  decimal_mark_by: Chooser = if @decimal_mark_by == :example { :page } else { @decimal_mark_by }
  Report {
    ..self,
    title: fresh.title,
    sheet,
    decisions: Map(),
    settled_rows: Map(),
    acceptances: Map(),
    decimal_mark_by,
  }
}
