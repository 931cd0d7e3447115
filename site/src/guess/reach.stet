// A first guess at the level and the reach of headings that have just been marked.
import ../rules/cell { Block, Cell, Direction, opposite }
import ../rules/headings { Heading }
import ../rules/lone_cells { labels_of_missing_rows }
import ../rules/mark { LevelId, Reach, Spread }
import ../rules/report { Report }
import ./body { Body }
import ./look { is_year }
import ./outline { Outline }
import ./wording { may_say_total, says_total, words_at }

// Figures that are marked as headings by mistake would make a level of each row, and hundreds of
// levels would freeze the page.
pub const max_levels = 16

pub data TooManyLevels {}

// Headings belong together if they share a line and a reach and, for groups, a depth.
data Band { line: Int, depth: Int, reach: Reach }

// Cells that are headings already are left as they are.
pub fn mark_headings(edit report: Report, blocks: [Block]) {
  body = Body(report, blocks)
  var bands = Map<Band, List<Cell>>()
  for block in blocks {
    toward = body.direction_from(block)
    fresh = block.cells().filter(cell => report.sheet.mark_at(cell).role() != :heading)
    for _, line in fresh.group_by(cell => cell.line(toward.crosses())) {
      for band, cells in split_line(report, body, line, toward) {
        bands.get_or_insert(band, []).extend(cells)
      }
    }
  }

  for band, cells in bands {
    filled = cells.filter(cell => not report.sheet.is_blank(cell))
    first = filled.first() else continue
    id = level_to_join(report, body, band, first)
      else report.add_level(name: name_for(report, band, filled))
    for cell in cells {
      report.sheet.set_mark(cell, :heading(id, band.reach))
      if band.reach.spread != :straight { report.guess_spread(cell) }
    }

    for cell in own_line_labels(report, body, first, band.reach.toward) {
      if cells.has(cell) { keep_to_own_line(edit report, cell) }
    }

    if report.levels().size > max_levels { fail TooManyLevels {} }
  }

  // A row of missing figures heads no other, even if the rest of its level spreads.
  marked = Set.of(bands.values().flatten())
  for label in labels_of_missing_rows(report.sheet) {
    is_across = report.sheet.mark_at(label).reach()?.toward is some(:left | :right)
    if marked.has(label) and is_across { keep_to_own_line(edit report, label) }
  }
}

fn keep_to_own_line(edit report: Report, label: Cell) {
  if report.sheet.mark_at(label) is :heading(id, reach) {
    report.sheet.set_mark(label, :heading(id, Reach { ..reach, spread: :straight }))
  }
}

// A line that begins with blanks may have labels for figures that the lines inside it leave without
// one. Such a label isn't centered over the others, if it sounds like a total or comes last.
fn own_line_labels(report: Report, body: Body, heading: Cell, toward: Direction) -> List<Cell> {
  places = body.places(heading, toward)
  if not (places.first() is some(first) and report.sheet.is_blank(first)) { return [] }
  bare = places.filter(cell => not has_subheading(report, body, cell, toward))
  if bare.size == places.size { return [] }
  bare.filter(cell => {
    words = words_at(report, cell)
    says_total(words) or may_say_total(words) or (places.last() == cell and not words.is_empty())
  })
}

fn has_subheading(report: Report, body: Body, heading: Cell, toward: Direction) -> Bool {
  figures = body.lines(toward.crosses())
  next = report.sheet.seek(heading, toward, it => {
    figures.has(it.line(toward.crosses())) or not report.sheet.is_blank(it)
  })

  next is some(cell) and not figures.has(cell.line(toward.crosses()))
}

// A row of headings is one band. A column has one for each depth of group, and one for the rest.
fn split_line(
  report: Report,
  body: Body,
  line: [Cell],
  toward: Direction,
) -> Map<Band, List<Cell>> {
  if line.is_empty() { return Map() }

  spread = spread_of(report, body, line[0], toward)
  plain = Band { line: line[0].line(toward.crosses()), depth: 0, reach: Reach { toward, spread } }
  if toward.is_vertical() { return line.group_by(_ => plain) }

  outline = Outline(report, line[0].column)
  depths = outline.group_depths()
  line.group_by(cell => {
    if report.sheet.is_blank(cell) { return plain }
    depth = outline.depths[cell]
    is_group = if depths.is_empty() { not body.rows.has(cell.row) } else { depths.has(depth) }
    if not is_group { return plain }
    Band { ..plain, depth, reach: Reach { toward, spread: :onward } }
  })
}

// The labels in a row heading's column that would be put at one level with it, including itself.
pub fn labels_like(report: Report, label: Cell) -> List<Cell> {
  line = report.sheet.column(label.column).filter(cell => not report.sheet.is_blank(cell))
  split_line(report, Body(report, []), line, :right).values().first_where(it => it.has(label))
    else panic("a label has text, so it's in some band")
}

// Headings spread if some figures have a blank where their heading would be. If that comes before
// the first heading, they're probably centered, unless the blank is under another outer heading.
fn spread_of(report: Report, body: Body, heading: Cell, toward: Direction) -> Spread {
  places = body.places(heading, toward)
  match places.find_where(cell => report.sheet.is_blank(cell)) {
    none => :straight
    some(0) if not toward.is_vertical() and are_all_totals(report, places) => :onward
    some(0) if not are_flush(report, body, places, toward) => :both_ways
    some(_) => :onward
  }
}

// If such labels were centered, they would leave their totals nothing to add.
fn are_all_totals(report: Report, places: [Cell]) -> Bool {
  places.all(cell => report.sheet.is_blank(cell) or says_total(words_at(report, cell)))
}

// Whether the first heading under each outer one starts where that does.
fn are_flush(report: Report, body: Body, places: [Cell], toward: Direction) -> Bool {
  starts = outer_starts(report, body, places[0], toward)
  var has_begun = false
  for i, cell in places {
    is_heading = not report.sheet.is_blank(cell)
    if starts.has(i) { has_begun = is_heading }
    if is_heading and not has_begun { return false }
  }

  not starts.is_empty()
}

// The places at which the text changes in a line behind a heading's. This goes by the text alone,
// so that it's the same whichever line is marked first.
fn outer_starts(report: Report, body: Body, heading: Cell, toward: Direction) -> Set<Int> {
  var starts = Set<Int>(), cell = heading
  while report.sheet.next(cell, opposite(toward)) is some(behind) {
    if body.lines(toward.crosses()).has(behind.line(toward.crosses())) { break }
    var last = ""
    for i, place in body.places(behind, toward) {
      text = report.sheet.text_at(place)
      if text.is_empty() { continue }
      if not last.is_empty() and text != last { starts.add(i) }
      last = text
    }

    cell = behind
  }

  starts
}

// In a column that indents its groups, only a label at a group's indent could be one.
pub fn possible_groups(report: Report, labels: [Cell]) -> List<Cell> {
  labels.group_by(label => label.column).values().flat_map(column => {
    outline = Outline(report, column[0].column)
    depths = outline.group_depths()
    column.filter(label => depths.is_empty() or depths.has(outline.depths[label]))
  })
}

// A band joins a level that it carries on, or whose headings it repeats over another panel.
fn level_to_join(report: Report, body: Body, band: Band, first: Cell) -> LevelId? {
  toward = band.reach.toward
  narrowed = narrowed_labels(report, body, band, first)
  outline = Outline(report, first.column)
  level = try report.levels().first_where(level => level.headings.any(heading => {
    if heading.reach.toward != toward { return false }
    if narrowed.get(heading.cell) is some(own_band) { return own_band == band }
    if heading.cell.line(toward.crosses()) == band.line {
      carries_on(report, outline, band, first, heading)
    } else {
      repeats_over_panel(report, band, first, heading)
    }
  }))

  level.id
}

// The labels in a band's line that are kept to their own rows or columns, so that their reach
// doesn't tell their band. Each has the band that it would be in.
fn narrowed_labels(report: Report, body: Body, band: Band, first: Cell) -> Map<Cell, Band> {
  toward = band.reach.toward
  missing =
    labels_of_missing_rows(report.sheet).filter(it => it.line(toward.crosses()) == band.line)
  labels = Set.of(missing + own_line_labels(report, body, first, toward)).keys()
  var bands = Map<Cell, Band>()
  for own_band, cells in split_line(report, body, labels, toward) {
    for cell in cells { bands[cell] = own_band }
  }

  bands
}

// Whether a band has the reach of a heading in its own line and, if they spread, its depth too.
fn carries_on(report: Report, outline: Outline, band: Band, first: Cell, heading: Heading) -> Bool {
  if heading.reach != band.reach { return false }
  if band.reach.spread == :straight { return true }
  if band.reach.toward.is_vertical() {
    report.sheet.indent_at(heading.cell) == report.sheet.indent_at(first)
  } else {
    outline.depths[heading.cell] == outline.depths[first]
  }
}

// Whether a band begins with the text of a heading in another line, with values between the two.
fn repeats_over_panel(report: Report, band: Band, first: Cell, heading: Heading) -> Bool {
  // Subheadings seem centered where they're repeated without their outer headings.
  seems_centered = (heading.reach.spread, band.reach.spread) == (:onward, :both_ways)
  (heading.reach == band.reach or seems_centered)
    and report.sheet.text_at(heading.cell) == report.sheet.text_at(first)
    and has_value_between(report, heading.cell, first)
}

fn has_value_between(report: Report, a: Cell, b: Cell) -> Bool {
  Block.between(a, b).cells().any(cell => report.sheet.mark_at(cell) == :value)
}

// A column of headings often has its name at the top.
fn name_for(report: Report, band: Band, headings: [Cell]) -> Text {
  sheet = report.sheet
  if headings.all(cell => is_year(sheet.text_at(cell))) { return "Year" }
  if band.reach.toward.is_vertical() { return "" }
  above = sheet.next(headings[0], :up) else return ""
  if sheet.mark_at(above) == :unmarked and not Outline(report, above.column).parents.has(above) {
    sheet.text_at(above)
  } else {
    ""
  }
}
