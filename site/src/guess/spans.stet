// Keeps each heading whose spread was guessed to the lines of its own outer heading.
import ../rules/cell { Cell, Direction, Index }
import ../rules/headings { Heading, Level, Ruling, Span, endless, rulings }
import ../rules/report { Report }
import ./body { Body }
import ./look { is_year }
import ./outline { Outline }
import ./wording { wording_at }

// The headings of a level that face one way, and the levels that are outer to them.
data Stack { inner: Level, toward: Direction, outer: List<Level>, are_titles: Bool }

// The spans depend on the other marks, so they're worked out afresh. A cell that's no longer a
// heading loses its guess.
pub fn fit_spans(edit report: Report) {
  claim identical(report, Report { ..old report, guessed_spreads: report.guessed_spreads })

  guessed = report.guessed_spreads.keys().filter(it => report.sheet.mark_at(it).role() == :heading)
  report.guessed_spreads = Map.of(guessed, cell => (cell, endless))
  if guessed.is_empty() { return }

  // An outer heading may have a span of its own, so that comes first.
  body = Body(report, [])
  for stack in stacks(report, body).sorted_by(it => it.outer.size) {
    for cell, span in spans_in(report, body, stack) { report.guessed_spreads[cell] = span }
  }
}

fn stacks(report: Report, body: Body) -> List<Stack> {
  var found = List<Stack>()
  all_levels = report.levels()
  for toward in Direction.all {
    levels = all_levels.map(level => facing(level, toward))
    figures = body.lines(toward.crosses()).keys().sorted()
    for inner in levels {
      if not inner.headings.any(it => report.is_spread_guessed(it.cell)) { continue }
      are_titles = not toward.is_vertical() and has_titles(report, body, inner)
      has_members = levels.any(level => stands_over(inner, level, figures))
      outer = levels.filter(level => {
        stands_over(level, inner, figures)
          and (toward.is_vertical() or groups_rows(report, level, are_titles, has_members))
      })

      if not outer.is_empty() { found.push(Stack { inner, toward, outer, are_titles }) }
    }
  }

  found
}

fn facing(level: Level, toward: Direction) -> Level {
  Level { ..level, headings: level.headings.filter(it => it.reach.toward == toward) }
}

// Whether some heading of one level is behind one of another, with no line of figures between them.
fn stands_over(outer: Level, inner: Level, figures: [Index]) -> Bool {
  backs = Map.of(outer.headings, heading => (panel_of(heading, figures), heading))
  outer.id != inner.id and inner.headings.any(heading => {
    backs.get(panel_of(heading, figures)) is some(back) and back.ahead(heading.cell) > 0
  })
}

fn panel_of(heading: Heading, figures: [Index]) -> Int {
  own = heading.cell.line(heading.reach.toward.crosses())
  figures.partition_point(line => line < own)
}

fn has_titles(report: Report, body: Body, level: Level) -> Bool {
  level.headings.group_by(it => it.cell.column).any((column, labels) => {
    parents = Outline(report, column).parents
    labels.any(it => parents.has(it.cell) or not body.rows.has(it.cell.row))
  })
}

// A label that's never repeated in the next row may only name its own, as "7" or "E06" does. That
// doesn't end a title, and such a code doesn't end a heading that has other labels inside it.
fn groups_rows(report: Report, labels: Level, are_titles: Bool, has_members: Bool) -> Bool {
  texts = labels.headings.map(it => wording_at(report, it.cell))
  is_repeated = any i in 1..texts.size { texts[i] == texts[i - 1] }
  are_codes = 2 * texts.count(text => is_code(text)) > texts.size
  is_repeated or not (are_titles or (are_codes and has_members))
}

fn is_code(text: Str) -> Bool {
  text.bytes.all(byte => byte is '0'..='9' | 'a'..='z' | '.')
    and text.bytes.any(byte => byte.is_digit())
    and not is_year(text)
}

fn spans_in(report: Report, body: Body, stack: Stack) -> Map<Cell, Span> {
  var spans = Map<Cell, Span>()
  outer = report.levels()
    .filter(level => stack.outer.any(it => it.id == level.id))
    .map(level => facing(level, stack.toward))
  guessed = stack.inner.headings.map(it => it.cell).filter(it => report.is_spread_guessed(it))
  for _, cells in guessed.group_by(cell => cell.line(stack.toward.crosses())) {
    own = Set.of(cells)
    places = Set.of(body.places(cells[0], stack.toward) + cells).keys().sorted()
    above = places.map(cell => rulings(outer, cell, Map()).flat_map(it => wordings(report, it)))

    // A run of places has the same outer headings, though those may be repeated in each.
    var start = 0
    for end in 1..=places.size {
      if above.get(end) == above[start] { continue }
      span = Span {
        after: places.get(start - 1).map(it => it.line(stack.toward.sides())),
        before: places.get(end).map(it => it.line(stack.toward.sides())),
      }

      is_over_all = stack.are_titles and above[start].is_empty()
      for cell in places[start..end] {
        if not is_over_all and own.has(cell) { spans[cell] = span }
      }

      start = end
    }
  }

  spans
}

fn wordings(report: Report, ruling: Ruling) -> List<Text> {
  match ruling {
    :unclaimed => []
    :sole(heading) => [wording_at(report, heading)]
    :decided(_, rivals) | :disputed(rivals) => rivals.map(it => wording_at(report, it))
  }
}
