// Picks out the rows that are indented under "Total", and add the like rows of the other groups.
import ../rules/cell { Cell, Direction, Index }
import ../rules/footnotes { notes_in }
import ../rules/headings { headings_over }
import ../rules/mark { Makeup, Reach, Sum }
import ../rules/parts { parts_of }
import ../rules/report { Report }
import ./outline { Outline }
import ./sums { fit_sums }
import ./wording { says_of_which, says_only_total, says_total, wording_at, words_at }

// A row as a member of the group that has this title. `outer` has the titles that that is under.
data Member { row: Index, title: Cell, outer: List<Cell> }

data Found { member: Member, parts: List<Index> }

pub fn mark_total_groups(edit report: Report) {
  totals = total_titles(report)
  if totals.is_empty() { return }

  figures = report.sheet.figures().group_by(cell => cell.row)
  found = like_members(report, figures).flat_map(members => totals_among(report, members, totals))
  if found.is_empty() { return }

  titles = Set.of(found.map(it => it.member.title.row))
  keep_parts(edit report, titles.keys().flat_map(row => figures.get(row) else []))
  for Found { member, parts } in found {
    toward: Direction = if parts[0] < member.row { :up } else { :down }
    sum = Sum.of_like_rows(toward, parts)
    for cell in figures[member.row] { report.sheet.set_mark(cell, :total(copy sum)) }
  }

  fit_sums(edit report)
}

// A figure beside "Total" goes on adding the rows under it, though they become totals themselves.
fn keep_parts(edit report: Report, cells: [Cell]) {
  (levels, notes) = (report.levels(), notes_in(report.sheet))
  for cell in cells {
    :total(sum) = report.sheet.mark_at(cell) else continue
    if sum.toward != :down { continue }
    makeup = Makeup.adding_rows(parts_of(report, cell, sum, levels, notes).map(part => part.row))
    report.sheet.set_mark(cell, :total(Sum { ..sum, is_guessed: false, makeup }))
  }
}

// The labels that say "Total", and have others indented under them.
fn total_titles(report: Report) -> Set<Cell> {
  labels = report.sheet.cells_marked(:heading).filter(cell => {
    words = words_at(report, cell)
    heads_rows_below(report, cell) and says_total(words) and not says_of_which(words)
  })

  Set.of(labels.group_by(cell => cell.column).values().flat_map(column => {
    parents = Outline(report, column[0].column).parents
    column.filter(label => parents.has(label))
  }))
}

fn heads_rows_below(report: Report, heading: Cell) -> Bool {
  report.sheet.mark_at(heading).reach() == Reach { toward: :right, spread: :onward }
}

// Rows are alike if they have the same labels inside their groups. Each list is in reading order.
fn like_members(report: Report, figures: Map<Index, List<Cell>>) -> List<List<Member>> {
  var alike = Map<List<Text>, List<Member>>()
  (levels, notes) = (report.levels(), notes_in(report.sheet))
  for row, cells in figures {
    labels = headings_over(levels, cells[0], report.decisions)
      .filter(it => report.sheet.mark_at(it).reach()?.toward == :right)
      .sorted_by(it => (it.column, it.row))
    for i, title in labels {
      if labels.get(i + 1)?.column != title.column { continue }
      wordings = labels[i + 1..].map(it => wording_at(report, it, notes: notes))
      outer = labels[..i].filter(it => heads_rows_below(report, it))
      alike.get_or_insert(wordings, []).push(Member { row, title, outer })
    }
  }

  alike.values()
}

// A Total that's inside another group keeps to that group. Those come first, so that one further
// out adds their parts and not them.
fn totals_among(report: Report, members: [Member], totals: Set<Cell>) -> List<Found> {
  var found = List<Found>(), taken = Set<Index>()
  scopes = Set.of(members.filter(it => totals.has(it.title)).map(it => it.outer))
  for scope in scopes.keys().sorted_by(it => -it.size) {
    inside = members.filter(it => it.outer.starts_with(scope) and not taken.has(it.row))
    peers = outermost(inside)

    // "Total imports" and "Total exports" are just groups, if there are no others.
    are_named_parts = not are_enough(peers.filter(it => not totals.has(it.title_in(scope))))
    sides = peers.group_by(it => {
      title = it.title_in(scope)
      totals.has(title) and (not are_named_parts or says_only_total(words_at(report, title)))
    })

    (sums, parts) =
      (sides.get(true)?.filter(it => it.outer == scope) else [], sides.get(false) else [])
    if not are_enough(parts) { continue }
    for i, member in sums {
      taken.add(member.row)
      found.push(Found { member, parts: parts_for(sums, i, parts).map(it => it.row) })
    }
  }

  found
}

// The first title that it's under, after those of `scope`.
fn Member.title_in(self, scope: [Cell]) -> Cell { @outer.get(scope.size) else @title }

fn are_enough(parts: [Member]) -> Bool { Set.of(parts.map(it => it.title)).size >= 2 }

// Leaves out those in a group that's inside another's.
fn outermost(members: [Member]) -> List<Member> {
  titles = Set.of(members.map(it => it.title))
  members.filter(member => not member.outer.any(it => titles.has(it)))
}

// Each of several totals adds the groups as far as the next total, or all of them if those are too
// few. They come after their groups, unless the first comes before any.
fn parts_for(sums: [Member], i: Int, parts: [Member]) -> List<Member> {
  if sums.size == 1 { return parts }
  (from, to) = if sums[0].row < parts[0].row { (i, i + 1) } else { (i - 1, i) }
  (start, end) = (sums.get(from)?.row else -1, sums.get(to)?.row else Int.max_value())
  near = parts.filter(it => start < it.row < end)
  if are_enough(near) { near } else { parts }
}
