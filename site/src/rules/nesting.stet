// Which levels of row groups are outer to which.
import ./cell { Cell }
import ./headings { Level }
import ./mark { Reach }
import ./sheet { Sheet }

// A table may begin partway through a group, so that an inner title comes first. A level of groups
// then moves ahead of those that start further right. The others keep their order.
pub fn outer_first(sheet: Sheet, levels: [Level]) -> List<Level> {
  claim is_permutation(result, levels)

  steps = levels.map(level => step_of(sheet, level))
  levels.sorted_by(level => {
    start = first_title(level).map(title => sheet.start_of(title))
    own = levels.find_where(it => it.id == level.id) else panic("it's one of the levels")
    inner = steps.find_where(step => start is some(outer) and step is some(it) and outer < it)
    (min(own, inner else own), start else (0, 0))
  })
}

fn first_title(level: Level) -> Cell? {
  level.headings.first_where(it => it.reach == Reach { toward: :right, spread: :onward })?.cell
}

// Where a level's first title starts, if the next text starts further right. Otherwise it may just
// be centered, which doesn't make it an inner one.
fn step_of(sheet: Sheet, level: Level) -> (Int, Int)? {
  title = try first_title(level)
  next = try sheet.filled_cells().first_where(cell => title < cell)
  if sheet.start_of(next) > sheet.start_of(title) { sheet.start_of(title) } else { none }
}
