// What lights up when one cell is selected.
import ./cell { Cell }
import ./headings { Ruling }
import ./records { Record, Tidy }
import ./totals { Check }

// `level` is the position of the level that ties the two cells together. A total's part has none.
pub data Light { level: Int? = none, is_rival: Bool = false, is_subtracted: Bool = false }

spec fn names(ruling: Ruling, heading: Cell) -> Bool {
  ruling.heading() == heading or (ruling is :disputed(rivals) and rivals.has(heading))
}

// A value lights its headings, a total its parts, and a heading the values that it governs.
pub fn lights_for(cell: Cell, tidy: Tidy, checks: [Check]) -> Map<Cell, Light> {
  // A value lights just the headings that govern it, and any undecided rivals.
  claim every record in tidy.records {
    every other: Cell {
      if record.cell == cell {
        result.has(other) == any ruling in record.rulings { names(ruling, other) }
      }
    }
  }

  claim if every record in tidy.records { record.cell != cell }
      and checks.first_where(it => it.cell == cell) is some(check) {
    every other: Cell { result.has(other) == check.parts.has(other) }
      and every part in check.parts {
        result.get(part)?.is_subtracted == check.subtracted.has(part)
      }
  }

  if tidy.record_at(cell) is some(record) { return headings_of(record) }
  if checks.first_where(it => it.cell == cell) is some(check) {
    return Map.of(check.parts, part => (part, Light { is_subtracted: check.subtracted.has(part) }))
  }

  var governed = Map<Cell, Light>()
  for record in tidy.records {
    if record.rulings.find_where(it => it.heading() == cell) is some(level) {
      governed[record.cell] = Light { level }
    }
  }

  governed
}

fn headings_of(record: Record) -> Map<Cell, Light> {
  claim every cell: Cell {
    result.has(cell) == any ruling in record.rulings { names(ruling, cell) }
  }

  var lights = Map<Cell, Light>()
  for level, ruling in record.rulings {
    match ruling {
      :sole(heading) | :decided(heading, _) => lights[heading] = Light { level }
      :disputed(rivals) => for rival in rivals { lights[rival] = Light { level, is_rival: true } }
      :unclaimed => {}
    }
  }

  lights
}
