// What lights up when one cell is selected.
import ./cell { Cell }
import ./records { Record, Tidy }
import ./totals { Check }

// `level` is the position of the level that ties the two cells together. A total's part has none.
pub data Light { level: Int? = none, is_rival: Bool = false }

// A value lights its headings, a total its parts, and a heading the values that it governs.
pub fn lights_for(cell: Cell, tidy: Tidy, checks: [Check]) -> Map<Cell, Light> {
  if tidy.record_at(cell) is some(record) { return headings_of(record) }
  if checks.first_where(it => it.cell == cell) is some(check) {
    return Map.of(check.parts, part => (part, Light {}))
  }

  var governed = Map<Cell, Light>()
  for record in tidy.records {
    if record.rulings.find_where(it => it.heading() == cell) is some(level) {
      governed[record.cell] = Light { level }
    }
  }

  governed
}

fn headings_of(record: Record) -> Map<Cell, Light> {
  var lights = Map<Cell, Light>()
  for level, ruling in record.rulings {
    match ruling {
      :sole(heading) | :decided(heading, _) => lights[heading] = Light { level }
      :disputed(rivals) => for rival in rivals { lights[rival] = Light { level, is_rival: true } }
      :unclaimed => {}
    }
  }

  lights
}
