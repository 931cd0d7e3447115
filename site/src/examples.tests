import ./rules/records { Tidy }
import ./rules/totals { check_all }

fn troubles(example: Example) -> List<Text> {
  report = example.report()
  tidy = Tidy(report)
  checks = check_all(report, tidy.levels, tidy.notes).filter(it => it.verdict != :agrees)
  disputed = tidy.records.filter(record => record.is_disputed())
  checks.map(it => "{it.cell.address()} {it.verdict.name}") + disputed.map(it => it.cell.address())
}

test "each example has just the troubles that it's meant to show" {
  expect troubles(:landings) == ["D9 incomplete", "C10 incomplete", "E10 differs", "C11 incomplete"]
  expect troubles(:cycling) == [
    "G4 within_rounding", "G6 incomplete", "D7 within_rounding", "F7 incomplete", "D3", "D4", "D5",
    "D6",
  ]
  expect troubles(:budget).is_empty()
}
