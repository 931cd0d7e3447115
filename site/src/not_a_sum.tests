import test_tabs
import ./steps {
  cells_with, check_lines, facts_of, listed, mark, paste, record_lines, start, trial, verdicts,
}

with test_tabs

test "a share that isn't a sum has no parts, and leaves To review" {
  tab = start(trial, "Start with a draft")
  expect listed(tab) == "G3 G4"
  mark(tab, "G3:G4", "Not a sum")
  tab.reload()
  expect record_lines(tab).size == 8 and listed(tab) == ""
  expect verdicts(tab, "F3:F4 G3:G4") == ["Adds up", "Adds up", "Not a sum", "Not a sum"]
  expect facts_of(tab, "G3") == ["The table says 50.0"] and cells_with(tab, "lit").is_empty()
  expect check_lines(tab)[2] == "G3,50.0,,,Not a sum,,,"

  paste(tab, trial.replace("50.0", ""), "Keep my marks")
  expect verdicts(tab, "G3") == ["Not a sum"]
  mark(tab, "G3", "Ordinary sum")
  expect listed(tab) == "G3"
}

test "other totals still stop at one that isn't a sum, or add it as it's printed" {
  tab = start("|a|b|Total\nHull|1|2|9\nTotal|1|2|3\nRye|4|5|8\nTotal|4|5|8", "Start with a draft")
  mark(tab, "B3 D4", "Not a sum")
  expect facts_of(tab, "B5")[1] == "Sum of 1 part 4" and facts_of(tab, "D5")[1] == "Sum of 1 part 8"
}
