// The report that's open, and all that follows from it.
import ./examples { Example }
import ./rules/records { Tidy }
import ./rules/totals { check_all }

pub var report = Example.landings.report()

pub live tidy = Tidy(@report)
pub live checks = check_all(@report, @tidy.levels, @tidy.notes)
pub live verdicts = Map.of(@checks, check => (check.cell, check.verdict))
