// Checks each total against its parts.
import ./cell { Cell }
import ./double_counts { Fault, Sums, Term, counts_once, double_counts, has_each_part_once }
import ./footnotes { Note }
import ./headings { Level }
import ./mark { Sum }
import ./number { Number }
import ./parts { Parts, chosen_parts, parts_of }
import ./report { Report }
import ./zeros { figure_or_zero, reading_in }

pub table Verdict | label: Str {
  agrees          | "Adds up"
  within_rounding | "Within rounding"
  differs         | "Doesn’t add up"
  incomplete      | "Parts missing"
  unstated        | "No total given"
  no_parts        | "No parts found"
  counted_twice   | "Counted twice"
  not_a_sum       | "Not a sum"
}

pub fn Verdict.is_good(self) -> Bool { self is :agrees | :within_rounding }
pub fn Verdict.is_wrong(self) -> Bool { self is :differs | :counted_twice }

// `added` is what the parts that have a number come to, if any do, and `gaps` are the other parts.
// `subtracted` has those of the parts that count against it. `terms` has what each part brings,
// which is negated for those. A total that's counted twice has a `fault`.
pub data Check {
  key cell: Cell,
  parts: List<Cell>,
  subtracted: List<Cell>,
  terms: List<Number?>,
  gaps: List<Cell>,
  stated: Number?,
  added: Number?,
  verdict: Verdict,
  fault: Fault? = none,
}

pub fn Check.added_parts(self) -> List<Cell> { @parts.filter(part => not @subtracted.has(part)) }

// How much the total is above its parts.
pub fn Check.difference(self) -> Number? {
  (stated, added) = (try @stated, try @added)
  Number { units: stated.units - added.units, places: max(stated.places, added.places) }
}

pub fn check_all(report: Report, levels: [Level], notes: [Note]) -> List<Check> {
  // Each total is checked once, as it's marked, and no other cell is.
  claim every cell: Cell {
    result.count(it => it.cell == cell)
      == if report.sheet.mark_at(cell) is :total(_) { 1 } else { 0 }
  }

  claim every checked in result {
    report.sheet.mark_at(checked.cell) is :total(sum)
      and checked == check(report, checked.cell, sum, levels, notes).with_fault(checked.fault)
  }

  // Unless that's its verdict, a total counts nothing twice and leads in no circle.
  claim any sums: Sums {
    are_sums_of(sums, report, result) and every checked in result {
      checked.verdict == :counted_twice
        or not sums.has(checked.cell)
        or counts_once(sums, report.of_which.insides(report.sheet), checked.cell)
    }
  }

  checks = report.sheet.cells_marked(:total).map(cell => {
    :total(sum) = report.sheet.mark_at(cell) else panic("it's marked as a total")
    check(report, cell, sum, levels, notes)
  })

  sums = sums_in(report, checks)
  faults = double_counts(sums, report.of_which.insides(report.sheet))
  judged = checks.map(it => it.with_fault(faults.get(it.cell)))
  prove judged.map(it => it.cell) == report.sheet.cells_marked(:total)
  judged
}

// A fault overrules the arithmetic.
fn Check.with_fault(self, fault: Fault?) -> Check {
  Check { ..self, fault, verdict: if fault is none { @verdict } else { :counted_twice } }
}

// Whether `sums` has just the totals that have figures among their parts, with those and their
// signs.
spec fn are_sums_of(sums: Sums, report: Report, checks: [Check]) -> Bool {
  (every total, _ in sums {
    any it in checks { it.cell == total }
  })
    and every it in checks {
      every term: Term {
        (sums.get(it.cell)?.has(term) == true) == is_term(report, it.parts, it.subtracted, term)
      }
    }
}

spec fn is_term(report: Report, parts: [Cell], subtracted: [Cell], term: Term) -> Bool {
  parts.has(term.cell)
    and report.sheet.mark_at(term.cell).is_figure()
    and (term.sign == -1) == subtracted.has(term.cell)
}

fn sums_in(report: Report, checks: [Check]) -> Sums {
  proved require checks.all_distinct(it => it.cell)
  proved require every it in checks { it.parts.all_distinct(part => part) }
  claim has_each_part_once(result) and are_sums_of(result, report, checks)

  var sums = Sums()
  for done, it in checks {
    invariant has_each_part_once(sums) and are_sums_of(sums, report, checks[..done])

    terms = terms_of(report, it)
    if not terms.is_empty() { sums[it.cell] = terms }
  }

  sums
}

fn terms_of(report: Report, checked: Check) -> List<Term> {
  claim every term: Term {
    result.has(term) == is_term(report, checked.parts, checked.subtracted, term)
  }

  claim if checked.parts.all_distinct(part => part) { result.all_distinct(term => term.cell) }

  checked.parts
    .filter(part => report.sheet.mark_at(part).is_figure())
    .map(part => Term { cell: part, sign: if checked.subtracted.has(part) { -1 } else { 1 } })
}

spec fn figure_in(report: Report, cell: Cell, notes: [Note]) -> Number? {
  if reading_in(report, cell, notes) is :number(number) { number } else { none }
}

// A cell that's marked as neither a value nor a total has no number to give.
spec fn part_in(report: Report, cell: Cell, notes: [Note]) -> Number? {
  if report.sheet.mark_at(cell).is_figure() { figure_in(report, cell, notes) } else { none }
}

spec fn is_rounding_error(difference: Int, last_digits: Int) -> Bool {
  difference != 0 and -last_digits <= 2 * difference <= last_digits
}

// Only does the arithmetic. It takes all the totals to tell whether one counts anything twice.
pub fn check(report: Report, cell: Cell, sum: Sum, levels: [Level], notes: [Note]) -> Check {
  // A total is neither passed nor failed on the strength of a blank cell.
  claim if result.verdict is :agrees | :within_rounding | :differs {
    not report.sheet.is_blank(cell)
      and every part in result.parts { not report.sheet.is_blank(part) }
  }

  claim match sum.makeup {
    :ordinary =>
      result.parts == parts_of(report, cell, sum, levels, notes) and result.subtracted.is_empty()
    :chosen(choice) => Parts { cells: result.parts, subtracted: result.subtracted }
      == chosen_parts(report.sheet, cell, choice)
    :not_a_sum => result.parts.is_empty() and result.subtracted.is_empty()
  }

  claim result.parts.all_distinct(part => part)
  claim (result.verdict == :not_a_sum) == (sum.makeup == :not_a_sum)
  claim result.verdict != :counted_twice

  // It adds up just when it equals what's read from the parts that it adds, less the others.
  spec given = figure_in(report, cell, notes)
  spec is_complete = not result.parts.is_empty()
    and every part in result.parts { part_in(report, part, notes) is not none }
  spec exact = result.parts.sum(part => {
    units = part_in(report, part, notes)?.units else 0
    if result.subtracted.has(part) { -units } else { units }
  })

  claim (result.verdict == :agrees)
    == (is_complete and given is some(total) and total.units == exact)
  claim (result.verdict is :agrees | :within_rounding | :differs)
    == (is_complete and given is not none)

  // Rounding excuses half a last digit for each figure, and only if it's allowed.
  spec digits = result.parts.sum(part => part_in(report, part, notes)?.last_digit() else 0)
  claim (result.verdict == :within_rounding)
    == (report.is_rounded
      and is_complete
      and given is some(total)
      and is_rounding_error(total.units - exact, digits + total.last_digit()))

  // The figures that are shown beside the verdict are the ones that it came from.
  claim result.cell == cell and result.stated == given
  claim result.terms.size == result.parts.size and every i, part in result.parts {
    units = part_in(report, part, notes)?.units
    result.terms[i]?.units == if result.subtracted.has(part) { units.map(it => -it) } else { units }
  }

  claim result.gaps == result.parts.filter(part => part_in(report, part, notes) is none)
  claim (result.added is none)
    == every part in result.parts { part_in(report, part, notes) is none }
  claim if result.added is some(added) { added.units == exact }

  Parts { cells: parts, subtracted } = match sum.makeup {
    :ordinary => Parts { cells: parts_of(report, cell, sum, levels, notes) }
    :chosen(choice) => chosen_parts(report.sheet, cell, choice)
    :not_a_sum => Parts {}
  }

  numbers = parts.map(part => term_at(report, part, notes, subtracted.has(part)))
  stated = number_at(report, cell, notes)

  var gaps = List<Cell>()
  for i, number in numbers {
    if number is none { gaps.push(parts[i]) }
  }

  prove numbers.filter_map(it => it).sum(it => it.units) == parts.sum(part => {
    units = part_in(report, part, notes)?.units else 0
    if subtracted.has(part) { -units } else { units }
  })

  prove numbers.filter_map(it => it).sum(it => it.last_digit())
    == parts.sum(part => part_in(report, part, notes)?.last_digit() else 0)
  prove numbers.any(it => it is none) == any part in parts { part_in(report, part, notes) is none }
  verdict: Verdict = if sum.makeup == :not_a_sum {
    :not_a_sum
  } else {
    judge(stated, numbers, report.is_rounded)
  }

  added = add_up(numbers.filter_map(it => it))
  Check { cell, parts, subtracted, terms: numbers, gaps, stated, added, verdict }
}

fn number_at(report: Report, cell: Cell, notes: [Note]) -> Number? {
  claim result == figure_in(report, cell, notes)

  figure_or_zero(report, cell, notes).reading.as_number()
}

// What a part brings to its total.
fn term_at(report: Report, part: Cell, notes: [Note], is_subtracted: Bool) -> Number? {
  if not report.sheet.mark_at(part).is_figure() { return none }
  number = try number_at(report, part, notes)
  if is_subtracted { Number { ..number, units: -number.units } } else { number }
}

fn add_up(numbers: [Number]) -> Number? {
  claim (result is none) == numbers.is_empty()
  claim if result is some(total) { total.units == numbers.sum(it => it.units) }

  places = try numbers.map(it => it.places).max()
  Number { units: numbers.sum(it => it.units), places }
}

fn judge(stated: Number?, parts: [Number?], is_rounded: Bool) -> Verdict {
  spec is_complete = not parts.is_empty() and every part in parts { part is not none }
  spec exact = parts.filter_map(it => it).sum(it => it.units)
  claim (result == :agrees) == (is_complete and stated is some(given) and given.units == exact)
  claim if result == :within_rounding { is_rounded }
  claim result is not :not_a_sum | :counted_twice
  claim if is_rounded and is_complete and stated is some(given) {
    digits = parts.filter_map(it => it).sum(it => it.last_digit()) + given.last_digit()
    (result == :within_rounding) == is_rounding_error(given.units - exact, digits)
  }

  // A blank part never counts as zero, whether that would pass the total or fail it.
  claim (result is :agrees | :within_rounding | :differs) == (is_complete and stated is not none)

  if parts.is_empty() { return :no_parts }
  total = stated else return :unstated
  if parts.any(part => part is none) { return :incomplete }

  numbers = parts.filter_map(it => it)
  difference = total.units - numbers.sum(it => it.units)
  if difference == 0 { return :agrees }

  // Rounding moves each figure, the total included, by at most half of its last digit.
  slack = (total.last_digit() + numbers.sum(it => it.last_digit())) / 2
  if is_rounded and -slack <= difference <= slack { :within_rounding } else { :differs }
}
