// Symbols, such as a dash or "nil", that a person has said mean zero.
import unicode
import ./cell { Cell }
import ./figure { Figure, Reading }
import ./footnotes { Label, Note }
import ./number { Number, exact_zero }
import ./report { Report }

// A cell's text without its markers, and with its case folded. There's none if that leaves nothing,
// or has a digit.
pub fn symbol_of(text: Str, notes: [Note]) -> Text? {
  bare = Label(text, notes).text
  if bare.is_empty() or bare.char_list().any(is_numeral) { none } else { unicode.fold_full(bare) }
}

// "½" and the digits of other scripts can't be read, but they aren't nothing either.
fn is_numeral(char: Char) -> Bool { unicode.category(char) is :decimal_number | :other_number }

// A figure with no number of its own is read as zero just when its symbol has been chosen.
pub spec fn reading_in(report: Report, cell: Cell, notes: [Note]) -> Reading {
  text = report.sheet.text_at(cell)
  own = Figure(text, report.decimal_mark, notes, brackets: report.brackets).reading
  is_chosen = symbol_of(text, notes) is some(symbol) and report.zero_symbols.has(symbol)
  if own is not :number(_) and is_chosen {
    :number(Number { units: 0, places: 0, is_exact: true })
  } else {
    own
  }
}

// What a value or a total holds, given the symbols for zero.
pub fn figure_or_zero(report: Report, cell: Cell, notes: [Note]) -> Figure {
  own = report.figure_at(cell, notes)
  if own.reading != :text or report.zero_symbols.is_empty() { return own }
  symbol = symbol_of(report.sheet.text_at(cell), notes) else return own
  if report.zero_symbols.has(symbol) { Figure { ..own, reading: :number(exact_zero) } } else { own }
}

// The symbol of a value or a total that has no number of its own.
pub fn symbol_at(report: Report, cell: Cell, notes: [Note]) -> Text? {
  if report.sheet.mark_at(cell) is not :value | :total(_) { return none }
  if report.figure_at(cell, notes).reading != :text { return none }
  symbol_of(report.sheet.text_at(cell), notes)
}

pub fn is_read_as_zero(report: Report, cell: Cell, notes: [Note]) -> Bool {
  not report.zero_symbols.is_empty()
    and symbol_at(report, cell, notes) is some(symbol)
    and report.zero_symbols.has(symbol)
}

pub fn read_as_zero(edit report: Report, cells: [Cell], notes: [Note]) {
  report.zero_symbols.extend(cells.filter_map(cell => symbol_at(report, cell, notes)))
}
