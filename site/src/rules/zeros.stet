// Symbols, such as a dash or "nil", that a person has said mean zero.
import unicode
import ./cell { Cell }
import ./figure { Figure, Reading }
import ./footnotes { Label, Note }
import ./number { Number, exact_zero, has_digit }
import ./report { Report }
import ./visible { shows_nothing }

// A cell's text without its markers, and with its case folded. There's none if that leaves nothing,
// or has a digit.
pub fn symbol_of(text: Str, notes: [Note]) -> Text? {
  claim if result is not none {
    bare = Label(text, notes).text
    not text.is_empty() and not shows_nothing(bare) and not has_digit(bare)
  }

  bare = Label(text, notes).text
  if shows_nothing(bare) or has_numeral(bare) { none } else { unicode.fold_full(bare) }
}

// Besides 0 to 9, "½" and the digits of other scripts say that there's some amount.
fn has_numeral(text: Str) -> Bool {
  text.bytes.any(byte => byte.is_digit())
    or text.char_list().any(char => unicode.category(char) is :decimal_number | :other_number)
}

// A figure with no number of its own is read as zero just when its symbol has been chosen.
pub spec fn reading_in(report: Report, cell: Cell, notes: [Note]) -> Reading {
  text = report.sheet.text_at(cell)
  own = Figure(text, report.decimal_mark, notes, brackets: report.brackets).reading
  is_chosen = symbol_of(text, notes) is some(symbol) and report.zero_symbols.has(symbol)
  if own is not :number(_) and is_chosen {
    :number(Number { units: 0, places: 0, is_exact: true })
  } else {
    own
  }
}

// What a value or a total holds, given the symbols for zero.
pub fn figure_or_zero(report: Report, cell: Cell, notes: [Note]) -> Figure {
  claim result.reading == reading_in(report, cell, notes)
  claim result.markers == report.figure_at(cell, notes).markers

  // Whatever has been chosen, a printed number stays as it is, and so does a blank.
  spec printed = report.figure_at(cell, notes).reading
  claim if printed is :number(_) | :blank { result.reading == printed }

  // The only number that wasn't printed is a zero that was asked for, and it excuses no rounding.
  claim if result.reading != printed {
    not report.zero_symbols.is_empty()
      and result.reading is :number(zero)
      and zero.units == 0
      and zero.last_digit() == 0
  }

  own = report.figure_at(cell, notes)
  if own.reading != :text or report.zero_symbols.is_empty() { return own }
  symbol = symbol_of(report.sheet.text_at(cell), notes) else return own
  if report.zero_symbols.has(symbol) { Figure { ..own, reading: :number(exact_zero) } } else { own }
}

// The symbol of a value or a total that has no number of its own.
pub fn symbol_at(report: Report, cell: Cell, notes: [Note]) -> Text? {
  if not report.sheet.mark_at(cell).is_figure() { return none }
  if report.figure_at(cell, notes).reading != :text { return none }
  symbol_of(report.sheet.text_at(cell), notes)
}

pub fn is_read_as_zero(report: Report, cell: Cell, notes: [Note]) -> Bool {
  claim result
    == (report.sheet.mark_at(cell).is_figure()
      and reading_in(report, cell, notes) != report.figure_at(cell, notes).reading)

  symbol_at(report, cell, notes) is some(symbol) and report.zero_symbols.has(symbol)
}

pub fn read_as_zero(edit report: Report, cells: [Cell], notes: [Note]) {
  spec before = old report
  claim identical(report, Report { ..before, zero_symbols: report.zero_symbols })

  // It adds just the symbols of those that are values or totals, and have no number.
  claim every symbol: Text {
    report.zero_symbols.has(symbol)
      == (before.zero_symbols.has(symbol) or any cell in cells {
        before.sheet.mark_at(cell).is_figure()
          and before.figure_at(cell, notes).reading is not :number(_)
          and symbol_of(before.sheet.text_at(cell), notes) == symbol
      })
  }

  report.zero_symbols.extend(cells.filter_map(cell => symbol_at(report, cell, notes)))
}
