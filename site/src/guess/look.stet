// What a cell's text looks like, whatever its mark. Every guess at where the figures are asks here.
// A look never gives a cell a number.
import unicode
import ../rules/cell { Cell }
import ../rules/footnotes { Label }
import ../rules/number { Number }
import ../rules/placeholders { placeholders }
import ../rules/report { Report }

const upper_bounds: List<Text> = ["<=", "<", "≤", "⩽", "≦", "＜"]
const lower_bounds: List<Text> = [">=", ">", "≥", "⩾", "≧", "＞"]

// A look that `is_hint` isn't read as a number, but does as well as one to make its row or column
// figures. One that `is_missing` can't do that alone, but it's never taken for their heading.
pub table Look | is_hint: Bool | is_missing: Bool {
  amount       | false         | false  // A number that isn't a year.
  noted_amount | true          | false  // "12 (a)", which is only read once its note is marked.
  bound        | true          | false  // "<5"
  nil          | true          | false
  plain_dash   | true          | true   // A dash that's one of the placeholders.
  other_dash   | true          | false  // "$ -" or "--". In the first row it may name labels.
  placeholder  | false         | true   // ".." or "n/a"
  number_sign  | false         | false  // "#" is a placeholder, but over figures it means "number".
  other        | false         | false
}

pub fn Look.is_amount_or_hint(self) -> Bool { self == :amount or @is_hint }
pub fn Look.is_hint_or_missing(self) -> Bool { @is_hint or @is_missing }

// Unlike the other hints, a dash may stand for a label.
pub fn Look.is_sure_hint(self) -> Bool { @is_hint and self is not :plain_dash | :other_dash }

pub fn look_at(report: Report, cell: Cell) -> Look {
  written = report.sheet.text_at(cell)
  if written == "#" { return :number_sign }
  if placeholders.has(written.lower_ascii()) {
    return if written.char_list().all(is_dash) { :plain_dash } else { :placeholder }
  }

  if has_amount(report, cell) { return :amount }
  unmarked = without_markers(written)
  text = bare(unmarked)
  if text is "nil" | "nil." { return :nil }

  signs = without_letter(text).trim_prefix("(").trim_suffix(")").char_list()
  if not signs.is_empty() and signs.all(is_dash) { return :other_dash }
  if bound_in(report, text) is not none { return :bound }

  is_number = Number.parse(unmarked, report.decimal_mark) is not none
  if is_number and not is_year(unmarked) { :noted_amount } else { :other }
}

// A year is more likely a heading than a figure.
pub fn has_amount(report: Report, cell: Cell) -> Bool {
  claim if result { report.sheet.has(cell) }

  report.has_number_at(cell) and not is_year(report.sheet.text_at(cell))
}

// A year may have something after it, as in "2025p" or "2024/25".
pub fn is_year(text: Str) -> Bool {
  year = text.first_bytes(4).parse_digits(10) else return false
  1900 <= year <= 2100 and text.get(4) is not some('0'..='9' | '.' | ',')
}

// Whether a cell has more letters than a placeholder such as "n/a" does, and isn't a hint.
pub fn is_wordy(report: Report, cell: Cell) -> Bool {
  report.sheet.text_at(cell).char_list().count(unicode.is_letter) > 2
    and not look_at(report, cell).is_hint
}

pub type Bound = under(Number) | over(Number)

pub fn bound_at(report: Report, cell: Cell) -> Bound? { bound_in(report, bare_at(report, cell)) }

// Whether some cells name bands, as "<5" does beside "5–14", "15+" or "≥5".
pub fn are_bands(report: Report, cells: [Cell]) -> Bool {
  var tops = Set<i128>(), bottoms = Set<i128>()
  for cell in cells {
    text = bare_at(report, cell)
    match bound_in(report, text) {
      some(:under(limit)) => tops.add(limit.units)
      some(:over(limit)) => bottoms.extend([limit.units, limit.units - limit.last_digit()])
      none => if is_range(report, text) { return true }
    }
  }

  tops.any(top => bottoms.has(top))
}

fn is_range(report: Report, text: Str) -> Bool {
  text.bytes.any(byte => byte.is_digit()) and number_in(report, without_letter(text)) is none
}

fn is_dash(char: Char) -> Bool {
  unicode.category(char) == :dash_punctuation or char is '−' | '─'
}

fn bound_in(report: Report, text: Str) -> Bound? {
  if limit_after(report, text, upper_bounds) is some(limit) { return Bound.under(limit) }
  Bound.over(try limit_after(report, text, lower_bounds))
}

fn limit_after(report: Report, text: Str, signs: [Text]) -> Number? {
  sign = try signs.first_where(it => text.starts_with(it))
  number_in(report, without_letter(text.trim_prefix(sign)))
}

// A table with no other numbers gives no hint of its decimal mark.
fn number_in(report: Report, text: Str) -> Number? {
  Number.parse(text, report.decimal_mark) else Number.parse(text, report.decimal_mark.other())
}

fn bare_at(report: Report, cell: Cell) -> Text { bare(without_markers(report.sheet.text_at(cell))) }

// In lower case, and without spaces or the signs of units.
fn bare(text: Str) -> Text {
  var kept = ""
  for char in text.lower_ascii().chars {
    is_unit = char == '%' or unicode.category(char) == :currency_symbol
    if not is_unit and not char.is_space() { kept.push_char(char) }
  }

  kept
}

// The notes aren't marked yet, so a few letters or digits in brackets are taken for a marker.
fn without_markers(text: Str) -> Text {
  var rest = Label(text, []).text
  loop {
    last = rest.strip_suffix(")")?.cut_last('(') else rest.strip_suffix("]")?.cut_last('[')
    some((before, some(marker))) = last else return rest
    if marker.size > 3 or not marker.char_list().all(unicode.is_word_char) { return rest }
    rest = Label(before.trim().trim_suffix(","), []).text
  }
}

// A last letter may be a marker or a unit.
fn without_letter(text: Str) -> Str {
  if text.bytes.last() is some('a'..='z') { text[..text.size - 1] } else { text }
}
