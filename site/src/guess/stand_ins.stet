// What a table prints in place of a number. It only serves to guess the layout, and is still text.
import unicode
import ../rules/cell { Cell }
import ../rules/footnotes { Label }
import ../rules/number { Number }
import ../rules/report { Report }
import ./body { is_year }

const upper_bounds: List<Text> = ["<=", "<", "≤", "⩽", "≦", "＜"]
const lower_bounds: List<Text> = [">=", ">", "≥", "⩾", "≧", "＞"]

// `noted` is a number with a marker that only counts once its note is marked, such as "12 (a)".
pub type StandIn = dash | nil | under(Number) | over(Number) | noted

pub fn stand_in_at(report: Report, cell: Cell) -> StandIn? {
  if report.has_number_at(cell) { return none }
  text = bare(report.sheet.text_at(cell))
  if text is "nil" | "nil." { return :nil }

  signs = without_letter(text).trim_prefix("(").trim_suffix(")").char_list()
  if not signs.is_empty() and signs.all(is_dash) { return :dash }
  if bound_in(report, text, upper_bounds) is some(limit) { return :under(limit) }
  if bound_in(report, text, lower_bounds) is some(limit) { return :over(limit) }

  unmarked = without_markers(report.sheet.text_at(cell))
  is_number = Number.parse(unmarked, report.decimal_mark) is not none
  if is_number and not is_year(unmarked) { :noted } else { none }
}

// Whether some cells name bands, as "<5" does beside "5–14", "15+" or "≥5".
pub fn are_bands(report: Report, cells: [Cell]) -> Bool {
  var tops = Set<i128>(), bottoms = Set<i128>()
  for cell in cells {
    match stand_in_at(report, cell) {
      some(:under(limit)) => tops.add(limit.units)
      some(:over(limit)) => bottoms.extend([limit.units, limit.units - limit.last_digit()])
      some(_) => {}
      none => if is_range(report, bare(report.sheet.text_at(cell))) { return true }
    }
  }

  tops.any(top => bottoms.has(top))
}

fn is_range(report: Report, text: Str) -> Bool {
  text.bytes.any(byte => byte.is_digit()) and number_in(report, without_letter(text)) is none
}

fn is_dash(char: Char) -> Bool {
  unicode.category(char) == :dash_punctuation or char is '−' | '─'
}

fn bound_in(report: Report, text: Str, signs: [Text]) -> Number? {
  sign = try signs.first_where(it => text.starts_with(it))
  number_in(report, without_letter(text.trim_prefix(sign)))
}

// A table with no other numbers gives no hint of its decimal mark.
fn number_in(report: Report, text: Str) -> Number? {
  Number.parse(text, report.decimal_mark) else Number.parse(text, report.decimal_mark.other())
}

// In lower case, and without markers, spaces or the signs of units.
fn bare(text: Str) -> Text {
  var kept = ""
  for char in without_markers(text).lower_ascii().chars {
    is_unit = char == '%' or unicode.category(char) == :currency_symbol
    if not is_unit and not char.is_space() { kept.push_char(char) }
  }

  kept
}

// The notes aren't marked yet, so a few letters or digits in brackets are taken for a marker.
fn without_markers(text: Str) -> Text {
  var rest = Label(text, []).text
  loop {
    last = rest.strip_suffix(")")?.cut_last('(') else rest.strip_suffix("]")?.cut_last('[')
    some((before, some(marker))) = last else return rest
    if marker.size > 3 or not marker.char_list().all(unicode.is_word_char) { return rest }
    rest = Label(before.trim().trim_suffix(","), []).text
  }
}

// A last letter may be a marker or a unit.
fn without_letter(text: Str) -> Str {
  if text.bytes.last() is some('a'..='z') { text[..text.size - 1] } else { text }
}
