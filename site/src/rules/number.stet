// Numbers as reports print them. They're kept exactly, so a sum has no floating-point error.
import unicode

// With these limits, every figure in the largest table can be added up in an i128.
const max_whole_digits = 15
const max_places = 18
const one: i128 = 1_000_000_000_000_000_000

const currency_signs: List<Text> = ["$", "€", "£", "¥", "₹"]
const minus_signs: List<Text> = ["-", "−", "–"]

// Besides a comma or a point, any of these may separate thousands.
const spaces: List<Text> = [" ", "\u{a0}", "\u{2009}", "\u{202f}"]
const apostrophes: List<Text> = ["'", "’"]

pub table DecimalMark | sign: Str | separator: Str | sample: Str {
  point               | "."       | ","            | "1,234.5"
  comma               | ","       | "."            | "1.234,5"
}

pub fn DecimalMark.other(self) -> DecimalMark {
  if self == :point { :comma } else { :point }
}

pub type Places = Int where 0 <= it <= max_places

// `units` counts in steps of the 18th decimal place, and `places` is how many were printed.
// One that `is_exact` wasn't printed in digits, so it can't have been rounded.
pub data Number { units: i128, places: Places, is_exact: Bool = false }

// What a symbol such as a dash means, once a person has said so.
pub const exact_zero = Number { units: 0, places: 0, is_exact: true }

// The size of a step in the last digit that was printed, if any was.
pub fn Number.last_digit(self) -> i128 {
  if @is_exact { 0 } else { 10.pow(max_places - @places) }
}

// As a program would read it, such as -1234.50.
pub fn Number.plain(self) -> Text {
  (sign, size) = if @units < 0 { ("-", -@units) } else { ("", @units) }
  fraction = Int(size % one).zero_pad(max_places)
  if @places == 0 { "{sign}{size / one}" } else { "{sign}{size / one}.{fraction[..@places]}" }
}

// Without the zeros at the end of its fraction, so that 1.200 can't be taken for 1200.
pub fn Number.shortest(self) -> Text {
  text = @plain()
  if @places == 0 { text } else { text.trim_end_chars(ascii_set("0")).trim_suffix(".") }
}

// As the report would print it, such as -1,234.50.
pub fn Number.printed(self, mark: DecimalMark) -> Text {
  text = @plain()
  (whole, fraction) = text.cut('.')
  grouped = whole.with_commas().replace(",", mark.separator)
  if fraction is some(digits) { "{grouped}{mark.sign}{digits}" } else { grouped }
}

pub spec fn has_digit(text: [u8]) -> Bool {
  any byte in text { byte is '0'..='9' }
}

// Reads a figure such as "1,234.5", "(12)", "−€3" or "45%", which is 45.
pub fn Number.parse(text: Str, mark: DecimalMark) -> Number? {
  // Neither a blank nor a placeholder such as a dash is read as zero.
  claim if result is not none { has_digit(text) }

  if text.is_blank() { return none }
  (is_negative, unsigned) = split_sign(without_unit(text))
  number = try parse_unsigned(without_unit(unsigned), mark)
  if is_negative { Number { ..number, units: -number.units } } else { number }
}

fn without_unit(text: Str) -> Str {
  claim if has_digit(result) { has_digit(text) }

  var rest = text.trim().trim_suffix("%")
  for sign in currency_signs { rest = rest.trim_prefix(sign).trim_suffix(sign) }

  unicode.trim(rest)
}

fn split_sign(text: Str) -> (Bool, Str) {
  claim if has_digit(result.1) { has_digit(text) }

  if text.strip_prefix("(")?.strip_suffix(")") is some(inside) { return (true, inside) }
  for sign in minus_signs {
    if text.strip_prefix(sign) is some(rest) { return (true, rest) }
  }

  (false, text.trim_prefix("+"))
}

fn parse_unsigned(text: Str, mark: DecimalMark) -> Number? {
  claim if result is not none { has_digit(text) }

  (grouped, after_mark) = text.cut_text(mark.sign)
  whole = try ungrouped(grouped, mark)
  if whole.size > max_whole_digits { return none }

  fraction = after_mark else return Number { units: one * try whole.parse_digits(10), places: 0 }
  places = try Places.of(fraction.size)
  ones = if whole.is_empty() { 0 } else { try whole.parse_digits(10) }
  Number { units: one * ones + 10.pow(max_places - places) * try fraction.parse_digits(10), places }
}

// The last group has to have three digits, so that "1,5" is never taken for 15. Those before it may
// have two, as they do in India.
fn ungrouped(text: Str, mark: DecimalMark) -> Text? {
  claim if result is some(digits) and has_digit(digits) { has_digit(text) }

  if mixes_separators(text, mark) { return none }

  var uniform: Text = text
  for separator in spaces + apostrophes { uniform = uniform.replace(separator, mark.separator) }
  groups = uniform.split_text(mark.separator)
  if groups.size > 1 {
    if not 1 <= groups[0].size <= 3 or groups[0].starts_with("0") { return none }
    if groups[groups.size - 1].size != 3 { return none }
    if not groups[1..].all(group => 2 <= group.size <= 3) { return none }
  }

  uniform.replace(mark.separator, "")
}

// "1,200 300" is two figures.
fn mixes_separators(text: Str, mark: DecimalMark) -> Bool {
  has_space = spaces.any(it => text.contains(it))
  has_apostrophe = apostrophes.any(it => text.contains(it))
  Int(text.contains(mark.separator)) + Int(has_space) + Int(has_apostrophe) > 1
}
