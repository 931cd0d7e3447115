fn plain(text: Str, mark: DecimalMark = :point) -> Text? { Number.parse(text, mark)?.plain() }

test "figures are read as reports print them" {
  expect plain("1,234.50") == "1234.50"
  expect plain(" 0 ") == "0"
  expect plain(".5") == "0.5"
  expect plain("+7") == "7"
  expect plain("45%") == "45"
  expect plain("12,34,567") == "1234567"
  expect plain("0.30000000000000004") == "0.30000000000000004"
  expect plain(each("-1200", "−1,200", "(1,200)", "$(1,200)", "($1,200)", "-£1 200")) == "-1200"
  expect plain(each("1.234,5", "1\u{a0}234,5 €", "1'234,5"), mark: :comma) == "1234.5"
}

test "only a fraction's last zeros are dropped from the shortest form" {
  shortest = ["1.200", "10.000", "1,200", "(0.050)"].map(it => Number.parse(it, :point)?.shortest())
  expect shortest.filter_map(it => it) == ["1.2", "10", "1200", "-0.05"]
}

test "a blank or a placeholder is no number, and certainly not zero" {
  expect plain(each("", "  ", "\u{a0}", "-", "–", "..", ".", "()", "$", "%", "n/a", "$ -")) is none
}

test "a figure that could be misread is refused" {
  expect plain(each("1,5", "0,123", "1234,567", "1.2.3", "2019-20", "12k", "<5", "--5")) is none
  expect plain("12345678901234567") is none
}

test "two figures in one cell aren't read as one" { expect plain("1,200 300") is none }

table Between | text: Str  | kind: Str {
  comma       | ","        | "comma"
  point       | "."        | "point"
  space       | " "        | "space"
  no_break    | "\u{a0}"   | "space"
  thin        | "\u{2009}" | "space"
  narrow      | "\u{202f}" | "space"
  apostrophe  | "'"        | "apostrophe"
  curly       | "’"        | "apostrophe"
}

test "a figure separates all its thousands in one way" (signs: List<Between>, mark: DecimalMark) {
  used = signs.filter(it => it.text != mark.sign).first_items(4)
  read = plain("12" + used.map(it => "{it.text}345").join(""), mark: mark)
  if used.all(it => it.kind == used[0].kind) {
    expect read == "12" + "345".repeat(used.size)
  } else {
    expect read is none
  }
}

test "a number reads back from the way it's printed" (whole: i32, cents: u8, mark: DecimalMark) {
  number = Number { units: one * whole + one / 100 * cents, places: 2 }
  expect Number.parse(number.printed(mark), mark) == number
}

type Digit = Int where 0 <= it <= 9

fn written(digits: [Digit]) -> Text { digits.map(digit => "{digit}").join("") }

test "a figure is exported with the very digits that were printed" (
  wholes: List<Digit>,
  decimals: List<Digit>,
  mark: DecimalMark,
) {
  sign = each("", "-")
  whole = each("0", "7" + written(wholes.first_items(14)))
  fraction = written(decimals.first_items(16)) + each("3", "30")
  expect plain("{sign}{whole}{mark.sign}{fraction}", mark: mark) == "{sign}{whole}.{fraction}"
}

test "a figure may have 15 digits before the point and 18 after, and no more" {
  (whole, fraction) = ("9".repeat(15), "9".repeat(18))
  expect plain("-{whole}.{fraction}") == "-{whole}.{fraction}"
  expect plain(each("9{whole}", "0.{fraction}9")) is none
}

test "no text makes the reader panic" (text: Text, mark: DecimalMark) {
  if Number.parse(text, mark) is not none { expect text.bytes.any(byte => byte.is_digit()) }
}
