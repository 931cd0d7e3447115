import ./helpers { addresses, at, paint, sheet_of }

test "ragged rows are filled out, and only trailing blanks are dropped" {
  sheet = sheet_of("|\n|a\n|b|c| |\n||")
  expect (sheet.height(), sheet.width()) == (3, 3)
  expect sheet.text_at(at("B2")) == "a" and sheet.is_blank(at("C2"))
}

test "an empty table is refused, and so is one with too many cells" {
  expect sheet_of(each("", " |\u{a0}\n|")) fails Refusal.empty
  expect sheet_of("a|b\n".repeat(10_000)).height() == 10_000
  expect sheet_of("a|b\n".repeat(10_001)) fails Refusal.too_large
}

test "a cell that shows something keeps its characters of no width" {
  text = each("\u{200b}Wick", "12\u{200b}", "✔\u{fe0f}", "\u{301}")
  expect sheet_of(text).text_at(at("A1")) == text
}

test "an indent is measured, and is no part of the text" {
  sheet = sheet_of("North\n\u{a0} Wick ")
  expect sheet.text_at(at("A2")) == "Wick"
  expect (sheet.indent_at(at("A1")), sheet.indent_at(at("A2"))) == (0, 2)
}

test "a later mark replaces an earlier one" {
  var sheet = sheet_of("1|2\n3|4")
  paint(edit sheet, "A1:C3", :value)
  paint(edit sheet, "B1", :footnote)
  expect addresses(sheet.cells_marked(:value)) == "A1 A2 B2"
}
