import ./helpers { addresses, paint, sheet_of }

fn notes_of(text: Str) -> List<Note> {
  var sheet = sheet_of(text)
  paint(edit sheet, "A1:C9", :footnote)
  notes_in(sheet)
}

fn split(text: Str) -> Text {
  label = Label(text, notes_of("a Revised\n1 Estimated\n2 Partial\np = provisional"))
  ([label.text] + label.markers).join("|")
}

test "a note's marker is found however it's written" {
  expect opening_marker(each("a Late", "(a) Late", "[a] Late", "a) Late", "a. Late", "ᵃLate"))
    == "a"
  expect opening_marker(each("12 Late", "¹² Late", "12: Late")) == "12"
  expect opening_marker("**Late") == "**"
  expect opening_marker(".. Not available") == ".."
  expect opening_marker("nd = no data") == "nd"
  expect opening_marker(each("Source: census", "A survey of ports", "2024 is partial")) is none
}

test "a marker in a cell of its own is joined to the note beside it" {
  notes = notes_of("(a)|Revised\n|\nSource: census")
  expect notes.map(note => note.text) == ["(a) Revised", "Source: census"]
  expect notes[0].marker == "a"
}

test "each line of a cell is a note, and only a lone marker is joined to what's beside it" {
  var sheet = Sheet([["a Revised\n\n b Partial", "c Late"], ["d"], ["e Withheld"]])
  paint(edit sheet, "A1:B3", :footnote)
  expect notes_in(sheet).map(note => note.text)
    == ["a Revised", "b Partial", "c Late", "d", "e Withheld"]
}

test "rows are in doubt as far as a blank one or a plain note" {
  end = each("", "* Late", "(1) Late", "a|Late", "|Source: census", "NOTES", "Note 2. Late")
  var sheet = sheet_of("Hull|1\nRye|closed\nNotebooks\n|closed\n{end}\nDeal")
  paint(edit sheet, "A2:B6", :footnote)
  expect addresses(doubtful_notes(sheet, 1)) == "A2 A3 B4"
}

test "markers come off the end of a cell" {
  expect split(each("120ᵃ", "120 (a)", "120[a]", "120a", "120 a")) == "120|a"
  expect split("Wick¹,²") == "Wick|1|2"
  expect split("Wick¹²") == "Wick|12"
  expect split("7**†") == "7|**|†"
  expect split("2025p") == "2025|p"
  expect split("88[41]") == "88|41"
}

test "units and the ends of words aren't taken for markers" {
  text =
    each("Weight (t)", "Mass [kg]", "5m", "Area, km²", "People/km²", "Canada", "Class 3a", "21")
  expect split(text) == text
}

test "any text can be split, and only loses its end and its indent" (text: Text) {
  expect unicode.trim(text).starts_with(Label(text, notes_of("a Revised")).text)
}
