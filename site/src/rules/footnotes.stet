// Footnotes, and the markers by which other cells point to them.
import unicode
import ./cell { Cell, Index }
import ./placeholders { placeholders }
import ./sheet { Sheet }

const symbols = "*†‡§¶".char_list()
const raised = "⁰¹²³⁴⁵⁶⁷⁸⁹ᵃᵇᶜᵈᵉᶠᵍʰⁱʲᵏˡᵐⁿᵒᵖʳˢᵗᵘᵛʷˣʸᶻ".char_list()
const lowered = "0123456789abcdefghijklmnoprstuvwxyz".char_list()
const units: List<Text> = ["m²", "m³", "km²", "km³", "cm²", "cm³", "ft²", "ft³", "mi²"]

// `text` is the whole note. `marker` is in its plain form, so "(a)", "a." and "ᵃ" are all "a".
pub data Note { cell: Cell, marker: Text?, text: Text }

spec fn are_kept(lines: [Str], notes: [Note]) -> Bool {
  every line in lines {
    line.is_blank() or any note in notes { note.text.contains(line.trim()) }
  }
}

// Each line of a footnote cell is a note. A marker that's alone in its cell belongs to the next.
pub fn notes_in(sheet: Sheet) -> List<Note> {
  claim every cell: Cell {
    if sheet.mark_at(cell) == :footnote { are_kept(sheet.text_at(cell).lines(), result) }
  }

  var notes = List<Note>()
  cells = sheet.cells_marked(:footnote)
  for done, cell in cells {
    lines = sheet.text_at(cell).lines()
    for lines_done, line in lines {
      invariant every it in cells[..done] { are_kept(sheet.text_at(it).lines(), notes) }
      invariant are_kept(lines[..lines_done], notes)

      if line.is_blank() { continue }
      spec before = notes
      var text: Text = line.trim()
      if notes.last() is some(last) and is_lone_marker(last, cell) {
        text = "{last.text} {text}"
        _ = notes.pop()
      }

      notes.push(Note { cell, marker: opening_marker(text), text })
      prove notes[notes.size - 1].text.contains(line.trim())
      prove every i, note in before { i < notes.size and notes[i].text.starts_with(note.text) }
    }
  }

  notes
}

// The first footnote in each row from `top` down to a blank row or a plain note. These rows may be
// the table's last ones, with their figures missing.
pub fn doubtful_notes(sheet: Sheet, top: Index) -> List<Cell> {
  var found = List<Cell>()
  for row in top..sheet.height() {
    filled = sheet.row(row).filter(cell => not sheet.is_blank(cell))
    if filled.is_empty() or is_plain_note(sheet.text_at(filled[0])) { break }
    if filled.first_where(it => sheet.mark_at(it) == :footnote) is some(cell) { found.push(cell) }
  }

  found
}

// Whether a row is a plain note. "3 Rivers" begins like one, but is a label if it has a cell beside
// it, and so are "B" and "(a) Rent" if they have several.
pub fn is_note_row(sheet: Sheet, row: Index) -> Bool {
  texts = sheet.row(row).filter(it => not sheet.is_blank(it)).map(it => "{sheet.text_at(it)}")
  [first, ..] = texts else return false
  signs = [first[0] is '0'..='9' | 'a'..='z' | 'A'..='Z', first.has(' '), texts.size > 2]
  could_be_label = signs.count(it => it) >= 2 and not first.has(':')
  is_plain_note(first) and (not could_be_label or texts.all(text => is_plain_note(text)))
}

// "Notes:" opens a note, and "Notebooks" doesn't.
fn is_plain_note(text: Str) -> Bool {
  lower = text.lower_ascii()
  word = lower.first_bytes(lower.bytes.find_where(byte => byte is not 'a'..='z') else lower.size)
  word is "source" | "sources" | "note" | "notes" or opening_marker(text.cut('\n').0) is not none
}

fn is_lone_marker(note: Note, next: Cell) -> Bool {
  note.cell.row == next.row and note.marker is not none and note.text.char_count() <= 4
}

fn opening_marker(note: Str) -> Text? {
  chars = note.char_list()
  run = chars[..marker_length(chars)]
  if not run.is_empty() { return plain_form(run) }

  spaced = note.replace("\u{a0}", " ")
  (word, rest) = spaced.cut(' ')
  if placeholders.has(word) { return word }
  if word.size <= 4 and (rest else "").starts_with("=") { return word }

  // These two begin ordinary sentences.
  if word is "A" | "I" { return none }
  inner = word.trim_start_chars(ascii_set("([")).trim_end_chars(ascii_set(")].:"))
  if is_short_number(inner) or is_one_letter(inner) { inner } else { none }
}

// How many of the first characters make up one marker, such as "**", "¹²" or "ᵃ".
fn marker_length(chars: [Char]) -> Int {
  first = chars.first() else return 0
  if symbols.has(first) {
    return chars.find_where(char => char != first) else chars.size
  }

  if is_raised_digit(first) {
    return chars.find_where(char => not is_raised_digit(char)) else chars.size
  }

  if raised.has(first) { 1 } else { 0 }
}

fn is_raised_digit(char: Char) -> Bool { raised[..10].has(char) }
fn is_short_number(text: Str) -> Bool { text.size <= 3 and text.parse_digits(10) is not none }
fn is_one_letter(text: Str) -> Bool { text.size == 1 and text[0] is 'a'..='z' | 'A'..='Z' }

fn plain_form(chars: [Char]) -> Text { translate(chars, raised, lowered) }
pub fn superscript(text: Str) -> Text { translate(text.char_list(), lowered, raised) }

fn translate(chars: [Char], from: [Char], to: [Char]) -> Text {
  var text = ""
  for char in chars { text.push_char(from.find(char).map(i => to[i]) else char) }

  text
}

// A cell's text, with the markers at its end taken off.
pub data Label { text: Text, markers: List<Text> }

// Taking markers off adds nothing, such as a digit that would make a number of a placeholder.
spec fn is_made_from(rest: [u8], text: [u8]) -> Bool {
  every byte in rest { text.has(byte) }
}

pub fn Label.new(text: Str, notes: [Note]) -> Label {
  claim is_made_from(result.text, text)

  var label = Label { text: unicode.trim(text), markers: [] }
  while (plain_marker(label.text) else doubtful_marker(label.text, notes)) is some((rest, marker)) {
    label.text = unicode.trim(rest).trim_suffix(",")
    label.markers.insert(0, marker)
  }

  label
}

// A heading that looks like nothing but a marker, as a column's number may, keeps its text.
pub fn Label.of_heading(text: Str, notes: [Note]) -> Label {
  claim result.markers == Label(text, notes).markers
  claim text.is_empty() or not result.text.is_empty()

  label = Label(text, notes)
  if label.text.is_empty() { Label { ..label, text } } else { label }
}

// Takes off a symbol or a superscript, which is a marker whether or not a note explains it.
fn plain_marker(text: Str) -> (Text, Text)? {
  claim if result is some((rest, _)) { is_made_from(rest, text) }

  if text.split_in(ascii_set(" /")).last() is some(word) and units.has(word) { return none }
  chars = text.char_list()
  start = chars.size - marker_length(chars.reversed())
  if start == chars.size { none } else { (text.first_chars(start), plain_form(chars[start..])) }
}

// The ends of "Weight (t)" and "5m" are more likely units, so they only count if a note says so.
fn doubtful_marker(text: Str, notes: [Note]) -> (Text, Text)? {
  claim if result is some((rest, _)) { is_made_from(rest, text) }

  if text.strip_suffix("]")?.cut_last('[') is some((rest, some(marker))) {
    if is_short_number(marker) or is_explained(marker, notes) { return (rest, marker) }
  }

  if text.strip_suffix(")")?.cut_last('(') is some((rest, some(marker))) {
    if is_explained(marker, notes) { return (rest, marker) }
  }

  letter = text.last_bytes(1)
  if not is_one_letter(letter) or not is_explained(letter, notes) { return none }
  figure = text.trim_suffix(letter)
  if figure.is_empty() or figure.char_list().any(unicode.is_letter) {
    none
  } else {
    (figure, letter)
  }
}

pub fn is_explained(marker: Str, notes: [Note]) -> Bool { notes.any(note => note.marker == marker) }

pub fn Note.is_among(self, markers: [Text]) -> Bool { markers.any(marker => @marker == marker) }
