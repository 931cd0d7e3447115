// What a value's or a total's cell holds.
import ./footnotes { Label, Note, is_explained }
import ./number { DecimalMark, Number, has_digit }

// A blank has a case of its own, so that there's no number to mistake for it.
pub type Reading = number(Number) | blank | text

pub fn Reading.as_number(self) -> Number? {
  if self is :number(number) { number } else { none }
}

pub data Figure { reading: Reading, markers: List<Text> = [] }

// What "(1)" is where a note could claim it. It's a marker until a person says otherwise.
pub type Brackets = unasked | markers | numbers

pub fn Figure.new(
  text: Str,
  mark: DecimalMark,
  notes: [Note],
  brackets: Brackets = :unasked,
) -> Figure {
  claim (result.reading == :blank) == text.is_empty()
  claim if result.reading is :number(_) { has_digit(text) }

  figure = with_markers_first(text, mark, notes)
  if brackets != :numbers or figure.reading != :text { return figure }

  // With no notes, only symbols and superscripts come off.
  bare = Label(text, [])
  number = Number.parse(bare.text, mark) else return figure
  Figure { reading: :number(number), markers: bare.markers }
}

fn with_markers_first(text: Str, mark: DecimalMark, notes: [Note]) -> Figure {
  claim (result.reading == :blank) == text.is_empty()
  claim if result.reading is :number(_) { has_digit(text) }

  if text.is_empty() { return Figure { reading: :blank } }

  // "(1)" is minus one, unless a note begins with those very characters.
  opens_note = text.ends_with(")") and notes.any(note => note.text.starts_with(text))
  if not opens_note and Number.parse(text, mark) is some(number) {
    return Figure { reading: :number(number) }
  }

  if is_explained(text, notes) { return Figure { reading: :text, markers: [text] } }

  label = Label(text, notes)
  number = Number.parse(label.text, mark)
    else return Figure { reading: :text, markers: label.markers }
  Figure { reading: :number(number), markers: label.markers }
}
