// Whether a heading sounds like a total's, or like a part of another figure.
import unicode
import ../rules/cell { Cell }
import ../rules/footnotes { Label, Note }
import ../rules/report { Report }

const sure_words: List<Text> = ["total", "totals", "subtotal", "subtotals"]
const doubtful_words: List<Text> = ["all", "whole", "overall", "sum", "both"]

pub fn says_total(words: [Text]) -> Bool { words.any(word => sure_words.has(word)) }

pub fn says_only_total(words: [Text]) -> Bool {
  words.all(it => sure_words.has(it) or it == "grand")
}

pub fn may_say_total(words: [Text]) -> Bool { words.any(word => doubtful_words.has(word)) }
pub fn says_of_which(words: [Text]) -> Bool { words is ["of", "which", ..] }

// A heading's words in lower case, without its markers or punctuation.
pub fn words_at(report: Report, heading: Cell) -> List<Text> {
  var spaced = ""
  for char in Label(report.sheet.text_at(heading), []).text.lower_ascii().chars {
    spaced.push_char(if unicode.is_word_char(char) { char } else { ' ' })
  }

  spaced.words().list().map(word => "{word}")
}

// What a heading says, whatever its case and its markers. "<5" and "5+" have the same words, but
// not the same wording.
pub fn wording_at(report: Report, heading: Cell, notes: [Note] = []) -> Text {
  unicode.fold_full(Label.of_heading(report.sheet.text_at(heading), notes).text)
}
