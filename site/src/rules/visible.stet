// Whether text shows anything. Some pages fill their empty cells with characters that don't.
import unicode

// The last are the braille blank, and the stand-ins for annotations and objects.
fn is_invisible(char: Char) -> Bool {
  char.is_space()
    or unicode.is_default_ignorable(char)
    or char is '\u{0}'..='\u{1f}' | '\u{7f}'..='\u{9f}' | '\u{2800}' | '\u{fff9}'..='\u{fffc}'
}

pub fn shows_nothing(text: Str) -> Bool {
  claim if text.is_empty() { result }

  // This is asked of every cell many times over, and the first byte usually tells.
  text.get(0) is not some('!'..='~') and unicode.trim_where(text, is_invisible).is_empty()
}

// The text without the space around it, or nothing if none of it shows.
pub fn visible_text(text: Str) -> Str {
  claim result.is_empty() == shows_nothing(unicode.trim(text))

  trimmed = unicode.trim(text)
  if shows_nothing(trimmed) { "" } else { trimmed }
}
