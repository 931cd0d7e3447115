// The text of a pasted cell or paragraph, as a person sees it. Digits that its styles set apart
// mustn't run together into another figure.
import html { Tag }
import unicode
import html/appearance { Style }
import ../rules/footnotes { superscript }
import ../rules/visible { shows_nothing }
import ./hiding { Hiding }
import ./spacing { Spacing }

const pixels_per_space = 4.0
const deepest_indent = 40
const points = ascii_set(".,")

// What goes between two digits that meet at an element's edge.
table Gap | text: Str {
  nothing | ""
  space   | " "
  line    | "\n"
}

// What an element passes on to everything inside it.
data Setting {
  is_raised: Bool = false,
  keeps_lines: Bool = false,
  keeps_spaces: Bool = false,
  pixels_in: F64 = 0.0,
  hiding: Hiding = Hiding {},
}

data Element { name: Text, gap: Gap, is_block: Bool, setting: Setting }

pub type ShownText {
  text: Text = "",
  elements: List<Element> = [],
  // A superscript is held back until it ends, since it may come in pieces.
  raised: Text = "",
  gap: Gap = :nothing,
  // The first text comes after this many kept spaces, and `indent` counts its margins too.
  spaces: Int = 0,
  pub readonly indent: Int? = none,
  pub readonly shows_anything: Bool = false,
}

pub fn ShownText.new() -> ShownText { ShownText {} }

pub fn ShownText.open(edit self, tag: Tag, style: Style, spacing: Spacing) {
  (name, outer) = (tag.name, @setting())
  setting = Setting {
    is_raised: name == "sup" or style.position == :raised or outer.is_raised,
    keeps_lines: style.keeps_line_breaks else (name == "pre" or outer.keeps_lines),
    keeps_spaces: spacing.keeps_spaces else outer.keeps_spaces,
    pixels_in: outer.pixels_in + spacing.pixels,
    hiding: outer.hiding.within(tag, style),
  }

  element = Element { name, gap: gap_for(name, style), is_block: style.is_block, setting }
  @pass_edge(element)
  @elements.push(element)
}

// Elements that were left open inside it end too.
pub fn ShownText.close(edit self, name: Str) {
  position = @elements.find_last_where(it => it.name == name) else return
  while @elements.size > position and @elements.pop() is some(element) { @pass_edge(element) }
}

fn gap_for(name: Str, style: Style) -> Gap {
  is_struck = name is "s" | "del" | "strike" or style.is_struck
  is_hidden = style.is_displayed == false or style.is_invisible
  is_off_line = name == "sub" or style.position == :lowered or style.is_shifted
  if is_struck or is_hidden or is_off_line { return :line }
  if style.separates_numbers() { :space } else { :nothing }
}

fn ShownText.setting(self) -> Setting { @elements.last()?.setting else Setting {} }

fn ShownText.pass_edge(edit self, element: Element) {
  if element.is_block { @break_line() }
  if Int(element.gap) > Int(@gap) { @gap = element.gap }
}

pub fn ShownText.break_line(edit self) {
  @end_superscript()
  @text.add("\n")
}

pub fn ShownText.add(edit self, source: Str) {
  text: Text = if @setting().keeps_lines { source } else { source.replace("\n", " ") }
  if @indent is none { @measure_indent(source) }
  if not (@setting().hiding.hides() or shows_nothing(source)) { @shows_anything = true }
  if @setting().is_raised { return @raised.add(text) }

  @end_superscript()
  if do_digits_meet(@text, text, @gap) { @text.add(@gap.text) }
  @text.add(text)
  if not unicode.trim(text).is_empty() { @gap = :nothing }
}

fn ShownText.measure_indent(edit self, source: Str) {
  Setting { keeps_spaces, pixels_in, .. } = @setting()
  if keeps_spaces {
    @spaces += source[..source.size - source.trim_start().size].count(" ")
  }

  if not source.is_blank() {
    @indent = (pixels_in / pixels_per_space + F64(@spaces)).to_int_clamped(0, deepest_indent)
  }
}

// A space may separate thousands and a point may begin a fraction, so only a line keeps apart
// digits that have one of those between them.
fn do_digits_meet(before: Str, after: Str, gap: Gap) -> Bool {
  (left, right) = if gap == :line {
    (unicode.trim(before).trim_end_chars(points), unicode.trim(after).trim_start_chars(points))
  } else {
    (before, after)
  }

  left.bytes.last() is some('0'..='9') and right.get(0) is some('0'..='9')
}

// The "st" of 1st is no marker, and one in brackets is plain as it is.
fn ShownText.end_superscript(edit self) {
  raised = replace(edit @raised, "")
  opening = raised.trim().first_chars(2).char_list()
  is_plain = opening.first() is some('[' | '(') or opening.count(unicode.is_letter) == 2
  @text.add(if is_plain { raised } else { superscript(raised) })
}

// Returns the lines so far, with their spaces collapsed. The open elements stay open.
pub fn ShownText.take_lines(edit self) -> Text {
  @end_superscript()
  text = replace(edit @text, "")
  lines = text.lines().map(line => line.words().list().map(word => "{word}").join(" "))
  lines.filter(line => not line.is_empty()).join("\n")
}
