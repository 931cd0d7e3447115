// How far an element of a pasted table moves its text to the right.
import html { Tag }

table pixels_per(unit: Str) -> F64 {
  "px"          => 1.0
  "pt"          => 96.0 / 72.0
  "em" or "rem" => 16.0
  "cm"          => 37.8
  "in"          => 96.0
  else          => 0.0
}

// `keeps_spaces` is none if the element leaves that to those around it.
pub data Spacing { pixels: F64, keeps_spaces: Bool? }

// Excel keeps a cell's padding in a rule for its class, which is in `styles`.
pub fn Spacing.new(tag: Tag, styles: Str) -> Spacing {
  rule = tag.get("class").map(class => rule_for(styles, class)) else ""
  declarations = "{rule};{tag.get("style") else ""}".lower_ascii()

  var padding = 0.0, margin = 0.0, first_line = 0.0
  var keeps_spaces: Bool? = if tag.name == "pre" { true } else { none }
  for declaration in declarations.split(';') {
    (name, some(value)) = declaration.cut(':') else continue
    match (name.trim(), value.words().list()) {
      ("padding-left", [left]) | ("padding", [_, _, _, left]) => padding = pixels_in(left)
      ("margin-left", [left]) | ("margin", [_, _, _, left]) => margin = pixels_in(left)
      ("text-indent", [length]) => first_line = pixels_in(length)
      ("white-space", [way]) => keeps_spaces = way is "pre" | "pre-wrap" | "break-spaces"
      else => {}
    }
  }

  // A browser ignores a cell's own margin.
  if tag.name is "td" | "th" { margin = 0.0 }
  Spacing { pixels: padding + margin + first_line, keeps_spaces }
}

fn rule_for(styles: Str, class: Str) -> Text {
  for rule in styles.split('}') {
    (selector, body) = rule.cut('{')
    if selector.trim().ends_with(".{class}") { return body else "" }
  }

  ""
}

// A length such as "auto" or "5%" counts for nothing.
fn pixels_in(length: Str) -> F64 {
  number = length.trim_end_chars(ascii_set_where(c => c is 'a'..='z'))
  (number.to_float() else 0.0) * pixels_per(length[number.size..])
}
