// Whether the styles of a pasted cell, and of the elements in it, keep some text from showing.
import html { Tag }
import html/appearance { Style }

// An inner element can undo all but the first of these.
pub data Hiding {
  is_gone: Bool = false,
  is_invisible: Bool = false,
  is_clear: Bool = false,
  has_no_size: Bool = false,
}

pub fn Hiding.hides(self) -> Bool { @is_gone or @is_invisible or @is_clear or @has_no_size }

// How it is inside one more element.
pub fn Hiding.within(self, tag: Tag, style: Style) -> Hiding {
  var inner = Hiding {
    ..self,
    is_gone: @is_gone or style.is_displayed == false,
    is_invisible: @is_invisible or style.is_invisible,
  }

  declarations = (tag.get("style") else "").lower_ascii().replace(" ", "")
  for declaration in declarations.split(';') {
    (name, some(value)) = declaration.cut(':') else continue
    match name.trim() {
      "opacity" if value == "0" => inner.is_gone = true
      "visibility" if value.starts_with("visible") => inner.is_invisible = false
      "color" => inner.is_clear = value is "transparent" | "rgba(0,0,0,0)"
      "font-size" | "font" => inner.has_no_size = value is "0" | "0px"
      else => {}
    }
  }

  // Text with no color of its own may be painted in another way.
  paints: List<Text> = ["background-clip", "text-shadow", "text-fill"]
  if tag.get("color") is not none or paints.any(it => declarations.contains(it)) {
    inner.is_clear = false
  }

  inner
}
