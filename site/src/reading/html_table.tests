// A figure is read as a person sees it, however its cell is styled.
import ../rules/figure { Figure }

// What a person makes of digits in such an element, beside a figure.
type Seen = same_figure | marker | another_figure

table Wrapper | name: Str | attributes: Str                        | seen: Seen {
  bold        | "b"       | ""                                     | :same_figure
  link        | "a"       | "href='#'"                             | :same_figure
  colored     | "span"    | "style='color:red'"                    | :same_figure
  superscript | "sup"     | ""                                     | :marker
  raised      | "span"    | "style='vertical-align:super'"         | :marker
  by_class    | "font"    | "class='small note'"                   | :marker
  subscript   | "sub"     | ""                                     | :another_figure
  shifted     | "span"    | "style='position:relative; top:-4px'"  | :another_figure
  struck      | "s"       | ""                                     | :another_figure
  deleted     | "del"     | ""                                     | :another_figure
  crossed     | "span"    | "style='text-decoration:line-through'" | :another_figure
  hidden      | "span"    | "style='display:none'"                 | :another_figure
  invisible   | "span"    | "style='visibility:hidden'"            | :another_figure
  block       | "small"   | "style='display:block'"                | :another_figure
  definition  | "dd"      | ""                                     | :another_figure
}

fn Wrapper.around(self, inside: Str) -> Text { "<{@name} {@attributes}>{inside}</{@name}>" }

// `plain` are elements that make no difference, inside and outside the one that does.
fn wrapped(text: Str, wrapper: Wrapper, plain: [Wrapper]) -> Text {
  var markup: Text = text
  for it in plain { markup = it.around(markup) }
  markup = wrapper.around(markup)
  for it in plain { markup = it.around(markup) }

  markup
}

fn figure_in(markup: Str) -> Figure {
  rows = read_rows("<style>.note \{ vertical-align: super }</style><table><td>{markup}<td>7")
  if rows[0][1] != "7" { panic("a style ran on into the next cell") }
  Figure(rows[0][0], :point, [])
}

test "digits join a figure only if they look like part of it" (others: List<Wrapper>) {
  wrapper = Wrapper.all[each(0..Wrapper.all.size)]
  plain = others.filter(it => it.seen == :same_figure).first_items(3)
  space = each("", " ", "&nbsp;")
  after = figure_in("12{space}{wrapped("345", wrapper, plain)}")
  before = figure_in("{wrapped("12", wrapper, plain)}{space}345")
  read = [after, before].map(it => it.reading.as_number()?.plain() else "text")
  match wrapper.seen {
    :same_figure => expect read == ["12345", "12345"]
    :marker => expect read == ["12", "text"] and after.markers == ["345"]
    :another_figure => expect read == ["text", "text"]
  }
}

test "a point or a comma doesn't join digits that look apart from a figure" {
  wrapper = Wrapper.all[each(0..Wrapper.all.size)]
  sign = each(".", ",")
  cells: List<Text> = ["12" + wrapper.around("{sign}345"), wrapper.around("12{sign}") + "345"]
  read = cells.map(markup => figure_in(markup).reading.as_number()?.plain() else "text")
  match wrapper.seen {
    :same_figure => expect read == List.filled(2, "12{sign}345".replace(",", ""))
    :marker if sign == "," => expect read == ["12", "text"]
    :marker | :another_figure => expect read == ["text", "text"]
  }
}

test "digits with a little room between them are read as if it were a space" {
  read = ["345", "3", ".5"].map(
    digits => figure_in("12<span style='margin-left:.25em'>{digits}</span>").reading
  )
  expect read.map(it => it.as_number()?.plain() else "text") == ["12345", "text", "12.5"]
}

test "a cell is empty if its styles hide all of it, unless an inner element shows its text again" {
  (hides, shows) = each(
    ("visibility: hidden", "visibility: visible"),
    ("color: rgba(0, 0, 0, 0)", "color: red"),
    ("color: transparent", "background-clip: text"),
    ("font-size: 0px", "font: 1rem serif"),
  )

  source = "<table><td style='{hides}'><b>1</b><td style='{hides}'><b style='{shows}'>2</b><td>3"
  expect read_rows(source) == [["", "2", "3"]]
}

test "a subscript stays in its word" {
  expect read_rows("<table><td>CO<sub>2</sub>, PM<sub>2.5</sub>") == [["CO2, PM2.5"]]
}

// Each of these moves a line 48 pixels, or twelve spaces, to the right.
table Indent   | style: Str {
  padding      | "padding-left: 48px"
  padding_list | "padding: 0 1px 2px 3em"
  margin       | "margin-left: .5in"
  margin_list  | "MARGIN: 0 0 0 36pt"
  first_line   | "text-indent: 1.27cm"
  hanging      | "padding-left: 4rem; text-indent: -16px"
}

test "a label is as far in as everything around its first word puts it" (indents: List<Indent>) {
  steps = indents.first_items(3)
  name = each("div", "span")
  opening = steps.map(it => "<{name} style='{it.style}'>\n ").join("")
  source = "<table><td><p style='margin-left: 9em'></p>{opening}Rye <i style='margin-left: 9em'>x"
  expect read_rows(source) == [[" ".repeat(12 * steps.size) + "Rye x"]]
}

test "spaces are an indent just where the page shows them" {
  kept = each("<td style='white-space: pre-wrap'>", "<td><pre>", "<td style='white-space:pre'><b>")
  expect read_rows("<table>{kept}   Rye<td>   Deal") == [["   Rye", "Deal"]]
  expect read_rows("<table><td> <span style='white-space: pre'>  </span>Rye") == [["  Rye"]]
  expect read_rows("<table><td style='white-space: pre-line'>   Rye") == [["Rye"]]
}
