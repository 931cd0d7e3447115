// Reads the HTML that a spreadsheet or a browser puts on the clipboard. The plain text beside it
// loses merged cells and indents, and turns 120¹ into 1201.
import html { Tag }
import html/appearance { Style, StyleSheet, read_style, separates_words }
import ../rules/sheet { Refusal, max_cells }
import ./shown_text { ShownText }
import ./spacing { Spacing }

type Reader {
  rows: List<List<Text>> = [],
  // For each column, the first row that no merged cell above has taken.
  free_from: Map<Int, Int> = Map(),
  cell: Tag? = none,
  shown: ShownText = ShownText(),
  styles: Text = "",
  formats: StyleSheet = StyleSheet(),
  // An open element whose text isn't shown, such as a script.
  inside: Text = "",
  cells_read: Int = 0,
}

// It's 0 if there's no table, and more than 1 if one is inside another.
pub fn depth_of_tables(source: Str) -> Int {
  var depth = 0, deepest = 0
  for token in html.tokens(source) {
    match token {
      :start(tag) if tag.name == "table" => depth += 1
      :end("table") if depth > 0 => depth -= 1
      else => {}
    }

    deepest = max(deepest, depth)
  }

  deepest
}

// Text outside a table, such as a title or a footnote, gets a row for each paragraph.
pub fn read_rows(source: Str) -> List<List<Text>> {
  var reader = Reader {}
  for token in html.tokens(source) {
    match token {
      :start(tag) => reader.open(tag)
      :end(name) => reader.close(name)
      :text(text) => reader.add_text(text)
      :comment(_) => {}
    }
  }

  reader.flush()
  reader.rows
}

fn Reader.open(edit self, tag: Tag) {
  @pass_edge(tag.name)
  match tag.name {
    "table" => @free_from.clear()
    "tr" => @rows.push([])
    "td" | "th" => {
      @cell = tag

      // A cell's alignment moves all of its text, and so sets none of it apart.
      Style { keeps_line_breaks, is_invisible, .. } = @style_of(tag)
      @shown.open(tag, Style { keeps_line_breaks, is_invisible }, Spacing(tag, @styles))
    }
    "style" | "script" | "title" => @inside = tag.name
    else => if not html.is_void(tag.name) {
      @shown.open(tag, @style_of(tag), Spacing(tag, @styles))
    }
  }
}

fn Reader.style_of(self, tag: Tag) -> Style {
  by_class = @formats.style_for(tag.name, tag.get("class") else "")
  read_style(tag.get("style") else "", tag.get("hidden"), from_sheet: by_class)
}

fn Reader.close(edit self, name: Str) {
  @inside = ""
  @shown.close(name)
  @pass_edge(name)
}

fn Reader.pass_edge(edit self, name: Str) {
  if name is "table" | "caption" | "tr" | "td" | "th" {
    @flush()
    @shown = ShownText()
  } else if separates_words(name) {
    if @cell is none { @flush() } else { @shown.break_line() }
  }
}

fn Reader.add_text(edit self, text: Str) {
  if @inside.is_empty() {
    @shown.add(text)
  } else if @inside == "style" {
    @styles.add(text)
    @formats.add(text)
  }
}

fn Reader.flush(edit self) {
  text = @shown.take_lines()
  if @cell.take() is some(tag) {
    @place(tag, if @shown.shows_anything { " ".repeat(@shown.indent else 0) + text } else { "" })
  } else if not text.is_empty() {
    @rows.push([text])
  }
}

// A merged cell's text goes in its top left corner, as it does in a spreadsheet.
fn Reader.place(edit self, tag: Tag, text: Str) {
  if @rows.is_empty() { @rows.push([]) }
  number = @rows.size - 1
  edit row = @rows[number]
  before = row.size
  while (@free_from.get(row.size) else 0) > number { row.push("") }
  for i in 0..span(tag, "colspan") {
    @free_from[row.size] = number + span(tag, "rowspan")
    row.push(if i == 0 { text } else { "" })
  }

  // This leaves room for the blanks that a sheet drops.
  @cells_read += row.size - before
  if @cells_read > 10 * max_cells { fail Refusal.too_large }
}

fn span(tag: Tag, attribute: Str) -> Int {
  (tag.get(attribute)?.to_int() else 1).clamp(1, max_cells)
}
