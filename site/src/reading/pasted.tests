import ../rules/cell { Block, Cell }
import ../rules/sheet { Refusal }

// Each row with bars between its cells, and a dot for each space of an indent.
fn rows(pasted: Pasted) -> List<Text> {
  sheet = pasted.report().sheet
  texts = sheet.whole().cells().map(cell => ".".repeat(sheet.indent_at(cell)) + sheet.text_at(cell))
  List.filled_by(sheet.height(), row => texts.chunk(row, sheet.width()).join("|"))
}

test "tabs, commas and semicolons are read, with blank lines and indents kept" {
  text = each(
    "\t2025\r\n\r\n  Wick\t1,200\r\n",
    "\u{feff},2025\n\n  Wick,\"1,200\"\n",
    ";2025\n;\n  Wick;1,200",
  )
  expect rows(Pasted { text }) == ["|2025", "|", "..Wick|1,200"]
}

table Sample | text: Str   | copied: Str {
  blank      | ""          | ""
  figure     | "1,200"     | "1,200"
  sentence   | "a; b, c"   | "a; b, c"
  inches     | "12\" pipe" | "12\" pipe"
  quoted     | "\"a\" b"   | "\"\"\"a\"\" b\""
  two_lines  | "a\nb"      | "\"a\nb\""
}

test "each copied cell keeps its text and its address" (pairs: List<(Sample, Sample)>) {
  ending = each("\n", "\r\n")
  lines = pairs.map(((a, b)) => "{a.copied}\t{b.copied}{ending}")
  sheet = Pasted { text: lines.join("") + "end\tend" }.report().sheet
  expect sheet.whole().cells().map(cell => "{sheet.text_at(cell)}")
    == pairs.flat_map(((a, b)) => ["{a.text}", "{b.text}"]) + ["end", "end"]
}

test "a stray quote is text, but one that's never closed is refused" {
  expect rows(Pasted { text: "12\" pipe\t4" }) == ["12\" pipe|4"]
  expect Pasted { text: "a\t1\n\"b\t2" }.report() fails csv.ParseError { .. }
}

test "the decimal mark is the one that reads more of the figures" {
  expect Pasted { text: "1.200\t3,5" }.report().decimal_mark == :comma
  expect Pasted { text: "1.200\t3" }.report().decimal_mark == :point
}

test "HTML keeps its merged cells, its superscripts and the text around it" {
  html = """
    <table><caption>Catch &amp; price</caption>
      <tr><th rowspan=2>Port<th colspan=2>1<sup>st</sup>
        half
      <tr><th>t<th>£<sup><span>[</span>a<span>]</span></sup>
      <tr><td style="padding-left: 1em">Wick<td>120<sup>1,2</sup><td></td>
    </table><p><sup>1</sup> Estimated</p>
    """
  expect rows(Pasted { html })
    == ["Catch & price||", "Port|1st half|", "|t|£[a]", "....Wick|120¹,²|", "¹ Estimated||"]
}

test "a superscript's digits never become part of the figure before it" {
  markers = each("1", "12") + each("", "*", "†", "a", ",2", ", 2*", " 2")
  sheet = Pasted { html: "<table><td>120<sup>{markers}</sup>" }.report().sheet
  expect Figure(sheet.text_at(sheet.last_cell()), :point, []).reading.as_number()?.plain() == "120"
}

test "a marker is still raised if a space comes before its link" {
  expect rows(Pasted { html: "<table><td>120<sup>\n <a>123</a></sup>" }) == ["120 ¹²³"]
}

// Chromium put these on the clipboard. Only the table's own styles and the links are shortened.
const copied_figures = `<table style="white-space: normal;"><tbody><tr>`
  + `<td>120<a class="fn" href="#n" style="vertical-align: super; font-size: 11.2px;">1</a></td>`
  + `<td><span class="old" style="text-decoration: line-through;">100</span> 150</td>`
  + `<td>160<span class="rel" style="position: relative; top: -0.5em;">2</span></td>`
  + `<td>170<sup style="vertical-align: baseline; position: relative; top: -0.5em;">`
  + `<a href="#1">1</a>,<a href="#2">2</a></sup></td>`
  + `<td>180<span class="blk" style="display: block;">12</span></td></tr></tbody></table>`

test "digits that a page's styles set apart stay out of the figure beside them" {
  expect rows(Pasted { html: copied_figures }) == ["120¹|100\n150|160\n2|170¹,²|180\n12"]
}

// These are from Chromium too.
const copied_labels = `<table style="white-space: normal;"><tbody><tr><td>Hull</td>`
  + `<td><p class="sub" style="margin: 0px 0px 0px 2em;">York</p></td>`
  + `<td class="in" style="text-indent: 1em;">Rye</td>`
  + `<td class="pre" style="white-space: pre;">  Deal</td></tr></tbody></table>`

test "an indent is kept though it isn't the cell's own padding" {
  expect rows(Pasted { html: copied_labels }) == ["Hull|........York|....Rye|..Deal"]
}

type Span = Int where 1 <= it <= 3

test "however cells are merged, each text keeps its address" (spans: List<(Span, Span)>) {
  whole = Block { top: 0, left: 0, bottom: 4, right: 4 }
  var html = "<table>", merged = List<Block>()
  for cell in whole.cells() {
    if cell.column == 0 { html.add("<tr>") }
    if merged.any(block => block.has(cell)) { continue }

    (down, across) = spans.get(merged.size) else (1, 1)
    wanted = Block {
      ..cell.block(),
      bottom: min(cell.row + down - 1, whole.bottom),
      right: min(cell.column + across - 1, whole.right),
    }

    is_free = wanted.cells().all(it => not merged.any(block => block.has(it)))
    block = if is_free { wanted } else { cell.block() }
    (height, width) = (block.bottom - block.top + 1, block.right - block.left + 1)
    html.add("<td rowspan={height} colspan={width}>{cell.address()}")
    merged.push(block)
  }

  sheet = Pasted { html }.report().sheet
  expect sheet.filled_cells() == merged.map(block => block.start())
  for cell in sheet.filled_cells() { expect sheet.text_at(cell) == cell.address() }
}

test "two figures on separate lines of a cell don't run together" {
  html = "<table><td>" + each(
    "12<br>345",
    "<p>12<p>345",
    "<div>12</div>345",
    "<pre>12\n345",
    "<p style='white-space: pre-line'><b>12\n345",
  )
  expect rows(Pasted { html }) == ["12\n345"]
}

test "with one table inside another, the plain text is read" {
  html = "<table><tr><td>a<td><table><tr><td>1</table></table>"
  expect rows(Pasted { text: "a\t1", html }) == ["a|1"]
}

table Markup | html: Str {
  empty      | "<td>"
  figure     | "<td>1,200"
  marked     | "<td>40<sup>1</sup>"
  indented   | "<td style='padding-left: 8px'>a; b"
  quoted     | "<td>\"a\" b"
  two_lines  | "<td>a<br>b"
  merged     | "<td rowspan=3 colspan=2>m"
  next_row   | "<tr>"
}

// Two of these stay within the limit on a sheet's cells.
fn table_of(pieces: [Markup]) -> Text {
  "<table><tr>" + pieces.first_items(50).map(it => it.html).join("") + "<tr><td>1,200</table>"
}

test "tables that are copied together are read as each would be alone" (
  first: List<Markup>,
  second: List<Markup>,
) {
  tables = [table_of(first), table_of(second)]
  together = rows(Pasted { text: "plain", html: tables.join("") })
  alone = tables.flat_map(html => rows(Pasted { html }))
  expect together.map(row => "{row.trim_end_chars(ascii_set("|"))}")
    == alone.map(row => "{row.trim_end_chars(ascii_set("|"))}")
}

test "the text that's offered for editing reads as the HTML does" (pieces: List<Markup>) {
  pasted = Pasted { text: "plain", html: table_of(pieces) }
  expect rows(Pasted { text: pasted.editable_text() }) == rows(pasted)
}

test "one cell's text can take the place of another in a row" {
  piece = Pasted { html: "<table><td>1,200<sup>1</sup></table>" }.editable_text()
  expect rows(Pasted { text: "Hull\t{piece}\t6" }) == ["Hull|1,200¹|6"]
}

test "an indent can be in a class, as Excel writes it" {
  html = `<style><!-- .xl6 {padding-left:18px} .xl65 {color:red; padding-left:9px;} --></style>`
    + `<table><tr><td class=xl65>a</td><td class=xl6>b</td><td>&nbsp;c</td></tr></table>`
  expect rows(Pasted { html }) == ["..a|....b|.c"]
}

test "HTML with no table is ignored, and huge merged cells are refused" {
  expect rows(Pasted { text: "a,b", html: "<p>a,b</p>" }) == ["a|b"]
  html = "<table>" + "<tr><td colspan=999999999999>x".repeat(50)
  expect Pasted { html }.report() fails Refusal.too_large
}

test "nothing that's pasted causes a panic" (text: Text, markup: Text, is_table: Bool) {
  _ = Pasted { text, html: if is_table { "<table><td {markup}" } else { "" } }.report() catch _ {
    return
  }
}
