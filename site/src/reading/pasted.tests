import ../rules/sheet { Refusal }

// Each row with bars between its cells, and a dot for each space of an indent.
fn rows(pasted: Pasted) -> List<Text> {
  sheet = pasted.report().sheet
  texts = sheet.whole().cells().map(cell => ".".repeat(sheet.indent_at(cell)) + sheet.text_at(cell))
  List.filled_by(sheet.height(), row => texts.chunk(row, sheet.width()).join("|"))
}

test "tabs, commas and semicolons are read, with blank lines and indents kept" {
  text = each(
    "\t2025\r\n\r\n  Wick\t1,200\r\n",
    "\u{feff},2025\n\n  Wick,\"1,200\"\n",
    ";2025\n;\n  Wick;1,200",
  )
  expect rows(Pasted { text }) == ["|2025", "|", "..Wick|1,200"]
}

test "a stray quote is text, but one that's never closed is refused" {
  expect rows(Pasted { text: "12\" pipe\t4" }) == ["12\" pipe|4"]
  expect Pasted { text: "a\t1\n\"b\t2" }.report() fails csv.ParseError { .. }
}

test "the decimal mark is the one that reads more of the figures" {
  expect Pasted { text: "1.200\t3,5" }.report().decimal_mark == :comma
  expect Pasted { text: "1.200\t3" }.report().decimal_mark == :point
}

test "HTML keeps its merged cells, its superscripts and the text around it" {
  html = """
    <table><caption>Catch &amp; price</caption>
      <tr><th rowspan=2>Port<th colspan=2>1<sup>st</sup>
        half
      <tr><th>t<th>£<sup><span>[</span>a<span>]</span></sup>
      <tr><td style="padding-left: 1em">Wick<td>120<sup>1,2</sup><td></td>
    </table><p><sup>1</sup> Estimated</p>
    """
  expect rows(Pasted { html })
    == ["Catch & price||", "Port|1st half|", "|t|£[a]", "....Wick|120¹,²|", "¹ Estimated||"]
}

test "an indent can be in a class, as Excel writes it" {
  html = `<style><!-- .xl6 {padding-left:18px} .xl65 {color:red; padding-left:9px;} --></style>`
    + `<table><tr><td class=xl65>a</td><td class=xl6>b</td><td>&nbsp;c</td></tr></table>`
  expect rows(Pasted { html }) == ["..a|....b|.c"]
}

test "HTML with no table is ignored, and huge merged cells are refused" {
  expect rows(Pasted { text: "a,b", html: "<p>a,b</p>" }) == ["a|b"]
  html = "<table>" + "<tr><td colspan=999999999999>x".repeat(50)
  expect Pasted { html }.report() fails Refusal.too_large
}

test "nothing that's pasted causes a panic" (text: Text, markup: Text, is_table: Bool) {
  _ = Pasted { text, html: if is_table { "<table><td {markup}" } else { "" } }.report() catch _ {
    return
  }
}
