// Turns what was pasted or opened into a report with no marks.
import csv
import ../rules/figure { Figure }
import ../rules/number { DecimalMark }
import ../rules/report { Report }
import ../rules/sheet { Sheet }
import ./html_table

pub data Pasted { text: Text = "", html: Text = "", title: Text = "" }

pub fn Pasted.report(self) -> Report {
  sheet = Sheet(if @is_read_as_html() { html_table.read_rows(@html) } else { read_rows(@text) })
  Report { title: @title, decimal_mark: likely_decimal_mark(sheet), sheet }
}

// With one table inside another, the plain text is the safer guide to the rows.
pub fn Pasted.has_nested_tables(self) -> Bool { html_table.depth_of_tables(@html) > 1 }
pub fn Pasted.is_read_as_html(self) -> Bool { html_table.depth_of_tables(@html) == 1 }

// Text that reads as this does, so that a person can edit it without losing what the HTML said.
pub fn Pasted.editable_text(self) -> Text {
  // A text field would change a carriage return, and its selection would then be of other text.
  claim not result.has('\r')

  @plain_text().replace("\r\n", "\n").replace("\r", "\n")
}

fn Pasted.plain_text(self) -> Text {
  if not @is_read_as_html() { return @text }
  rows = html_table.read_rows(@html) catch _ { return @text }

  // A lone column has no tab, so it would be split at its commas if it weren't quoted.
  if rows.all(row => row.size <= 1) {
    return rows.map(row => "\"{row.join("").replace("\"", "\"\"")}\"").join("\n")
  }

  var text = ""
  for row in rows { csv.add_exact_row(edit text, row, '\t', line_ending: :lf) }

  text.trim_suffix("\n")
}

// Blank lines are kept, since the addresses below them depend on it.
fn read_rows(source: Str) -> List<List<Text>> {
  text = source.trim_prefix("\u{feff}")
  separator: csv.Separator = if text.has('\t') { '\t' } else { csv.guess_separator(text) }
  repaired = csv.repair(text, separator, leniency: csv.Leniency { quotes: :allow_stray })
  var reader = csv.reader_with_blank_lines(repaired, separator)
  reader.read_all()
}

fn likely_decimal_mark(sheet: Sheet) -> DecimalMark {
  if count_numbers(sheet, :comma) > count_numbers(sheet, :point) { :comma } else { :point }
}

fn count_numbers(sheet: Sheet, mark: DecimalMark) -> Int {
  sheet.whole().cells().count(cell => Figure(sheet.text_at(cell), mark, []).reading is :number(_))
}
