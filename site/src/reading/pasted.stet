// Turns what was pasted or opened into a report with no marks.
import csv
import ../rules/figure { Figure }
import ../rules/number { DecimalMark }
import ../rules/report { Report }
import ../rules/sheet { Sheet }
import ./html_table

pub data Pasted { text: Text = "", html: Text = "", title: Text = "" }

pub fn Pasted.report(self) -> Report {
  // With several tables, one may be inside another, and the plain text is the safer guide.
  is_one_table = @html.lower_ascii().count("<table") == 1
  sheet = Sheet(if is_one_table { html_table.read_rows(@html) } else { read_rows(@text) })
  Report { title: @title, decimal_mark: likely_decimal_mark(sheet), sheet }
}

// What the dialog shows, for a person to edit.
pub fn Pasted.editable_text(self) -> Text { @text }

// Blank lines are kept, since the addresses below them depend on it.
fn read_rows(source: Str) -> List<List<Text>> {
  text = source.trim_prefix("\u{feff}")
  separator: csv.Separator = if text.has('\t') { '\t' } else { csv.guess_separator(text) }
  repaired = csv.repair(text, separator, leniency: csv.Leniency { quotes: :allow_stray })
  var reader = csv.reader_with_blank_lines(repaired, separator)
  reader.read_all()
}

fn likely_decimal_mark(sheet: Sheet) -> DecimalMark {
  if count_numbers(sheet, :comma) > count_numbers(sheet, :point) { :comma } else { :point }
}

fn count_numbers(sheet: Sheet, mark: DecimalMark) -> Int {
  sheet.whole().cells().count(cell => Figure(sheet.text_at(cell), mark, []).reading is :number(_))
}
