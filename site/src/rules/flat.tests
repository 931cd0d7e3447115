import ./helpers { at, head, paint, report_of }
import ./mark { Sum }

fn flat(report: Report) -> Flat { Flat(report, Tidy(report)) }

fn catches() -> Report {
  var report = report_of("Wick, N|Rye|Looe|All\n1,200*||n/a†|1,200\n* Estimated\nSource: logs")
  report.origin = at("C5")
  head(edit report, "Port", "A1:D1", :down, :straight)
  paint(edit report.sheet, "A2:C2", :value)
  paint(edit report.sheet, "D2", :total(Sum { toward: :left }))
  paint(edit report.sheet, "A3:A4", :footnote)
  report
}

test "the CSV has footnotes and original addresses, and nothing for a blank" {
  expect flat(catches()).to_csv().lines() == [
    "Port,value,value_type,as_written,cell,heading_cells,undecided,footnotes,table_notes",
    `"Wick, N",1200,number,"1,200*",C6,C5,,* Estimated,Source: logs`,
    "Rye,,blank,,D6,D5,,,Source: logs",
    "Looe,,text,n/a†,E6,E5,,†,Source: logs",
  ]
}

test "in JSON a number is a number, and a blank is null" {
  records = json.parse(flat(catches()).to_json())
  expect [0, 1, 2].map(i => "{records.root().item(i).at("value").json()}")
    == ["1200", "null", "null"]
  expect records.root().item(0).at("Port").text() == "Wick, N"
}

test "an undecided value is exported with its rivals, and under neither" {
  var report = report_of("a||b\n|1")
  head(edit report, "Group", "A1:C1", :down, :both_ways)
  paint(edit report.sheet, "B2", :value)
  expect flat(report).to_csv().lines()[1] == ",1,number,1,B2,,Group: a (A1) or b (C1),,"
}

test "a value that's disputed at two levels is exported with all of its rivals" {
  var report = report_of("a||b\nx|1|y\n|c")
  report.origin = at("Z9")
  head(edit report, "Group", "A1:C1", :down, :both_ways)
  head(edit report, "Group", "B3", :up, :straight)
  head(edit report, "Side", "A2", :right, :straight)
  head(edit report, "Side", "C2", :left, :straight)
  paint(edit report.sheet, "B2", :value)
  undecided = "Group: a (Z9) or b (AB9) or c (AA11) | Side: x (Z10) or y (AB10)"
  expect flat(report).to_csv().lines()[1] == ",,1,number,1,AA10,,{undecided},,"
}

test "no two columns have the same name" {
  var report = report_of("a\nb\n1")
  head(edit report, "value", "A1", :down, :straight)
  head(edit report, "value 2", "A2", :down, :straight)
  expect flat(report).columns[..3] == ["value 2", "value 2 2", "value"]
}
