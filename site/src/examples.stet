// Invented tables, already marked, to learn from.
import ./rules/cell { Direction, parse_ranges }
import ./rules/mark { Mark, Reach, Spread, Sum }
import ./rules/report { Report }
import ./rules/sheet { Sheet }

pub table Example | title: Str      | lesson: Str {
  landings        | "Fish landings" | "Stacked headings, a blank and a slip in a subtotal"
  cycling         | "Cycle counts"  | "Centered headings that both claim a column"
  budget          | "Museum budget" | "Three indents, totals on top and decimal commas"
}

pub fn Example.report(self) -> Report {
  match self {
    :landings => landings()
    :cycling => cycling()
    :budget => budget()
  }
}

fn landings() -> Report {
  var report = unmarked(:landings, """
    Tonnes landed|2025|||2026ᵖ
    Region and port|Whitefish|Shellfish|Total|Whitefish|Shellfish|Total
    North coast
      Skerry Haven|1,240|310|1,550|1,315|298|1,613
      Ardmuir|865|142|1,007|790*|160|950
      Total north|2,105|452|2,557|2,105|458|2,563
    South coast
      Saltcombe|610|925|1,535|648|1,004|1,652
      Wrenmouth|233||233|251|0|251
      Total south|843|925|1,768|989|1,004|1,903
    All ports|2,948|1,377|4,325|3,004|1,462|4,466
    * Estimated from logbooks while the scales were out of order.
    p Provisional.
    """)
  add_level(edit report, "Year", "B1:G1", :down, :onward)
  add_level(edit report, "Catch", "B2:G2", :down, :straight)
  add_level(edit report, "Region", "A3 A7", :right, :onward)
  add_level(edit report, "Port", "A4:A6 A8:A11", :right, :straight)
  paint(edit report, "B4:G5 B8:G9", :value)
  paint(edit report, "D4:D5 D8:D9 G4:G5 G8:G9", :total(Sum { toward: :left }))
  paint(edit report, "B6:G6 B10:G10", :total(Sum { toward: :up }))
  paint(edit report, "B11:G11", :total(Sum { toward: :up, rank: :total }))
  paint(edit report, "A12:G13", :footnote)
  report
}

fn cycling() -> Report {
  var report = unmarked(:cycling, """
    Thousands of trips||Weekday||Weekend
    Counter|Morning|Midday|Evening|Morning|Evening|All week
    Canal path|41.2|18.7|39.5|9.8|7.1|116.3
    Mill bridge¹|63.0|25.4|60.8|12.3|10.6|172.2
    Station road|88.9|30.1|84.4|8.2|9.0|220.6
    Park gate|12.5|14.9|16.0|21.7|..|65.1
    All counters|205.6|89.1|200.6|52.0|26.7|574.2

    1 Closed for repairs during March.
    .. The counter failed.
    Source: invented for this example.
    """)
  report.is_rounded = true
  add_level(edit report, "Days", "B1:F1", :down, :both_ways)
  add_level(edit report, "Time", "B2:G2", :down, :straight)
  add_level(edit report, "Counter", "A3:A7", :right, :straight)
  paint(edit report, "B3:F6", :value)
  paint(edit report, "G3:G6", :total(Sum { toward: :left }))
  paint(edit report, "B7:G7", :total(Sum { toward: :up }))
  paint(edit report, "A9:G11", :footnote)
  report
}

fn budget() -> Report {
  var report = unmarked(:budget, """
    Net cost, € thousand|Budget|Actual
    Whole museum|2.140,0|2.203,4
    Collections|1.395,0|1.431,7
      Conservation|620,0|655,2
        Staff|480,0|492,8
        Materials|140,0|162,4 (a)
      Storage|775,0|776,5
        Rent|700,0|700,0
        Climate control|75,0|76,5
    Visitors|745,0|771,7
        Guides|905,0|948,1
        Shop|(160,0)|(176,4)

    (a) Includes emergency work on the flooded map room.
    """)
  report.decimal_mark = :comma
  add_level(edit report, "Measure", "B1:C1", :down, :straight)
  add_level(edit report, "Division", "A2:A3 A10", :right, :onward)
  add_level(edit report, "Department", "A4 A7", :right, :onward)
  add_level(edit report, "Item", "A5:A6 A8:A9 A11:A12", :right, :straight)
  paint(edit report, "B2:C12", :value)
  paint(edit report, "B4:C4 B7:C7", :total(Sum { toward: :down }))
  paint(edit report, "B3:C3 B10:C10", :total(Sum { toward: :down, rank: :total }))
  paint(edit report, "B2:C2", :total(Sum { toward: :down, rank: :grand_total }))
  paint(edit report, "A14:C14", :footnote)
  report
}

fn unmarked(example: Example, text: Str) -> Report {
  rows = text.lines().map(line => line.split('|').list().map(cell => "{cell}"))
  sheet = Sheet(rows) catch _ { panic("an example is a table") }
  Report { title: example.title, sheet, decimal_mark_by: :example }
}

fn add_level(edit report: Report, name: Str, ranges: Str, toward: Direction, spread: Spread) {
  id = report.add_level(name: name)
  paint(edit report, ranges, :heading(id, Reach { toward, spread }))
}

fn paint(edit report: Report, ranges: Str, mark: Mark) {
  for block in parse_ranges(ranges) else panic("an example's ranges can be read") {
    for cell in block.cells() { report.sheet.set_mark(cell, mark) }
  }
}
