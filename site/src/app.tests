import test_tabs { css, open_tab, role }
import ./steps { cell, cells_with, check_lines, choose_parts, export_csv, facts_of, mark, review }

with test_tabs

test "the page opens on a marked example" {
  tab = open_tab("/")
  expect cells_with(tab, "tone-2") == ["North coast", "South coast"]
  expect cells_with(tab, "wrong") == ["989"]
  expect tab.texts(cell("C9")) == ["blank"] and tab.texts(cell("F9")) == ["0"]
  expect tab.name_of(cell("D4", inside: " .sign")) == "Adds up"
  expect tab.name_of(cell("D9", inside: " .sign")) == "Parts missing"
}

test "the page fits a phone" {
  tab = open_tab("/")
  tab.resize(360, 740)
  expect not tab.overflows_horizontally(css("html"))
}

test "a letter that's typed in a menu marks nothing" {
  tab = open_tab("/")
  tab.click("Examples")
  for key in ["f", "u"] { tab.press(key) }
  expect tab.is_disabled("Undo")
}

test "the page survives being used at random" {
  set_time_limit(3m)
  open_tab("/").run_random_steps(60)
}

// It has 2,000 rows of ten cells, which is the most that the page takes.
fn largest_table() -> Text {
  var text = "Town\ta\tb\tc\td\te\tf\tg\th\tTotal\n"
  for region in 1..=18 {
    text.add("Region {region}\n")
    for town in 1..=109 {
      text.add("  Town {town}" + "\t{945 + town}".repeat(8) + "\t{8 * (945 + town)}\n")
    }

    text.add("  Total" + "\t109,000".repeat(8) + "\t872,000\n")
  }

  text + "Grand total" + "\t1,962,000".repeat(8) + "\t15,696,000"
}

test "the largest table can be drafted, checked and explored to its end" {
  set_time_limit(5m)
  tab = open_tab("/")
  tab.paste(css("h1"), largest_table())
  tab.click("Start with a draft")
  expect tab.texts(role(:tab)) == ["Records 15,696", "Checks 2,133", "To review 1"]
  expect review(tab)[0].ends_with("and 152 more")
  tab.click("Keep 1,234.5")
  expect review(tab).is_empty()

  tab.click(cell("B3"))
  tab.press("ctrl+end")
  expect tab.bounding_box(css("rect.selection")).overlaps(tab.bounding_box(cell("J2000")))
  expect facts_of(tab, "I1998")
    == ["Level 1 h I1", "Town Region 18 A1889", "Level 3 Town 109 A1998"]

  choose_parts(tab, "J3:J111", "columns", "B", less: "C")
  mark(tab, "A1:J2000", "Accept as printed (109 totals)")
  checks = check_lines(tab)
  expect checks.size == 2134 and checks[1] == "J3,7568,0,7568,Doesn’t add up,yes,B3,C3"

  mark(tab, "B3:I1000", "Headings")
  expect tab.is_visible("That would make more than 16 levels of headings.")
}

const readme_table = """
  Region,2025,2026
  North
    Hull,10,12*
    York,20,
    Total,30,12
  * Estimated
  """

const readme_records = """
  Year,Region,Town,value,value_type,as_written,cell,heading_cells,undecided,footnotes,table_notes
  2025,North,Hull,10,number,10,B3,B1 A2 A3,,,
  2026,North,Hull,12,number,12*,C3,C1 A2 A3,,* Estimated,
  2025,North,York,20,number,20,B4,B1 A2 A4,,,
  2026,North,York,,blank,,C4,C1 A2 A4,,,
  """

test "the example in README.md runs as it's shown" {
  tab = open_tab("/")
  tab.click("Paste a table")
  tab.paste("Your table’s text", readme_table)
  tab.click("Start with a draft")
  tab.click(cell("C3"))
  expect cells_with(tab, "lit") == ["2026", "North", "Hull"]
  tab.type("Name of level 3", "Town")
  tab.press("enter")
  expect review(tab) == ["Totals that can’t be checked, because a number is missing. C5"]
  expect export_csv(tab).lines() == readme_records.lines()
  expect tab.downloads()[0].name == "records.csv"
}
