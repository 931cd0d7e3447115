// A total that's indented deeper than its items, from the paste to the records.
import test_tabs { css }
import ./steps { export_csv, mark, review, start }

with test_tabs

const revenue = """
  |2025|2024
  Revenue
    Products|12|11
    Services|3|2
      Total revenue|15|13
  """

test "the item above an indented total keeps its records, by hand or in a draft" {
  button = each("Start with a draft", "Mark it myself")
  tab = start(revenue, button)
  if button == "Mark it myself" {
    mark(tab, "B3:C4", "Values")
    mark(tab, "B5:C5", "Totals")
    mark(tab, "B1:C1", "Headings")
    mark(tab, "A2:A5", "Headings")
  }

  expect export_csv(tab).lines().map(line => line.cut_text(",number").0)[1..] == [
    "2025,Revenue,Products,12", "2024,Revenue,Products,11", "2025,Revenue,Services,3",
    "2024,Revenue,Services,2",
  ]
  expect tab.texts(css("#sheet .sign")) == ["✓", "✓"] and review(tab).is_empty()
}
