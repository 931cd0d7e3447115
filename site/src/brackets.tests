// A figure such as (1), which may be a loss or a note's marker, from the paste to the records.
import test_tabs
import ./steps { listed, start }

with test_tabs

const accounts = """
  |2025|2024
  Sales|10|12
  Other (1)|(1)|(2)
  Tax|3|4
  (1) Includes currency losses.
  """

test "a loss that's taken for a marker is listed" {
  expect listed(start(accounts, "Start with a draft")) == "B3"
}
