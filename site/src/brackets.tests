// A figure such as (1), which may be a loss or a note's marker, from the paste to the records.
import test_tabs { css }
import ./steps { exported, listed, open_results, paste, review, start }

with test_tabs

const accounts = """
  |2025|2024
  Sales|10|12
  Other (1)|(1)|(2)
  Tax|3|4
  (1) Includes currency losses.
  """

test "a loss that's taken for a marker is listed" {
  expect listed(start(accounts, "Start with a draft")) == "B3"
}

const note = "(1) Includes currency losses."

test "losses that are said to be numbers only point to a note through their heading" {
  tab = start(accounts.replace("Tax|3", "Tax|(1)"), "Start with a draft")
  expect listed(tab) == "B3 B4"
  expect exported(tab, "value") == ["10", "12", "", "-2", "", "4"]
  expect exported(tab, "footnotes") == ["", "", note, note, note, ""]
  tab.click("They’re numbers")
  expect exported(tab, "value") == ["10", "12", "-1", "-2", "-1", "4"] and review(tab).is_empty()
  expect exported(tab, "footnotes") == ["", "", note, note, "", ""]
}

test "either answer about (1) can be undone, and outlasts a reload and Keep my marks" {
  (answer, value) = each(("They’re numbers", "-1"), ("They’re markers", ""))
  tab = start(accounts, "Start with a draft")
  open_results(tab, "To review")
  tab.click(answer)
  tab.click("Undo")
  expect listed(tab) == "B3" and exported(tab, "value")[2] == ""
  tab.click(answer)
  tab.reload()
  paste(tab, accounts.replace("10", "11"), "Keep my marks")
  expect exported(tab, "value") == ["11", "12", value, "-2", "3", "4"] and review(tab).is_empty()
}

test "a total of (1) is listed too, and the answer can be changed afterwards" {
  tab = start("|May\nHull|2\nRye|(3)\nTotal|(1)\n(1) Revised", "Start with a draft")
  expect review(tab)[0].ends_with("may be negative numbers. B4")
  tab.click("They’re markers")
  expect tab.texts(css("#sheet .sign")) == ["…"]
  tab.click("Read (1) as a number, not a marker")
  expect tab.texts(css("#sheet .sign")) == ["✓"] and review(tab).is_empty()
}
