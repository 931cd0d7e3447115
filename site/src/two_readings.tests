// Figures that can be read in two ways, from the paste to the records.
import test_tabs { css, open_tab }
import ./steps { exported, listed, mark, paste, review, start }

with test_tabs

const german = "|Mai|Juni\nKiel|1.200|2.300\nUlm|3.100|4.500"
const stray_comma = "|May|June\nHull|1,200|2,300\nYork|3,100|2,3"

test "figures that may be a thousand times too small are listed" {
  expect listed(start(german, "Start with a draft")) == "B2 C2 B3 C3"
}

test "figures that one stray comma has shrunk are listed" {
  expect listed(start(stray_comma, "Start with a draft")) == "B2 C2 B3"
}

test "one click switches the decimal mark, and that outlasts a reload and Keep my marks" {
  tab = start(german, "Start with a draft")
  expect review(tab).size == 1
  expect tab.is_visible("B2, “1.200”, is read as 1.2, but could be 1200.")
  tab.click("Switch to 1.234,5")
  expect exported(tab, "value") == ["1200", "2300", "3100", "4500"] and review(tab).is_empty()
  tab.reload()
  expect exported(tab, "value") == ["1200", "2300", "3100", "4500"] and review(tab).is_empty()

  paste(tab, german.replace("1.200", "1.250"), "Keep my marks")
  expect exported(tab, "value")[0] == "1250" and review(tab).is_empty()
}

test "one click confirms the guessed decimal mark, and Undo asks again" {
  tab = start(german, "Start with a draft")
  expect review(tab).size == 1
  tab.click("Keep 1,234.5")
  expect review(tab).is_empty() and tab.value("Numbers") == "point"
  tab.press("ctrl+z")
  expect listed(tab) == "B2 C2 B3 C3"
}

test "setting Numbers settles the decimal mark" {
  tab = start(stray_comma, "Start with a draft")
  tab.type("Numbers", "1,234.5")
  expect exported(tab, "value") == ["1200", "2300", "3100", ""]
  expect review(tab) == ["Values that can’t be read as numbers. C3"]
}

test "a figure that only one setting can read isn't listed" {
  tab = start("|May|June\nHull|1.5|12\nYork|1,200.5|7", "Start with a draft")
  expect review(tab).is_empty()
}

test "Clear, Draft, a reload and Keep my marks leave the decimal mark a guess" {
  tab = start(german, "Start with a draft")
  tab.click("Clear")
  tab.click("Draft")
  tab.reload()
  paste(tab, german.replace("1.200", "1.250"), "Keep my marks")
  expect listed(tab) == "B2 C2 B3 C3"
}

test "an example's setting isn't taken as settled for a table that keeps its marks" {
  tab = open_tab("/")
  paste(tab, "x\t1.200\t1\t1\t1\t1\t1\n".repeat(13), "Keep my marks")
  expect review(tab)[0].ends_with("only a guess. B4 B5 B6 B8 B9 B10 B11")
}
