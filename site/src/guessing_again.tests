// Which changes make the page guess again, from the click to the exports.
import test_tabs
import ./steps { check_lines, exported, mark, paste, select, start }

with test_tabs

const total_between_towns = """
  Town|May
  Hull|10
  Rye|30
  Total|40
  Deal|15
  Looe|20
  """

test "neither kept marks nor a change to a heading turn a guessed sum round to make it fit" {
  tab = start(total_between_towns, "Start with a draft")
  paste(tab, total_between_towns.replace("40", "35"), "Keep my marks")
  wrong: List<Text> = ["B4,35,40,-5,Doesn’t add up,,B2 B3,"]
  expect check_lines(tab)[1..] == wrong

  if each(true, false) {
    select(tab, "A2")
    tab.type("Level", "A new level")
    expect exported(tab, "Level 2") == ["Hull", "", "", ""]
  } else {
    mark(tab, "B1", "And right")
    expect tab.attribute("And right", "aria-pressed") == "true"
  }

  expect check_lines(tab)[1..] == wrong
}

test "a guessed sum is fitted again once a cell is marked, or a row is made Of which" {
  tab = start(total_between_towns, "Start with a draft")
  paste(tab, total_between_towns.replace("40", "35"), "Keep my marks")
  if each(true, false) {
    mark(tab, "B2", "Values")
  } else {
    select(tab, "B3")
    tab.click("Mark row 3 as Of which")
  }

  expect check_lines(tab)[1..] == ["B4,35,35,0,Adds up,,B5 B6,"]
}
