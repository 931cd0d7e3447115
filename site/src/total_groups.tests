// Rows that are indented under "Total", from the paste to the exports.
import test_tabs
import ./steps { check_lines, exported, listed, mark, paste, review, start }

with test_tabs

const total_last = """
  Town|May
  Men
    Hull|1
    York|3
  Women
    Hull|5
    York|7
  Total
    Hull|6
    York|10
  """

test "rows under Total that other groups have too are checked, and yield no record" {
  tab = start(total_last, "Start with a draft")
  expect exported(tab, "value") == ["1", "3", "5", "7"] and listed(tab) == ""
  expect check_lines(tab)[1..] == ["B9,6,6,0,Adds up,,B3 B6,", "B10,10,10,0,Adds up,,B4 B7,"]

  paste(tab, total_last.replace("10", "99"), each("Start with a draft", "Keep my marks"))
  expect exported(tab, "value") == ["1", "3", "5", "7"] and listed(tab) == "B10"
  expect check_lines(tab)[2] == "B10,99,10,89,Doesn’t add up,,B4 B7,"
}

const total_first = """
  Town|May
  Total|16
    Hull|6
    York|10
  Men|4
    Hull|1
    York|3
  Women|12
    Hull|5
    York|7
  """

test "rows under a Total that comes first are checked too, unless there's no other group" {
  tab = start(total_first, "Start with a draft")
  expect exported(tab, "cell") == ["B6", "B7", "B9", "B10"] and listed(tab) == ""
  expect check_lines(tab)[1..] == [
    "B2,16,16,0,Adds up,,B3 B4,", "B3,6,6,0,Adds up,,B6 B9,",
    "B4,10,10,0,Adds up,,B7 B10,", "B5,4,4,0,Adds up,,B6 B7,", "B8,12,12,0,Adds up,,B9 B10,",
  ]

  paste(tab, total_first.cut_text("Men").0, "Start with a draft")
  expect exported(tab, "value") == ["6", "10"]
}

test "an “of which” row under Total is checked against those like it, and yields no record" {
  women = "\n  of which women"
  tab = start(
    "|May\nDoctors|10{women}|4\nNurses|20{women}|15\nTotal|30{women}|19",
    "Start with a draft",
  )
  expect exported(tab, "value") == ["10", "4", "20", "15"] and listed(tab) == ""
  expect check_lines(tab)[1..] == ["B6,30,30,0,Adds up,,B2 B4,", "B7,19,19,0,Adds up,,B3 B5,"]
}

test "rows under Total that no other group has are values, and its parts" {
  tab = start("Item|May\nWages|70\nRent|30\nTotal|100\n  Paid|80\n  Owed|20", "Start with a draft")
  expect exported(tab, "value") == ["70", "30", "80", "20"] and review(tab).is_empty()
  expect check_lines(tab)[1..] == ["B4,100,100,0,Adds up,,B5 B6,"]
}

test "a total of like rows keeps to its own label once it's made an ordinary sum" {
  tab = start(total_last, "Start with a draft")
  mark(tab, "B9", "Ordinary sum")
  expect tab.is_checked("Add only figures with the same heading")
  tab.click("Grand total")  // As a subtotal, it stops where its own group does.
  expect check_lines(tab)[1] == "B9,6,6,0,Adds up,,B3 B6," and listed(tab) == ""
}
