import test_tabs { css, open_tab }
import ./steps { cell, selected_texts }

with test_tabs

test "a drag selects a block from any corner, and ends when the button is let go" {
  tab = open_tab("/")
  tab.drag(cell("C5"), cell("B4"))
  tab.hover(cell("F9"))
  expect selected_texts(tab) == ["1,240", "310", "865", "142"]
}

test "Shift stretches a selection, and Control adds to it" {
  tab = open_tab("/")
  tab.click(cell("B4"))
  tab.key_down("shift")
  tab.click(cell("B5"))
  tab.key_up("shift")
  tab.key_down("ctrl")
  tab.click(cell("F8"))
  expect selected_texts(tab) == ["1,240", "865", "1,004"]
}

test "a row's number selects the row" {
  tab = open_tab("/")
  tab.click(css("#sheet th", text: "5"))
  expect selected_texts(tab) == ["Ardmuir", "865", "142", "1,007", "790*", "160", "950"]
}

test "the arrow keys move and stretch, and stop at the edge" {
  tab = open_tab("/")
  tab.click(cell("F4"))
  for key in ["right", "right", "shift+down"] { tab.press(key) }
  expect selected_texts(tab) == ["1,613", "950"]
}

test "a finger drags from a selected cell, and an interrupted drag is forgotten" {
  tab = open_tab("/")
  tab.tap(cell("B4"))
  tab.finger_down(cell("B4"), 20.0, 10.0)
  tab.finger_move(cell("C4"), 20.0, 10.0)
  expect selected_texts(tab) == ["1,240", "310"]
  tab.cancel_touch()
  expect selected_texts(tab) == ["1,240"]
}

test "Escape takes back a drag, and a context menu ends one" {
  tab = open_tab("/")
  tab.hover(cell("B4"))
  tab.pointer_down()
  tab.press("escape")
  tab.point_at(cell("C5"), 20.0, 10.0)
  tab.pointer_up()
  expect selected_texts(tab) == ["790*"]

  tab.pointer_down()
  tab.fire_event(css(".paper"), "contextmenu")
  tab.point_at(cell("B4"), 20.0, 10.0)
  expect selected_texts(tab) == ["142"]
}
