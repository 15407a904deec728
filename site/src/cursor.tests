import test_tabs { css, open_tab }
import ./player { peg, seesaw, shows_board }

with test_tabs

test "the keys alone hang a seesaw and take it down, and the focus is never lost" {
  tab = open_tab("/")
  tab.focus(seesaw(1, 1, 2))
  for key in ["down", "down", "enter", "left", "enter"] { tab.press(key) }
  expect shows_board(tab, [(1, 1, 2), (2, 2, 3), (3, 1, 2)]) and tab.is_focused(seesaw(3, 1, 2))
  tab.press("enter")
  expect shows_board(tab, [(1, 1, 2), (2, 2, 3)]) and tab.is_focused(peg(3, 1))
  expect tab.count(css(`.field [tabindex="0"]`)) == 1
}

test "the arrows stop at the edges" {
  tab = open_tab("/")
  tab.focus(seesaw(1, 1, 2))
  for key in ["up", "left", "left"] { tab.press(key) }
  expect tab.is_focused("Insert a row above row 1")
  for _ in 0..5 {
    tab.press("down")
    tab.press("right")
  }

  expect tab.is_focused(peg(4, 3))
}

test "the keys alone move a stuck seesaw, and it stays stuck" {
  tab = player.open_with("jam-two", "12")
  tab.press("g")
  tab.press_in(seesaw(1, 1, 2), "shift+down")
  expect shows_board(tab, [(2, 1, 2)]) and tab.is_focused(seesaw(2, 1, 2))
  expect player.outcome(tab) == ["row 2, lanes 1 and 2", "2 1, not sorted"]
}
