import test_tabs { open_tab }
import ./player
import ./readout { shows_board }
import ./setup { open_with }

with test_tabs

test "inserting, tidying and clearing can each be undone and redone" {
  tab = open_tab("/")
  expect tab.is_disabled("Undo") and tab.is_disabled("Tidy")
  tab.click("Insert a row above row 2")
  tab.click("Tidy")
  tab.click("Clear")
  expect shows_board(tab, [])
  tab.click("Undo")
  expect shows_board(tab, [(1, 1, 2), (2, 2, 3)])
  tab.press("ctrl+z")
  expect shows_board(tab, [(1, 1, 2), (3, 2, 3)])
  tab.click("Redo")
  expect shows_board(tab, [(1, 1, 2), (2, 2, 3)])
}

test "a board stops growing at twenty rows, and says so" {
  tab = open_tab("/")
  for _ in 0..19 { tab.click("Insert a row above row 2") }
  expect shows_board(tab, [(1, 1, 2), (20, 2, 3)])
  expect tab.is_visible("A board can't be longer than 20 rows.")
}

test "a plank that's too long for the level is refused" {
  tab = open_with("neighbors", "")
  player.hang(tab, 1, 1, 3)
  expect shows_board(tab, []) and tab.is_visible("The planks on this level don't reach that far.")
  player.hang(tab, 1, 1, 2)
  expect shows_board(tab, [(1, 1, 2)])
  expect not tab.is_visible("The planks on this level don't reach that far.")
}
