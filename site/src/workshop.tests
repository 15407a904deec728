import test_tabs { open_tab }
import ./readout { peg, seesaw, shows_board }
import ./setup { open_with }
import ./player

with test_tabs

test "two pegs make a seesaw, in either order, and a tap takes it down" {
  tab = open_tab("/")
  player.hang(tab, 3, 3, 1)
  expect shows_board(tab, [(1, 1, 2), (2, 2, 3), (3, 1, 3)])
  tab.click(seesaw(2, 2, 3))
  expect shows_board(tab, [(1, 1, 2), (3, 1, 3)])
}

test "a peg in another row starts the seesaw over" {
  tab = open_tab("/")
  tab.click(peg(3, 1))
  player.hang(tab, 4, 2, 3)
  expect shows_board(tab, [(1, 1, 2), (2, 2, 3), (4, 2, 3)])
}

test "a half-hung seesaw is dropped by its own peg, by Escape, or by any change" {
  tab = open_tab("/")
  tab.click(peg(3, 1))
  expect tab.is_visible("Now pick another peg in row 3.")
  match each(0..3) {
    0 => tab.click(peg(3, 1))
    1 => tab.press("escape")
    else => tab.click("Clear")
  }

  expect not tab.is_visible("Now pick another peg in row 3.")
}

test "inserting, tidying and clearing can each be undone and redone" {
  tab = open_tab("/")
  expect tab.is_disabled("Undo") and tab.is_disabled("Tidy")
  tab.click("Insert a row above row 2")
  tab.click("Tidy")
  tab.click("Clear")
  expect shows_board(tab, [])
  tab.click("Undo")
  expect shows_board(tab, [(1, 1, 2), (2, 2, 3)])
  tab.press("ctrl+z")
  expect shows_board(tab, [(1, 1, 2), (3, 2, 3)])
  tab.click("Redo")
  expect shows_board(tab, [(1, 1, 2), (2, 2, 3)])
}

test "a board stops growing at twenty rows, and says so" {
  tab = open_tab("/")
  for _ in 0..19 { tab.click("Insert a row above row 2") }
  expect shows_board(tab, [(1, 1, 2), (20, 2, 3)])
  expect tab.is_visible("A board can't be longer than 20 rows.")
}

test "a plank that's too long for the level is refused" {
  tab = open_with("neighbors", "")
  player.hang(tab, 1, 1, 3)
  expect shows_board(tab, []) and tab.is_visible("The planks on this level don't reach that far.")
  player.hang(tab, 1, 1, 2)
  expect shows_board(tab, [(1, 1, 2)])
  expect not tab.is_visible("The planks on this level don't reach that far.")
}
