import test_tabs { open_tab }
import ./player { hang, open_with, shows_board }

with test_tabs

test "each level keeps its own board, through a reload" {
  tab = open_tab("/")
  hang(tab, 3, 1, 3)
  tab.click("Forward a level")
  expect shows_board(tab, []) and tab.is_disabled("Undo")
  hang(tab, 2, 1, 4)
  tab.reload()
  expect tab.is_visible("Four Abreast") and shows_board(tab, [(2, 1, 4)])
  tab.click("Back a level")
  expect shows_board(tab, [(1, 1, 2), (2, 2, 3), (3, 1, 3)])
}

test "a saved board that breaks a rule isn't loaded" {
  tab = open_with("three", each("12 23", "14", "junk"))
  expect shows_board(tab, [(1, 1, 2), (2, 2, 3)])
}

test "two tabs build on each other's work, and can't undo it" {
  (first, second) = (open_tab("/"), open_tab("/"))
  hang(first, 3, 1, 2)
  hang(second, 4, 1, 3)
  expect shows_board(first, [(1, 1, 2), (2, 2, 3), (3, 1, 2), (4, 1, 3)])
  expect first.is_disabled("Undo")
  first.click("Forward a level")
  hang(first, 1, 1, 2)
  expect second.is_enabled("Undo")
}
