import test_tabs { css, open_blank_tab, open_tab }
import ./audit
import ./player { peg, seesaw, shows_board }

with test_tabs

const starting_board = [(1, 1, 2), (2, 2, 3)]

test "a drag hangs a seesaw, and another slides it to a new row" {
  tab = open_tab("/")
  tab.drag(peg(3, 3), peg(3, 1))
  expect shows_board(tab, [(1, 1, 2), (2, 2, 3), (3, 1, 3)])
  tab.drag(seesaw(1, 1, 2), peg(4, 1))
  expect shows_board(tab, [(2, 2, 3), (3, 1, 3), (4, 1, 2)])
  tab.click(seesaw(2, 2, 3))
  expect shows_board(tab, [(3, 1, 3), (4, 1, 2)])
}

test "a seesaw can't be dropped where a lane is taken" {
  tab = open_tab("/")
  tab.point_at(seesaw(1, 1, 2), 20.0, 20.0)
  tab.pointer_down()
  tab.point_at(seesaw(2, 2, 3), 20.0, 20.0)
  expect tab.count(css(".outline.blocked")) == 1
  tab.pointer_up()
  expect shows_board(tab, starting_board)
  expect tab.is_visible("A lane can't touch two seesaws in the same row.")
}

test "a drag that's called off, or comes back, neither moves a seesaw nor takes it down" {
  tab = open_tab("/")
  tab.point_at(seesaw(1, 1, 2), 20.0, 20.0)
  tab.pointer_down()
  tab.point_at(peg(3, 1), 20.0, 20.0)
  if each(true, false) { tab.press("escape") } else { tab.point_at(seesaw(1, 1, 2), 20.0, 20.0) }
  tab.pointer_up()
  expect shows_board(tab, starting_board) and tab.count(css(".outline")) == 0
}

test "a finger draws a seesaw, unless the browser takes over to scroll" {
  tab = open_blank_tab()
  tab.add_touch_screen()
  tab.visit("/")
  is_canceled = each(true, false)
  tab.finger_down(peg(3, 1), 20.0, 20.0)
  tab.finger_move(peg(3, 2), 20.0, 20.0)
  if is_canceled { tab.cancel_touch() } else { tab.finger_up() }
  expect tab.is_visible(seesaw(3, 1, 2)) == not is_canceled
  expect tab.count(css(".outline")) == 0
}

test "a double click on the second peg leaves the new seesaw up" {
  tab = open_tab("/")
  tab.click(peg(3, 1))
  tab.double_click(peg(3, 2))
  expect tab.is_visible(seesaw(3, 1, 2))
}

test "a press that's called off before it has moved doesn't take the seesaw down" {
  tab = open_tab("/")
  tab.point_at(seesaw(1, 1, 2), 20.0, 20.0)
  tab.pointer_down()
  tab.press("escape")
  tab.point_at(peg(3, 1), 20.0, 20.0)
  tab.pointer_up()
  expect shows_board(tab, starting_board)
}

test "once a press is interrupted, letting go of it does nothing" {
  set_time_limit(3m)
  tab = player.open_with("three", "12 / / 23")
  tab.point_at(each(seesaw(1, 1, 2), peg(4, 1)), 20.0, 20.0)
  tab.pointer_down()
  if each(false, true) { tab.point_at(peg(4, 3), 20.0, 20.0) }
  match each(0..3) {
    0 => tab.press("escape")
    1 => tab.press("t")
    // Another tab puts a different seesaw under the pointer.
    else => tab.store(:local, "seesaws.drafts", player.shelf_with("three", "13"))
  }

  (places, hint) = (audit.places_shown(tab), tab.texts(css(".hint")))
  tab.pointer_up()
  expect audit.places_shown(tab) == places and tab.texts(css(".hint")) == hint

  // The next press is a tap again.
  tab.click(peg(4, 2))
  expect tab.is_visible("Now pick another peg in row 4.")
}
