import test_tabs { BrowserTab, css, open_blank_tab, open_tab, wait }
import ./audit { places_in, places_shown }
import ./player { is_untouched, peg, row_middle, seesaw, shows_board }

with test_tabs

const starting_board = [(1, 1, 2), (2, 2, 3)]

test "a drag hangs a seesaw, and another slides it to a new row" {
  tab = open_tab("/")
  tab.drag(peg(3, 3), peg(3, 1))
  expect shows_board(tab, [(1, 1, 2), (2, 2, 3), (3, 1, 3)])
  tab.drag(seesaw(1, 1, 2), peg(4, 1))
  expect shows_board(tab, [(2, 2, 3), (3, 1, 3), (4, 1, 2)])
  tab.click(seesaw(2, 2, 3))
  expect shows_board(tab, [(3, 1, 3), (4, 1, 2)])
}

test "a seesaw can't be dropped where a lane is taken" {
  tab = open_tab("/")
  tab.point_at(seesaw(1, 1, 2), 20.0, 20.0)
  tab.pointer_down()
  tab.point_at(seesaw(2, 2, 3), 20.0, 20.0)
  expect tab.count(css(".outline.blocked")) == 1
  tab.pointer_up()
  expect shows_board(tab, starting_board)
  expect tab.is_visible("A lane can't touch two seesaws in the same row.")
}

test "a drag that's called off, or comes back, neither moves a seesaw nor takes it down" {
  tab = open_tab("/")
  tab.point_at(seesaw(1, 1, 2), 20.0, 20.0)
  tab.pointer_down()
  tab.point_at(peg(3, 1), 20.0, 20.0)
  if each(true, false) { tab.press("escape") } else { tab.point_at(seesaw(1, 1, 2), 20.0, 20.0) }
  tab.pointer_up()
  expect shows_board(tab, starting_board) and tab.count(css(".outline")) == 0
}

test "a finger draws a seesaw, unless the browser takes over to scroll" {
  tab = open_blank_tab()
  tab.add_touch_screen()
  tab.visit("/")
  is_canceled = each(true, false)
  tab.finger_down(peg(3, 1), 20.0, 20.0)
  tab.finger_move(peg(3, 2), 20.0, 20.0)
  if is_canceled { tab.cancel_touch() } else { tab.finger_up() }
  expect tab.is_visible(seesaw(3, 1, 2)) == not is_canceled
  expect tab.count(css(".outline")) == 0
}

test "a double click on the second peg leaves the new seesaw up" {
  tab = open_tab("/")
  tab.click(peg(3, 1))
  tab.double_click(peg(3, 2))
  expect tab.is_visible(seesaw(3, 1, 2))
}

test "a press that's called off before it has moved doesn't take the seesaw down" {
  tab = open_tab("/")
  tab.point_at(seesaw(1, 1, 2), 20.0, 20.0)
  tab.pointer_down()
  tab.press("escape")
  tab.point_at(peg(3, 1), 20.0, 20.0)
  tab.pointer_up()
  expect shows_board(tab, starting_board)
}

test "once a press is interrupted, letting go of it does nothing" {
  set_time_limit(3m)
  tab = player.open_with("three", "12 / / 23")
  tab.point_at(each(seesaw(1, 1, 2), peg(4, 1)), 20.0, 20.0)
  tab.pointer_down()
  if each(false, true) { tab.point_at(peg(4, 3), 20.0, 20.0) }
  match each(0..3) {
    0 => tab.press("escape")
    1 => tab.press("t")
    // Another tab puts a different seesaw under the pointer.
    else => tab.store(:local, "seesaws.drafts", player.shelf_with("three", "13"))
  }

  (places, hint) = (places_shown(tab), tab.texts(css(".hint")))
  tab.pointer_up()
  expect places_shown(tab) == places and tab.texts(css(".hint")) == hint

  // The next press is a tap again.
  tab.click(peg(4, 2))
  expect tab.is_visible("Now pick another peg in row 4.")
}

const cluttered = "14 / 23 / 12 / 13 / 34 / 24 / 23 / 12"

test "a seesaw that's carried by the wheel moves to the row under the pointer" {
  tab = open_cluttered()
  y = press(tab, seesaw(1, 1, 4))
  turn_wheel(tab, row_middle(tab, 7) - y)
  expect tab.count(css(".outline:not(.blocked)")) == 1
  tab.pointer_up()
  expect places_shown(tab) == places_in(" / 23 / 12 / 13 / 34 / 24 / 14 23 / 12")
  tab.click("Undo")
  expect is_untouched(tab, cluttered)
}

test "the wheel can't drop a seesaw where a lane is taken, or take one down by coming back" {
  tab = open_cluttered()
  y = press(tab, seesaw(1, 1, 4))
  turn_wheel(tab, row_middle(tab, 3) - y)
  comes_back = each(false, true)
  if comes_back { turn_wheel(tab, -1000.0) }
  tab.pointer_up()
  expect is_untouched(tab, cluttered)
  expect tab.is_visible("A lane can't touch two seesaws in the same row.") == not comes_back
  tab.click(seesaw(1, 1, 4))
  expect places_shown(tab) == places_in(cluttered)[1..]
}

fn open_cluttered() -> BrowserTab {
  tab = player.open_with("cleaning", cluttered)
  tab.resize(1366, 650)
  tab.set_reduced_motion(true)
  tab
}

// Returns how far down the window the pointer is.
fn press(tab: BrowserTab, target: Str) -> F64 {
  tab.hover(target)
  tab.pointer_down()
  button = tab.bounding_box(target)
  button.y + button.height / 2.0
}

// The pointer stays where it is, since its button is down.
fn turn_wheel(tab: BrowserTab, pixels: F64) {
  tab.scroll_by(css(".field"), 0.0, pixels)
  wait(1s)
}
