// Whether a press is a tap, a drag or ignored. Second taps are in second_taps.tests.
import random
import test_tabs { BrowserTab, css, open_blank_tab, open_tab, wait }
import ./audit
import ./player { hold, slide_to, slide_to_row }
import ./readout {
  board_top, bottom_of_sight, is_untouched, peg, places_in, places_shown, row_middle, seesaw,
  shows_board,
}
import ./samples { cluttered }
import ./setup { open_in_window, open_on_phone, open_with, shelf_with }

with test_tabs

test "a mouse that slips by 6 pixels still takes a seesaw down, and one that moves 12 doesn't" {
  tab = open_with("three", "12 / 23")
  distance = each(6.0, 12.0)
  tab.point_at(seesaw(1, 1, 2), 20.0, 20.0)
  tab.pointer_down()
  tab.point_at(seesaw(1, 1, 2), 20.0 + distance, 20.0)
  tab.pointer_up()
  if distance == 6.0 {
    expect places_shown(tab) == places_in("/ 23")
  } else {
    expect is_untouched(tab, "12 / 23")
  }
}

test "a right click takes nothing down, and chooses no peg" {
  tab = open_with("three", "12 / 23")
  for target in [seesaw(1, 1, 2), peg(3, 1)] {
    tab.right_click(target)
    expect is_untouched(tab, "12 / 23") and tab.count(css(".peg[aria-pressed=true]")) == 0
  }
}

test "a double click on the second peg leaves the new seesaw up" {
  tab = open_tab("/")
  tab.click(peg(3, 1))
  tab.double_click(peg(3, 2))
  expect tab.is_visible(seesaw(3, 1, 2))
}

test "a finger that rests for 0.25 seconds is a tap, and by 0.45 it has picked the seesaw up" {
  tab = open_on_phone("three", "12 / 23")
  if each(true, false) {
    always(
      () => tab.count(css(".held")) == 0,
      () => {
        tab.finger_down(seesaw(1, 1, 2), 20.0, 20.0)
        wait(250ms)
        tab.finger_up()
        wait(1s)
      },
    )

    expect places_shown(tab) == places_in("/ 23")
  } else {
    tab.finger_down(seesaw(1, 1, 2), 20.0, 20.0)
    wait(450ms)
    expect tab.count(css(".held")) == 1
    tab.finger_up()
    expect is_untouched(tab, "12 / 23")
  }
}

test "a rest, an interrupted hold and a swipe leave a seesaw be, and a tap takes it down" {
  tab = open_on_phone("three", "12 / 23")
  hold(tab, seesaw(1, 1, 2))
  tab.finger_up()
  expect is_untouched(tab, "12 / 23")

  hold(tab, seesaw(1, 1, 2))
  slide_to_row(tab, 3)
  tab.cancel_touch()
  expect is_untouched(tab, "12 / 23")

  tab.finger_down(seesaw(1, 1, 2), 20.0, 20.0)
  before = board_top(tab)
  tab.finger_move(seesaw(1, 1, 2), 20.0, -100.0)
  tab.finger_up()
  expect board_top(tab) < before - 50.0 and is_untouched(tab, "12 / 23")

  tab.tap(seesaw(1, 1, 2))
  expect places_shown(tab) == places_in("/ 23")
}

test "a swipe from a seesaw never picks it up, whichever way it sets off and however long it lasts" {
  tab = open_on_phone("three", "12 / 23")
  (x, y) = each((20.0, -40.0), (80.0, 20.0), (32.0, 20.0))
  tab.finger_down(seesaw(1, 1, 2), 20.0, 20.0)
  tab.finger_move(seesaw(1, 1, 2), x, y)
  wait(1s)
  expect tab.count(css(".held")) == 0
  slide_to_row(tab, 3)
  tab.finger_up()
  expect is_untouched(tab, "12 / 23")
}

test "a finger keeps its seesaw while another comes down off the board and lifts again" {
  tab = open_on_phone("three", "12 / 23")
  hold(tab, seesaw(1, 1, 2))
  tab.finger_down(css(".hint"), 20.0, 5.0, finger: 2)
  tab.finger_up(finger: 2)
  expect tab.count(css(".held")) == 1
  slide_to_row(tab, 3)
  tab.finger_up()
  expect places_shown(tab) == places_in("/ 23 / 12")
}

test "a finger draws a seesaw, unless the browser takes over to scroll" {
  tab = open_blank_tab()
  tab.add_touch_screen()
  tab.visit("/")
  is_canceled = each(true, false)
  tab.finger_down(peg(3, 1), 20.0, 20.0)
  tab.finger_move(peg(3, 2), 20.0, 20.0)
  if is_canceled { tab.cancel_touch() } else { tab.finger_up() }
  expect tab.is_visible(seesaw(3, 1, 2)) == not is_canceled
  expect tab.count(css(".outline")) == 0
}

test "a drag that's called off, or comes back, neither moves a seesaw nor takes it down" {
  tab = open_tab("/")
  tab.point_at(seesaw(1, 1, 2), 20.0, 20.0)
  tab.pointer_down()
  tab.point_at(peg(3, 1), 20.0, 20.0)
  if each(true, false) { tab.press("escape") } else { tab.point_at(seesaw(1, 1, 2), 20.0, 20.0) }
  tab.pointer_up()
  expect shows_board(tab, [(1, 1, 2), (2, 2, 3)]) and tab.count(css(".outline")) == 0
}

test "a press that's called off before it has moved doesn't take the seesaw down" {
  tab = open_tab("/")
  tab.point_at(seesaw(1, 1, 2), 20.0, 20.0)
  tab.pointer_down()
  tab.press("escape")
  tab.point_at(peg(3, 1), 20.0, 20.0)
  tab.pointer_up()
  expect shows_board(tab, [(1, 1, 2), (2, 2, 3)])
}

test "once a press is interrupted, letting go of it does nothing" {
  set_time_limit(3m)
  tab = open_with("three", "12 / / 23")
  tab.point_at(each(seesaw(1, 1, 2), peg(4, 1)), 20.0, 20.0)
  tab.pointer_down()
  if each(false, true) { tab.point_at(peg(4, 3), 20.0, 20.0) }
  match each(0..3) {
    0 => tab.press("escape")
    1 => tab.press("t")
    // Another tab puts a different seesaw under the pointer.
    else => tab.store(:local, "seesaws.drafts", shelf_with("three", "13"))
  }

  (places, hint) = (places_shown(tab), tab.texts(css(".hint")))
  tab.pointer_up()
  expect places_shown(tab) == places and tab.texts(css(".hint")) == hint

  // The next press is a tap again.
  tab.click(peg(4, 2))
  expect tab.is_visible("Now pick another peg in row 4.")
}

test "once a touch is interrupted, held or not, it neither moves a seesaw nor scrolls by itself" {
  set_time_limit(4m)
  board = "12 / {"/ 34 ".repeat(12)}"
  tab = open_on_phone("jam-four", board)
  tab.finger_down(seesaw(1, 1, 2), 20.0, 20.0)
  stage = each(0..3)
  if stage > 0 { wait(1s) }
  if stage > 1 { slide_to(tab, bottom_of_sight(tab) - 5.0) }
  interruption = each(0..4)
  match interruption {
    0 => tab.cancel_touch()
    1 => tab.press("escape")
    2 => tab.finger_down(peg(1, 4), 20.0, 10.0, finger: 2)
    else => tab.store(:local, "seesaws.drafts", shelf_with("jam-four", "{board} / 12"))
  }

  (places, before) = (places_shown(tab), board_top(tab))
  wait(1s)
  expect tab.count(css(".held, .outline")) == 0 and board_top(tab) == before
  if interruption != 0 { tab.finger_up() }
  expect places_shown(tab) == places and tab.is_disabled("Undo")
}

test "a seesaw that's carried by the wheel moves to the row under the pointer" {
  tab = open_in_window("cleaning", cluttered, 1366, 650)
  y = press(tab, seesaw(1, 1, 4))
  turn_wheel(tab, row_middle(tab, 7) - y)
  expect tab.count(css(".outline:not(.blocked)")) == 1
  tab.pointer_up()
  expect places_shown(tab) == places_in(" / 23 / 12 / 13 / 34 / 24 / 14 23 / 12")
  tab.click("Undo")
  expect is_untouched(tab, cluttered)
}

test "the wheel can't drop a seesaw where a lane is taken, or take one down by coming back" {
  tab = open_in_window("cleaning", cluttered, 1366, 650)
  y = press(tab, seesaw(1, 1, 4))
  turn_wheel(tab, row_middle(tab, 3) - y)
  comes_back = each(false, true)
  if comes_back { turn_wheel(tab, -1000.0) }
  tab.pointer_up()
  expect is_untouched(tab, cluttered)
  expect tab.is_visible("A lane can't touch two seesaws in the same row.") == not comes_back
  tab.click(seesaw(1, 1, 4))
  expect places_shown(tab) == places_in(cluttered)[1..]
}

test "however the page scrolls during a press, letting go is a drop in the row under the pointer" {
  set_time_limit(3m)
  tab = open_in_window("cleaning", cluttered, 1366, 650)
  var rng = random.new(each(1, 2)), moves = 0
  for _ in 0..12 {
    places = places_shown(tab)
    (from, left, right) = places[rng.below(places.size)]
    y = press(tab, seesaw(from, left, right))
    var has_scrolled = false
    for _ in 0..=rng.below(2) {
      before = board_top(tab)
      match rng.below(4) {
        0 => turn_wheel(tab, F64(rng.below(7) - 3))
        1 => tab.press(if rng.below(2) == 0 { "home" } else { "end" })
        else => turn_wheel(tab, F64(rng.below(800) - 400))
      }

      wait(1s)
      if board_top(tab) != before { has_scrolled = true }
    }

    rows = tab.bounding_boxes(css(".band"))
    dropped =
      ((rows.find_where(row => y < row.y + row.height) else (rows.size - 1)) + 1, left, right)
    others = places.filter(place => place != (from, left, right))
    tab.pointer_up()
    if not has_scrolled {
      expect places_shown(tab) == others
      tab.click("Undo")
    } else if dropped.0 != from and audit.has_room(others, dropped) {
      expect places_shown(tab) == (others + [dropped]).sorted()
      moves += 1
      tab.click("Undo")
    }

    expect is_untouched(tab, cluttered)
  }

  expect moves > 0
}

test "a finger takes nothing down if the page scrolls before it lifts, wherever it was put down" {
  set_time_limit(3m)
  tab = open_on_phone("cleaning", cluttered)
  start = each(seesaw(1, 1, 4), peg(2, 1), css(".hint"), "Insert a row above row 1")
  tab.resize(390, 700)
  for row in [3, 4, 5] {
    tab.press("home")
    wait(1s)
    size = tab.bounding_box(start)
    tab.finger_down(start, size.width / 2.0, size.height / 2.0)
    pressed = tab.bounding_box(start)
    tab.scroll_by(
      css(".field"),
      0.0,
      row_middle(tab, row) + 12.0 - pressed.y - pressed.height / 2.0,
    )
    tab.finger_up()
    expect is_untouched(tab, cluttered) and tab.count(css(".peg[aria-pressed=true]")) == 0
  }
}

// Returns how far down the window the pointer is.
fn press(tab: BrowserTab, target: Str) -> F64 {
  tab.hover(target)
  tab.pointer_down()
  button = tab.bounding_box(target)
  button.y + button.height / 2.0
}

// The pointer stays where it is, since its button is down.
fn turn_wheel(tab: BrowserTab, pixels: F64) {
  tab.scroll_by(css(".field"), 0.0, pixels)
  wait(1s)
}
