// A finger carries a seesaw to the top or the bottom of the screen.
import test_tabs { css, wait }
import ./player { hold, slide_to, touch_at }
import ./readout {
  board_top, bottom_of_sight, is_untouched, places_in, places_shown, row_middle, seesaw,
}
import ./setup { open_on_phone }

with test_tabs

test "a seesaw that's held at the bottom of the screen scrolls the page to the last row" {
  tab = open_on_phone("jam-two", "12 /".repeat(14))
  hold(tab, seesaw(1, 1, 2))
  expect row_middle(tab, 15) > 800.0
  slide_to(tab, bottom_of_sight(tab) - 5.0)
  wait(4s)
  expect 0.0 < row_middle(tab, 15) < bottom_of_sight(tab)
  tab.finger_up()
  expect places_shown(tab) == places_in("/ 12".repeat(14))
}

test "in each layout a finger reaches both ends of the longest board, and only the edges scroll" {
  set_time_limit(4m)
  (width, height) = each((390, 800), (320, 568), (800, 390), (1280, 800))
  rest = "/ 34 ".repeat(19)
  tab = open_on_phone("jam-eight", "12 {rest}")
  tab.resize(width, height)
  bottom = bottom_of_sight(tab, window_height: F64(height))
  hold(tab, seesaw(1, 1, 2))
  for (y, row) in [(bottom - 5.0, 20), (5.0, 1)] {
    before = board_top(tab)
    for share in [0.3, 0.7, 0.5] {
      slide_to(tab, bottom * share)
      wait(500ms)
      expect board_top(tab) == before
    }

    slide_to(tab, y)
    wait(8s)
    expect 0.0 < row_middle(tab, row) < bottom
    tab.finger_up()
    expect tab.is_visible(seesaw(row, 1, 2))
    hold(tab, seesaw(row, 1, 2))
  }
}

test "a seesaw that's picked up at the edge of the screen stays put until the finger heads there" {
  set_time_limit(2m)
  board = "12 /".repeat(14)
  tab = open_on_phone("jam-two", board)
  (y, inward) = each((20.0, 12.0), (bottom_of_sight(tab) - 20.0, -12.0))
  tab.scroll_by(css(".field"), 0.0, row_middle(tab, 7) - y)
  wait(1s)
  before = board_top(tab)
  touch_at(tab, (195.0, y + 8.0))
  wait(2s)
  expect tab.count(css(".held")) == 1 and board_top(tab) == before
  slide_to(tab, y + 8.0 + inward)
  wait(1s)
  tab.finger_up()
  expect board_top(tab) == before and is_untouched(tab, board)
}
