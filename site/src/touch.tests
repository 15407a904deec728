// A finger on a phone's screen.
import test_tabs { BrowserTab, css, open_blank_tab, wait }
import ./audit { places_in, places_shown }
import ./player { outcome, seesaw }

with test_tabs

test "a finger moves a stuck seesaw, and it stays stuck" {
  tab = open_on_phone("jam-two", "12")
  tab.tap("Go")
  hold(tab, seesaw(1, 1, 2))
  expect tab.count(css(".seesaw.held")) == 1
  slide_to_row(tab, 3)
  tab.finger_up()
  expect places_shown(tab) == places_in("/ / 12") and tab.count(css(".held, .outline")) == 0
  expect outcome(tab) == ["row 3, lanes 1 and 2", "2 1, not sorted"]
  tab.tap("Undo")
  expect places_shown(tab) == places_in("12") and tab.is_disabled("Undo")
  expect outcome(tab) == ["row 1, lanes 1 and 2", "2 1, not sorted"]
}

test "a finger can't drop a seesaw where a lane is taken" {
  tab = open_on_phone("jam-three", "12 / 23 / 12")
  tab.tap("Go")
  tab.tap(css(".tile[aria-label^='H L L']"))
  expect outcome(tab)[0] == "row 1, lanes 1 and 2"
  hold(tab, seesaw(1, 1, 2))
  slide_to_row(tab, 2)
  expect tab.count(css(".outline.blocked")) == 1
  tab.finger_up()
  expect places_shown(tab) == places_in("12 / 23 / 12")
  expect tab.is_visible("A lane can't touch two seesaws in the same row.")
  hold(tab, seesaw(1, 1, 2))
  slide_to_row(tab, 4)
  tab.finger_up()
  expect outcome(tab) == ["row 4, lanes 1 and 2", "L H L, not sorted"]
}

test "a rest, an interrupted hold and a swipe leave a seesaw be, and a tap takes it down" {
  tab = open_on_phone("three", "12 / 23")
  hold(tab, seesaw(1, 1, 2))
  tab.finger_up()
  expect is_untouched(tab, "12 / 23")

  hold(tab, seesaw(1, 1, 2))
  slide_to_row(tab, 3)
  tab.cancel_touch()
  expect is_untouched(tab, "12 / 23")

  tab.finger_down(seesaw(1, 1, 2), 20.0, 20.0)
  before = board_top(tab)
  tab.finger_move(seesaw(1, 1, 2), 20.0, -100.0)
  tab.finger_up()
  expect board_top(tab) < before - 50.0 and is_untouched(tab, "12 / 23")

  tab.tap(seesaw(1, 1, 2))
  expect places_shown(tab) == places_in("/ 23")
}

test "a seesaw that's held at the bottom of the screen scrolls the page to the last row" {
  tab = open_on_phone("jam-two", "12 /".repeat(14))
  hold(tab, seesaw(1, 1, 2))
  expect row_middle(tab, 15) > 800.0
  slide_to(tab, bottom_of_sight(tab) - 5.0)
  wait(4s)
  expect 0.0 < row_middle(tab, 15) < bottom_of_sight(tab)
  tab.finger_up()
  expect places_shown(tab) == places_in("/ 12".repeat(14))
}

fn open_on_phone(level_id: Str, board: Str) -> BrowserTab {
  tab = open_blank_tab(browser: "phone")
  tab.add_touch_screen()
  tab.resize(390, 800)
  tab.set_reduced_motion(true)
  tab.set_frame_rate(10)
  player.visit_with(tab, level_id, board)
  tab
}

fn hold(tab: BrowserTab, target: Str) {
  tab.finger_down(target, 20.0, 20.0)
  wait(1s)
}

// Heights are measured from the top of the window.
fn slide_to(tab: BrowserTab, y: F64) { tab.finger_move(css(".field"), 100.0, y - board_top(tab)) }

fn slide_to_row(tab: BrowserTab, row: Int) { slide_to(tab, row_middle(tab, row)) }

fn board_top(tab: BrowserTab) -> F64 { tab.bounding_box(css(".field")).y }

fn row_middle(tab: BrowserTab, row: Int) -> F64 {
  number = tab.bounding_box("Insert a row above row {row}")
  number.y + number.height / 2.0
}

fn bottom_of_sight(tab: BrowserTab) -> F64 { tab.bounding_box(css(".launch")).y }

fn is_untouched(tab: BrowserTab, board: Str) -> Bool {
  places_shown(tab) == places_in(board)
    and tab.is_disabled("Undo")
    and tab.count(css(".held, .outline")) == 0
}
