// A second tap, after the first has sent the page to the marbles.
import test_tabs { BrowserTab, becomes_true, css, wait }
import ./audit { places_in, places_shown }
import ./player { board_top, is_untouched, open_on_phone, seesaw, shows_marbles }

with test_tabs

const full_rack = "13 24 57 68 / 15 26 37 48 / 12 34 56 78 / 35 46 / 25 47 / 23 45 67"

test "a second tap on Next failure takes nothing down, and the roll lands in sight" {
  set_time_limit(2m)
  tab = open_after_go()
  spot = bring_to(tab, "Next failure", 250.0)
  tap_at(tab, spot)
  wait(800ms)
  tap_at(tab, spot)
  expect is_untouched(tab, full_rack) and tab.count(css(".peg[aria-pressed=true]")) == 0
  expect tab.is_visible("Defeated by 7 6 5 4 3 2 8 1")
  expect tab.texts(css(".account dd"))[0] == "L L L L L L H L"
  expect becomes_true(15s, () => tab.is_visible("Roll again")) and shows_marbles(tab, 800)
}

test "a tap that's later, or elsewhere, takes a seesaw down" {
  set_time_limit(2m)
  (delay, place) = each((3s, (3, 7, 8)), (1s, (3, 1, 2)))
  tab = open_after_go()
  tap_at(tab, bring_to(tab, "Next failure", 250.0))
  wait(delay)
  tap_at(tab, middle_of(tab, seesaw(place.0, place.1, place.2)))
  expect places_shown(tab) == places_in(full_rack).filter(other => other != place)
}

fn open_after_go() -> BrowserTab {
  tab = open_on_phone("jam-eight", full_rack)
  tab.tap("Go")
  tab.type("Rows rolled", "7")
  tab
}

// Scrolls until the target is this far down the screen, and returns where its middle is.
fn bring_to(tab: BrowserTab, target: Str, y: F64) -> (F64, F64) {
  tab.scroll_by(css(".field"), 0.0, tab.bounding_box(target).y - y)
  wait(3s)
  middle_of(tab, target)
}

fn middle_of(tab: BrowserTab, target: Str) -> (F64, F64) {
  box = tab.bounding_box(target)
  (box.x + box.width / 2.0, box.y + box.height / 2.0)
}

// The spot is on the screen, so this touches whatever is there.
fn touch_at(tab: BrowserTab, spot: (F64, F64)) {
  tab.finger_down(css("body"), spot.0, spot.1 - tab.bounding_box(css("body")).y)
}

fn tap_at(tab: BrowserTab, spot: (F64, F64)) {
  touch_at(tab, spot)
  tab.finger_up()
}
