// A second tap, after the first has sent the page to the marbles.
import random
import test_tabs { BoundingBox, BrowserTab, becomes_true, css, wait }
import ./player { bring_to, tap_at, touch_at, wind_to_end }
import ./readout {
  board_top, is_untouched, middle_of, peg, places_in, places_shown, seesaw, shows_marbles,
}
import ./samples { full_rack }
import ./setup { open_in_window, open_on_phone }

with test_tabs

test "a second tap on Next failure takes nothing down, and the roll lands in sight" {
  set_time_limit(2m)
  tab = open_after_go()
  spot = bring_to(tab, "Next failure", 250.0)
  tap_at(tab, spot)
  wait(800ms)
  tap_at(tab, spot)
  expect is_untouched(tab, full_rack) and tab.count(css(".peg[aria-pressed=true]")) == 0
  expect tab.is_visible("Defeated by 7 6 5 4 3 2 8 1")
  expect tab.texts(css(".account dd"))[0] == "L L L L L L H L"
  expect becomes_true(15s, () => tab.is_visible("Roll again")) and shows_marbles(tab, 800)
}

test "a tap that's later, or elsewhere, takes a seesaw down" {
  set_time_limit(2m)
  (delay, place) = each((3s, (3, 7, 8)), (1s, (3, 1, 2)))
  tab = open_after_go()
  tap_at(tab, bring_to(tab, "Next failure", 250.0))
  wait(delay)
  tap_at(tab, middle_of(tab, seesaw(place.0, place.1, place.2)))
  expect places_shown(tab) == places_in(full_rack).filter(other => other != place)
}

test "whatever the page has scrolled under a quick second tap, the tap does nothing" {
  set_time_limit(4m)
  (button, height, seed): (Str, Int, u64) = each(
    ("Next failure", 800, 1),
    ("Next failure", 1150, 2),
    ("H L L H: not sorted", 800, 3),
    ("Play", 800, 4),
    ("Roll again", 800, 5),
  )

  tab = open_on_phone("jam-four", "12 34 / 13 24 / 12")
  tab.resize(390, height)
  tab.press("g")
  var rng = random.new(seed), controls_hit = 0
  for _ in 0..10 {
    if rng.below(3) == 0 { tab.press("i") }
    tab.type("Rows rolled", if button == "Play" { "0.5" } else { "4" })
    first = bring_to(tab, button, F64(rng.below(height - 250)))
    (top, old_boxes) = (board_top(tab), tab.bounding_boxes(any_control))
    tap_at(tab, first)
    wait(100ms * (1 + rng.below(18)))

    // It's within 40 pixels of the first, and on a control that wasn't there, if there's one.
    new_boxes = tab.bounding_boxes(any_control)
    spots = List
      .filled_by(30, _ => (first.0 + F64(rng.below(57) - 28), first.1 + F64(rng.below(57) - 28)))
      .filter(spot => spot.1 > 0.0 and not holds(tab.bounding_box(css(".launch")), spot))
    arrival = spots.first_where(spot => {
      at = new_boxes.find_where(box => holds(box, spot)) else return false
      not holds(old_boxes[at], spot) and not holds(old_boxes[at], first)
    })

    if arrival is not none { controls_hit += 1 }
    if arrival is none and (board_top(tab) - top).abs() < 100.0 { continue }
    before = state_of(tab)
    tap_at(tab, arrival else spots[0])
    expect state_of(tab) == before
    expect becomes_true(10s, () => tab.is_visible("Roll again")) and shows_marbles(tab, height)
  }

  expect controls_hit > 0
}

test "a second tap on Prune or Next level, which scroll the page too, does nothing" {
  set_time_limit(2m)
  (level_id, board, button, height): (Str, Str, Str, Int) = each(
    ("four", "12 34 / 13 24 / 23", "Next level", 740),
    ("jam-eight", "12 / 12 / 12" + "/".repeat(17) + "78", "Prune", 800),
  )

  tab = open_on_phone(level_id, board)
  tab.resize(390, height)
  for key in if button == "Prune" { ["i", "g"] } else { ["g", "end"] } { tab.press(key) }
  tab.click("Pause")
  spot = bring_to(tab, button, 10.0)
  tap_at(tab, spot)
  wait(800ms)
  expect tab.bounding_boxes(css(".field button")).any(box => holds(box, spot))
  before = state_of(tab)
  tap_at(tab, spot)
  expect state_of(tab) == before
}

test "only a tap that's within two seconds and 40 pixels is ignored, and it doesn't add to the time" {
  set_time_limit(3m)
  (delay, distance) = each((1900ms, 39.0), (1900ms, 41.0), (2100ms, 0.0))
  tab = open_after_go()
  (x, y) = bring_to(tab, "Next failure", 250.0)
  tap_at(tab, (x + 15.0, y))
  wait(1s)
  tap_at(tab, (x + 15.0, y))
  wait(delay - 1s)
  tap_at(tab, (x + 15.0 - distance, y))
  expect is_untouched(tab, full_rack) == (delay < 2s and distance <= 40.0)
}

test "a mouse's second click does nothing either, though the page scrolls on while it's down" {
  set_time_limit(2m)
  tab = open_after_go()
  tab.resize(390, 560)
  (x, y) = bring_to(tab, "Next failure", 250.0)
  tab.point_at(css("body"), x, y - tab.bounding_box(css("body")).y)
  tab.pointer_down()
  tab.pointer_up()
  wait(600ms)
  expect holds(tab.bounding_box(seesaw(3, 7, 8)), (x, y))
  tab.pointer_down()
  before = board_top(tab)
  wait(7s)
  expect board_top(tab) < before - 100.0
  tab.pointer_up()
  expect is_untouched(tab, full_rack) and tab.count(css(".refused")) == 0
  expect becomes_true(15s, () => tab.is_visible("Roll again")) and shows_marbles(tab, 560)
}

test "a second tap that lands on the slider doesn't stop the roll or wind it on" {
  set_time_limit(2m)
  tab = open_on_phone("eight", "12 / 34")
  tab.tap("Go")
  tab.type("Rows rolled", "3")
  spot = bring_to(tab, "Next failure", 455.0)
  tap_at(tab, spot)
  wait(800ms)
  slider = middle_of(tab, "Rows rolled")
  expect (slider.1 - spot.1).abs() < 40.0
  tap_at(tab, (spot.0, slider.1))
  wait(200ms)
  expect tab.is_visible("Pause") and tab.value("Rows rolled").starts_with("0.")
}

test "a swipe from the same spot scrolls the page, and ends the following" {
  set_time_limit(2m)
  tab = open_after_go()
  spot = bring_to(tab, "Next failure", 250.0)
  tap_at(tab, spot)
  wait(800ms)
  before = board_top(tab)
  touch_at(tab, spot)
  tab.finger_move(css(".field"), spot.0, spot.1 - before + 150.0)
  tab.finger_up()
  left_at = board_top(tab)
  expect left_at > before + 100.0
  expect becomes_true(15s, () => tab.is_visible("Roll again"))
  expect board_top(tab) == left_at and is_untouched(tab, full_rack)
}

test "a finger that rests on the same spot picks the seesaw up, and ends the following" {
  set_time_limit(2m)
  tab = open_after_go()
  tab.resize(390, 560)
  spot = bring_to(tab, "Next failure", 250.0)
  tap_at(tab, spot)
  wait(800ms)
  before = board_top(tab)
  touch_at(tab, spot)
  wait(7s)
  expect tab.count(css(".held")) == 1 and board_top(tab) == before
  tab.finger_up()
  expect is_untouched(tab, full_rack)
}

test "a drag from the same spot hangs a seesaw" {
  set_time_limit(2m)
  tab = open_after_go(board: "13 24 57 68 / 15 26 37 48 / 12 34")
  first = bring_to(tab, "Next failure", 250.0)
  tap_at(tab, first)
  wait(800ms)
  (x, y) = middle_of(tab, peg(3, 8))
  expect (x - first.0).hypot(y - first.1) < 40.0
  touch_at(tab, (x, y))
  tab.finger_move(peg(3, 6), 20.0, 10.0)
  tab.finger_up()
  expect places_shown(tab) == places_in("13 24 57 68 / 15 26 37 48 / 12 34 68")
}

test "a control that's still under the pointer takes a quick second click" {
  set_time_limit(2m)
  tab = open_in_window("eight", "12 /".repeat(18), 1366, 700)
  tab.click("Go")
  tab.click("Slow motion")

  // The results keep their place in the window as the page follows the marbles.
  for (first, second, shown) in [
    (css("#tile-2"), css("#tile-3"), "L L L L L L H H"),
    ("Next failure", "Next failure", "L L L L L H L H"),
  ] {
    tab.type("Rows rolled", "12")
    tab.click("Play")
    wait(3s)
    before = board_top(tab)
    tab.click(first)
    wait(600ms)
    expect board_top(tab) > before + 100.0
    tab.click(second)
    expect tab.texts(css(".account dd"))[0] == shown
  }
}

const any_control = css("button, label, input")

fn holds(box: BoundingBox, spot: (F64, F64)) -> Bool {
  box.overlaps(BoundingBox { x: spot.0, y: spot.1, width: 0.1, height: 0.1 })
}

// All that the page says, and whether the board, a tool or a field has been given the focus.
fn state_of(tab: BrowserTab) -> (Text, Int) {
  (tab.screen(), tab.count(css(".bench :focus, input:focus")))
}

fn open_after_go(board: Str = full_rack) -> BrowserTab {
  tab = open_on_phone("jam-eight", board)
  tab.tap("Go")
  wind_to_end(tab)
  tab
}
