// A finger on a phone's screen.
import random
import test_tabs { BoundingBox, BrowserTab, css, wait }
import ./audit
import ./player { bring_to, hold, slide_to, slide_to_row, tap_at, touch_at, wind_to_end }
import ./readout {
  Place, board_top, bottom_of_sight, counts_shown, end_of_roll, is_untouched, marks_shown, outcome,
  peg, places_in, places_shown, prune_notice, row_middle, seesaw, weak_mark,
}
import ./samples { full_rack, masterpiece }
import ./setup { open_on_phone, open_with, shelf_with, visit_with }

with test_tabs

test "a finger moves a stuck seesaw, and it stays stuck" {
  tab = open_on_phone("jam-two", "12")
  tab.tap("Go")
  hold(tab, seesaw(1, 1, 2))
  expect tab.count(css(".seesaw.held")) == 1
  slide_to_row(tab, 3)
  tab.finger_up()
  expect places_shown(tab) == places_in("/ / 12") and tab.count(css(".held, .outline")) == 0
  expect outcome(tab) == ["row 3, lanes 1 and 2", "2 1, not sorted"]
  tab.tap("Undo")
  expect places_shown(tab) == places_in("12") and tab.is_disabled("Undo")
  expect outcome(tab) == ["row 1, lanes 1 and 2", "2 1, not sorted"]
}

test "a finger can't drop a seesaw where a lane is taken" {
  tab = open_on_phone("jam-three", "12 / 23 / 12")
  tab.tap("Go")
  tab.tap(css(".tile[aria-label^='H L L']"))
  expect outcome(tab)[0] == "row 1, lanes 1 and 2"
  hold(tab, seesaw(1, 1, 2))
  slide_to_row(tab, 2)
  expect tab.count(css(".outline.blocked")) == 1
  tab.finger_up()
  expect places_shown(tab) == places_in("12 / 23 / 12")
  expect tab.is_visible("A lane can't touch two seesaws in the same row.")
  hold(tab, seesaw(1, 1, 2))
  slide_to_row(tab, 4)
  tab.finger_up()
  expect outcome(tab) == ["row 4, lanes 1 and 2", "L H L, not sorted"]
}

test "a rest, an interrupted hold and a swipe leave a seesaw be, and a tap takes it down" {
  tab = open_on_phone("three", "12 / 23")
  hold(tab, seesaw(1, 1, 2))
  tab.finger_up()
  expect is_untouched(tab, "12 / 23")

  hold(tab, seesaw(1, 1, 2))
  slide_to_row(tab, 3)
  tab.cancel_touch()
  expect is_untouched(tab, "12 / 23")

  tab.finger_down(seesaw(1, 1, 2), 20.0, 20.0)
  before = board_top(tab)
  tab.finger_move(seesaw(1, 1, 2), 20.0, -100.0)
  tab.finger_up()
  expect board_top(tab) < before - 50.0 and is_untouched(tab, "12 / 23")

  tab.tap(seesaw(1, 1, 2))
  expect places_shown(tab) == places_in("/ 23")
}

test "a seesaw that's held at the bottom of the screen scrolls the page to the last row" {
  tab = open_on_phone("jam-two", "12 /".repeat(14))
  hold(tab, seesaw(1, 1, 2))
  expect row_middle(tab, 15) > 800.0
  slide_to(tab, bottom_of_sight(tab) - 5.0)
  wait(4s)
  expect 0.0 < row_middle(tab, 15) < bottom_of_sight(tab)
  tab.finger_up()
  expect places_shown(tab) == places_in("/ 12".repeat(14))
}

test "wherever a finger takes a seesaw, all that follows is the same as with a mouse" {
  set_time_limit(4m)
  (level_id, board, seed): (Str, Str, u64) =
    each(("jam-three", "13 / / 23 / 12", 1), ("jam-six", "15 24 / 13 25 46 / / 12 34 56", 2))

  (phone, desktop) = (open_on_phone(level_id, board), open_with(level_id, board))
  phone.resize(390, 2200)
  desktop.resize(1280, 2200)
  for tab in [phone, desktop] {
    tab.click("Go")
    tab.click(css(":nth-child(1 of .tile.jammed)"))
    wind_to_end(tab)
  }

  var rng = random.new(seed), moves = 0, refusals = 0
  for _ in 0..16 {
    places = places_shown(desktop)
    (from, left, right) = places[rng.below(places.size)]
    row = rng.below(audit.length(places) + 1) + 1
    hold(phone, seesaw(from, left, right))
    slide_to_row(phone, row)
    desktop.point_at(seesaw(from, left, right), 20.0, 12.0)
    desktop.pointer_down()
    desktop.point_at(css(".field"), 100.0, row_middle(desktop, row) - board_top(desktop))
    expect all_that_shows(phone) == all_that_shows(desktop)
    refusals += desktop.count(css(".outline.blocked"))

    phone.finger_up()
    desktop.pointer_up()
    expect all_that_shows(phone) == all_that_shows(desktop)
    if places_shown(phone) != places { moves += 1 }
    _ = audit.audit_page(phone)
  }

  expect moves > 0 and refusals > 0
  for _ in 0..moves {
    for tab in [phone, desktop] { tab.click("Undo") }
    expect all_that_shows(phone) == all_that_shows(desktop)
  }

  expect is_untouched(phone, board)
}

test "in each layout a finger reaches both ends of the longest board, and only the edges scroll" {
  set_time_limit(4m)
  (width, height) = each((390, 800), (320, 568), (800, 390), (1280, 800))
  rest = "/ 34 ".repeat(19)
  tab = open_on_phone("jam-eight", "12 {rest}")
  tab.resize(width, height)
  bottom = bottom_of_sight(tab, window_height: F64(height))
  hold(tab, seesaw(1, 1, 2))
  for (y, row) in [(bottom - 5.0, 20), (5.0, 1)] {
    before = board_top(tab)
    for share in [0.3, 0.7, 0.5] {
      slide_to(tab, bottom * share)
      wait(500ms)
      expect board_top(tab) == before
    }

    slide_to(tab, y)
    wait(8s)
    expect 0.0 < row_middle(tab, row) < bottom
    tab.finger_up()
    expect tab.is_visible(seesaw(row, 1, 2))
    hold(tab, seesaw(row, 1, 2))
  }
}

test "a seesaw that's picked up at the edge of the screen stays put until the finger heads there" {
  set_time_limit(2m)
  board = "12 /".repeat(14)
  tab = open_on_phone("jam-two", board)
  (y, inward) = each((20.0, 12.0), (bottom_of_sight(tab) - 20.0, -12.0))
  tab.scroll_by(css(".field"), 0.0, row_middle(tab, 7) - y)
  wait(1s)
  before = board_top(tab)
  touch_at(tab, (195.0, y + 8.0))
  wait(2s)
  expect tab.count(css(".held")) == 1 and board_top(tab) == before
  slide_to(tab, y + 8.0 + inward)
  wait(1s)
  tab.finger_up()
  expect board_top(tab) == before and is_untouched(tab, board)
}

test "once a touch is interrupted, held or not, it neither moves a seesaw nor scrolls by itself" {
  set_time_limit(4m)
  board = "12 / {"/ 34 ".repeat(12)}"
  tab = open_on_phone("jam-four", board)
  tab.finger_down(seesaw(1, 1, 2), 20.0, 20.0)
  stage = each(0..3)
  if stage > 0 { wait(1s) }
  if stage > 1 { slide_to(tab, bottom_of_sight(tab) - 5.0) }
  interruption = each(0..4)
  match interruption {
    0 => tab.cancel_touch()
    1 => tab.press("escape")
    2 => tab.finger_down(peg(1, 4), 20.0, 10.0, finger: 2)
    else => tab.store(:local, "seesaws.drafts", shelf_with("jam-four", "{board} / 12"))
  }

  (places, before) = (places_shown(tab), board_top(tab))
  wait(1s)
  expect tab.count(css(".held, .outline")) == 0 and board_top(tab) == before
  if interruption != 0 { tab.finger_up() }
  expect places_shown(tab) == places and tab.is_disabled("Undo")
}

test "a swipe from a seesaw never picks it up, whichever way it sets off and however long it lasts" {
  tab = open_on_phone("three", "12 / 23")
  (x, y) = each((20.0, -40.0), (80.0, 20.0), (32.0, 20.0))
  tab.finger_down(seesaw(1, 1, 2), 20.0, 20.0)
  tab.finger_move(seesaw(1, 1, 2), x, y)
  wait(1s)
  expect tab.count(css(".held")) == 0
  slide_to_row(tab, 3)
  tab.finger_up()
  expect is_untouched(tab, "12 / 23")
}

test "a tap on a weak mark rolls a pattern, and a tap on its seesaw takes that down" {
  set_time_limit(2m)
  tab = open_on_phone("eight", full_rack)
  tab.tap("Inspect")
  expect counts_shown(tab) == "256 81 36 20 15 12 9" and tab.count(css(".mark")) == 0

  visit_with(tab, "jam-eight", full_rack)
  tab.tap("Inspect")
  expect counts_shown(tab) == "256|256 81|189 36|108 20|68 15|48 12|37 9|27"
  expect marks_shown(tab)
    == audit.labels("8 8 8 8 18 18 18 18 15 39 39 15 48 48 10 10 12 48 12")
      .map(count => "weak {count}")
  for (row, left, right) in places_in(full_rack) {
    tab.tap(weak_mark(row, left, right))
    expect outcome(tab)[0] == audit.place_name((row, left, right))
  }

  expect is_untouched(tab, full_rack)
  tab.tap(seesaw(6, 4, 5))
  expect places_shown(tab) == places_in(full_rack).filter(place => place != (6, 4, 5))
}

test "the page keeps still while a weak mark's pattern rolls, and follows it on Play" {
  set_time_limit(2m)
  tab = open_on_phone("jam-eight", full_rack)
  tab.tap("Inspect")
  tab.scroll_by(css(".field"), 0.0, row_middle(tab, 6) - 200.0)
  wait(1s)
  tab.tap(weak_mark(6, 4, 5))
  before = board_top(tab)
  wait(2s)
  expect before < -100.0 and board_top(tab) == before
  tab.tap("Pause")
  tab.tap("Play")
  wait(1s)
  expect 0.0 < tab.bounding_box(css(".marbles")).y < bottom_of_sight(tab)
}

test "on a phone, Inspect's figures can be read, and are clear of each other and of the game" {
  set_time_limit(3m)

  // The last has 20 rows, so its goal is just above the landed marbles.
  (board, row) = each((full_rack, 4), ("18 23 / 67", 2), ("/".repeat(18) + "12 78 / 34", 20))
  tab = open_on_phone("jam-eight", board)
  tab.resize(each(360, 390), 800)
  tab.tap("Inspect")
  tab.tap("Go")
  tab.type("Rows rolled", each("0", end_of_roll(tab)))
  tab.tap(peg(row, 1))
  expect tab.count(css(".preview")) > 0 and not tab.overflows_horizontally(css("html"))

  field = tab.bounding_box(css(".field"))
  figures =
    tab.bounding_boxes(css(".count > .backing, .goal rect, .preview > .backing, .mark rect"))
  pieces = tab.bounding_boxes(css(".marble, .grip"))
  for at, figure in figures {
    expect field.x <= figure.x and figure.x + figure.width <= field.x + field.width
    expect not (figures[..at] + pieces).any(other => other.overlaps(figure))
  }

  for text in tab.bounding_boxes(css(".count text, .preview text, .mark text")) {
    expect text.height >= 11.0
    expect figures.any(
      box => box.overlaps(text) and box.x <= text.x and text.x + text.width <= box.x + box.width
    )
  }

  // A mark's button may touch its seesaw's, to within the browser's rounding.
  buttons = tab.bounding_boxes(css(".grip, .peg"))
  for pick in if board == full_rack { tab.bounding_boxes(css(".pick")) } else { [] } {
    inside = BoundingBox { ..pick, y: pick.y + 0.1, height: pick.height - 0.2 }
    expect not buttons.any(button => button.overlaps(inside))
  }
}

test "a tap on Prune shortens the longest board, and what it says is in sight" {
  set_time_limit(3m)
  tab = open_on_phone("jam-eight", masterpiece + " / 15 26 37 48".repeat(12))
  tab.set_reduced_motion(each(true, false))
  tab.tap("Inspect")

  // A hunt's tiles make room for the button to be at the top of the screen.
  has_tiles = each(false, true)
  if has_tiles {
    for button in ["Go", "Pause"] { tab.tap(button) }
  }

  tap_prune_at(tab, if has_tiles { 5.0 } else { bottom_of_sight(tab) - 40.0 })
  expect places_shown(tab) == places_in(masterpiece) and shows_notice(tab, "Pruned 48 seesaws.")
  tab.tap("Go")
  expect tab.is_visible("1,000 points")
}

test "Go's bar doesn't hide what Prune says, when the board is as long as it was" {
  tab = open_on_phone("three", "12 / 12 / / / / 23")
  tab.tap("Inspect")
  tap_prune_at(tab, bottom_of_sight(tab) - 30.0)
  expect shows_notice(tab, "Pruned 1 seesaw.")
}

// The button has to get this far down the screen, or the test wouldn't be trying an edge.
fn tap_prune_at(tab: BrowserTab, y: F64) {
  spot = bring_to(tab, "Prune", y)
  expect (tab.bounding_box("Prune").y - y).abs() < 2.0
  tap_at(tab, spot)
  wait(2s)
}

fn shows_notice(tab: BrowserTab, words: Str) -> Bool {
  notice = tab.bounding_box(css(".pruned"))
  prune_notice(tab) == words and 0.0 <= notice.y <= bottom_of_sight(tab) - notice.height
}

// The board, the outline, the hint, the verdict, the roll and the tools that can be used.
fn all_that_shows(tab: BrowserTab) -> (List<Place>, List<Text>) {
  var lines = tab.texts(css(".hint, .verdict, .account, .tools :enabled"))
  for outline in [".outline.blocked", ".outline:not(.blocked)"] {
    if tab.count(css(outline)) > 0 {
      lines.push("{outline} {tab.attribute(css(outline), "d") else ""}")
    }
  }

  (places_shown(tab), lines)
}

test "a finger keeps its seesaw while another comes down off the board and lifts again" {
  tab = open_on_phone("three", "12 / 23")
  hold(tab, seesaw(1, 1, 2))
  tab.finger_down(css(".hint"), 20.0, 5.0, finger: 2)
  tab.finger_up(finger: 2)
  expect tab.count(css(".held")) == 1
  slide_to_row(tab, 3)
  tab.finger_up()
  expect places_shown(tab) == places_in("/ 23 / 12")
}
