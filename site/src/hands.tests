// What two taps, or a drag, do to the board.
import random
import test_tabs { BrowserTab, css, open_tab }
import ./audit
import ./player { hang, hold, slide_to_row, wind_to_end }
import ./readout {
  Place, board_top, is_untouched, outcome, peg, places_in, places_shown, row_middle, seesaw,
  shows_board,
}
import ./setup { open_on_phone, open_with }

with test_tabs

test "two pegs make a seesaw, in either order, and a tap takes it down" {
  tab = open_tab("/")
  hang(tab, 3, 3, 1)
  expect shows_board(tab, [(1, 1, 2), (2, 2, 3), (3, 1, 3)])
  tab.click(seesaw(2, 2, 3))
  expect shows_board(tab, [(1, 1, 2), (3, 1, 3)])
}

test "a peg in another row starts the seesaw over" {
  tab = open_tab("/")
  tab.click(peg(3, 1))
  hang(tab, 4, 2, 3)
  expect shows_board(tab, [(1, 1, 2), (2, 2, 3), (4, 2, 3)])
}

test "a half-hung seesaw is dropped by its own peg, by Escape, or by any change" {
  tab = open_tab("/")
  tab.click(peg(3, 1))
  expect tab.is_visible("Now pick another peg in row 3.")
  match each(0..3) {
    0 => tab.click(peg(3, 1))
    1 => tab.press("escape")
    else => tab.click("Clear")
  }

  expect not tab.is_visible("Now pick another peg in row 3.")
}

test "a drag hangs a seesaw, and another slides it to a new row" {
  tab = open_tab("/")
  tab.drag(peg(3, 3), peg(3, 1))
  expect shows_board(tab, [(1, 1, 2), (2, 2, 3), (3, 1, 3)])
  tab.drag(seesaw(1, 1, 2), peg(4, 1))
  expect shows_board(tab, [(2, 2, 3), (3, 1, 3), (4, 1, 2)])
  tab.click(seesaw(2, 2, 3))
  expect shows_board(tab, [(3, 1, 3), (4, 1, 2)])
}

test "a seesaw can't be dropped where a lane is taken" {
  tab = open_tab("/")
  tab.point_at(seesaw(1, 1, 2), 20.0, 20.0)
  tab.pointer_down()
  tab.point_at(seesaw(2, 2, 3), 20.0, 20.0)
  expect tab.count(css(".outline.blocked")) == 1
  tab.pointer_up()
  expect shows_board(tab, [(1, 1, 2), (2, 2, 3)])
  expect tab.is_visible("A lane can't touch two seesaws in the same row.")
}

test "a finger can't drop a seesaw where a lane is taken" {
  tab = open_on_phone("jam-three", "12 / 23 / 12")
  tab.tap("Go")
  tab.tap(css(".tile[aria-label^='H L L']"))
  expect outcome(tab)[0] == "row 1, lanes 1 and 2"
  hold(tab, seesaw(1, 1, 2))
  slide_to_row(tab, 2)
  expect tab.count(css(".outline.blocked")) == 1
  tab.finger_up()
  expect places_shown(tab) == places_in("12 / 23 / 12")
  expect tab.is_visible("A lane can't touch two seesaws in the same row.")
  hold(tab, seesaw(1, 1, 2))
  slide_to_row(tab, 4)
  tab.finger_up()
  expect outcome(tab) == ["row 4, lanes 1 and 2", "L H L, not sorted"]
}

test "wherever a finger takes a seesaw, all that follows is the same as with a mouse" {
  set_time_limit(4m)
  (level_id, board, seed): (Str, Str, u64) =
    each(("jam-three", "13 / / 23 / 12", 1), ("jam-six", "15 24 / 13 25 46 / / 12 34 56", 2))

  (phone, desktop) = (open_on_phone(level_id, board), open_with(level_id, board))
  phone.resize(390, 2200)
  desktop.resize(1280, 2200)
  for tab in [phone, desktop] {
    tab.click("Go")
    tab.click(css(":nth-child(1 of .tile.jammed)"))
    wind_to_end(tab)
  }

  var rng = random.new(seed), moves = 0, refusals = 0
  for _ in 0..16 {
    places = places_shown(desktop)
    (from, left, right) = places[rng.below(places.size)]
    row = rng.below(audit.length(places) + 1) + 1
    hold(phone, seesaw(from, left, right))
    slide_to_row(phone, row)
    desktop.point_at(seesaw(from, left, right), 20.0, 12.0)
    desktop.pointer_down()
    desktop.point_at(css(".field"), 100.0, row_middle(desktop, row) - board_top(desktop))
    expect all_that_shows(phone) == all_that_shows(desktop)
    refusals += desktop.count(css(".outline.blocked"))

    phone.finger_up()
    desktop.pointer_up()
    expect all_that_shows(phone) == all_that_shows(desktop)
    if places_shown(phone) != places { moves += 1 }
    _ = audit.audit_page(phone)
  }

  expect moves > 0 and refusals > 0
  for _ in 0..moves {
    for tab in [phone, desktop] { tab.click("Undo") }
    expect all_that_shows(phone) == all_that_shows(desktop)
  }

  expect is_untouched(phone, board)
}

// The board, the outline, the hint, the verdict, the roll and the tools that can be used.
fn all_that_shows(tab: BrowserTab) -> (List<Place>, List<Text>) {
  var lines = tab.texts(css(".hint, .verdict, .account, .tools :enabled"))
  for outline in [".outline.blocked", ".outline:not(.blocked)"] {
    if tab.count(css(outline)) > 0 {
      lines.push("{outline} {tab.attribute(css(outline), "d") else ""}")
    }
  }

  (places_shown(tab), lines)
}
