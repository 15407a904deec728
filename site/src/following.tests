// When the page follows the marbles, and where it is when they land. What a second tap does to the
// following is in second_taps.tests.
import random
import test_tabs { BrowserTab, css, wait }
import ./levels { all_levels }
import ./player { wait_for_landing, wind_to_end }
import ./readout {
  board_top, bottom_of_sight, marbles_drawn, outcome, page_top, peg, row_middle, seesaw,
  shows_marbles, weak_mark,
}
import ./samples { full_rack }
import ./setup { open_in_window, open_on_phone }

with test_tabs

test "on a board that's far short of par, the marbles land in sight, and do so again" {
  set_time_limit(3m)
  (level_id, board, width, height, inspects, landing): (Str, Str, Int, Int, Bool, Str) = each(
    ("jam-eight", "12 34 56 78", 1366, 650, true, "6 7 4 5 3 8 1 2"),
    ("jam-eight", "", 1400, 900, true, "7 6 5 4 3 2 8 1"),
    ("neighbors", "12 34", 667, 375, false, "3 4 2 5 1"),
    ("jam-five", "12 34", 375, 553, true, "3 4 2 5 1"),
  )

  tab = open_in_window(level_id, board, width, height)
  if inspects { tab.click("Inspect") }
  for button in ["Go", "Roll again"] {
    tab.click(button)
    wait_for_landing(tab)
    expect marbles_drawn(tab) == landing
    expect shows_marbles(tab, height)
  }
}

test "in each layout, a roll that's followed ends with its marbles in sight, on any board" {
  set_time_limit(4m)
  (width, height) = each((375, 553), (667, 375), (800, 375), (1366, 650))
  var rng = random.new(u64(width))
  for length in 0..5 {
    level = all_levels[rng.below(all_levels.size)]
    par_rows = level.par.split('/').list()

    // A board that passes makes Go's bar taller.
    board = match length {
      0 => ""
      1 => par_rows[0]
      2 => par_rows[..rng.below(par_rows.size)].join("/")
      3 => level.par
      else => level.par + "/".repeat(20 - par_rows.size) + "12"
    }

    tab = open_in_window(level.id, board, width, height)
    tab.set_reduced_motion(rng.below(2) == 0)
    tab.set_frame_rate(4)
    if rng.below(2) == 0 { tab.press("i") }
    for key in ["g", "s"] {
      tab.press(key)

      // Switching Inspect moves the tray, perhaps while the marbles are falling into it.
      if rng.below(2) == 0 {
        wait(500ms)
        if tab.is_visible("Pause") { tab.press("i") }
      }

      wait_for_landing(tab)
      expect shows_marbles(tab, height)
    }

    tab.close()
  }
}

test "a roll that the player has scrolled away from lands without taking the page with it" {
  set_time_limit(2m)
  tab = open_in_window("jam-eight", "12 34 56 78", 1366, 650)
  for key in ["i", "g"] { tab.press(key) }
  wait(each(500ms, 1600ms, 2800ms))
  tab.press("home")
  wait_for_landing(tab)
  expect tab.bounding_box(css(".game")).y == 0.0
}

test "on a phone the widest board fits, and the page follows the marbles down to the tray" {
  set_time_limit(2m)
  tab = open_in_window("eight", "13 24 57 68 / 15 26 37 48 / 12 34 56 78 / 35 46 / 25 47", 360, 700)
  tab.click("Go")
  wait(10s)
  expect not tab.overflows_horizontally(css("html"))
  marble = tab.bounding_box(css(".marble", text: "8"))
  expect 0.0 < marble.y and marble.y + marble.height < tab.bounding_box(css(".launch")).y
}

// Starts a slow roll with a key, and waits until it has taken the top of the page out of sight.
fn roll_down_a_long_board() -> BrowserTab {
  tab = open_in_window("eight", "12 /".repeat(18), 1280, 500)
  tab.press("g")
  wait(7s)
  expect page_top(tab) < 0.0
  tab
}

test "the page stays where the Home key takes it, though the marbles roll on" {
  set_time_limit(2m)
  tab = roll_down_a_long_board()
  tab.press("home")
  wait(4s)
  expect page_top(tab) == 0.0 and tab.is_visible("Pause")
}

type Distraction = wheel | page_up | arrow | tab_key | board_keys | first_peg

test "once the player scrolls or starts on the board, the page keeps still until the next roll" {
  set_time_limit(4m)
  tab = roll_down_a_long_board()
  match Distraction.all[each(0..Distraction.all.size)] {
    :wheel => tab.scroll_by(peg(4, 5), 0.0, -50.0)
    :page_up => tab.press("pageup")
    :arrow => tab.press("up")
    :tab_key => tab.press("tab")
    :board_keys => tab.press_in(peg(4, 5), "up")
    :first_peg => tab.click(peg(4, 5))
  }

  wait(500ms)
  left_at = page_top(tab)
  wait(3s)
  expect page_top(tab) == left_at and tab.is_visible("Pause")
  tab.click("Shuffle")
  wait(6s)
  expect page_top(tab) < left_at
}

test "the page goes on following the marbles when their pace is changed" {
  set_time_limit(2m)
  tab = roll_down_a_long_board()
  tab.click("Slow motion")
  left_at = page_top(tab)
  wait(2s)
  expect page_top(tab) < left_at
}

test "the page goes on following when a dialog or a seesaw takes an arrow key for itself" {
  set_time_limit(2m)
  tab = roll_down_a_long_board()
  if each(true, false) {
    tab.press_in("How to play", "enter")
    tab.press("down")
  } else {
    tab.press_in(seesaw(4, 1, 2), "shift+up")
  }

  wait(2s)
  left_at = page_top(tab)
  wait(3s)
  expect page_top(tab) < left_at and tab.is_visible("Pause")
}

test "a roll that's wound to its end leaves the page where it is, until it's rolled again" {
  set_time_limit(2m)
  tab = roll_down_a_long_board()
  tab.click("Pause")
  left_at = page_top(tab)
  wind_to_end(tab)
  wait(1s)
  expect outcome(tab) == ["6 7 5 4 3 2 8 1, not sorted"]
  expect page_top(tab) == left_at and tab.bounding_box(css(".marbles")).y > 500.0
  tab.click("Roll again")
  wait_for_landing(tab)
  expect shows_marbles(tab, 500)
}

test "the page keeps still while a weak mark's pattern rolls, and follows it on Play" {
  set_time_limit(2m)
  tab = open_on_phone("jam-eight", full_rack)
  tab.tap("Inspect")
  tab.scroll_by(css(".field"), 0.0, row_middle(tab, 6) - 200.0)
  wait(1s)
  tab.tap(weak_mark(6, 4, 5))
  before = board_top(tab)
  wait(2s)
  expect before < -100.0 and board_top(tab) == before
  tab.tap("Pause")
  tab.tap("Play")
  wait(1s)
  expect 0.0 < tab.bounding_box(css(".marbles")).y < bottom_of_sight(tab)
}
