// Where the page is when a roll that it's following ends.
import random
import test_tabs { css, wait }
import ./levels { all_levels }
import ./player { wait_for_landing }
import ./readout { marbles_drawn, shows_marbles }
import ./setup { open_in_window }

with test_tabs

test "on a board that's far short of par, the marbles land in sight, and do so again" {
  set_time_limit(3m)
  (level_id, board, width, height, inspects, landing): (Str, Str, Int, Int, Bool, Str) = each(
    ("jam-eight", "12 34 56 78", 1366, 650, true, "6 7 4 5 3 8 1 2"),
    ("jam-eight", "", 1400, 900, true, "7 6 5 4 3 2 8 1"),
    ("neighbors", "12 34", 667, 375, false, "3 4 2 5 1"),
    ("jam-five", "12 34", 375, 553, true, "3 4 2 5 1"),
  )

  tab = open_in_window(level_id, board, width, height)
  if inspects { tab.click("Inspect") }
  for button in ["Go", "Roll again"] {
    tab.click(button)
    wait_for_landing(tab)
    expect marbles_drawn(tab) == landing
    expect shows_marbles(tab, height)
  }
}

test "in each layout, a roll that's followed ends with its marbles in sight, on any board" {
  set_time_limit(4m)
  (width, height) = each((375, 553), (667, 375), (800, 375), (1366, 650))
  var rng = random.new(u64(width))
  for length in 0..5 {
    level = all_levels[rng.below(all_levels.size)]
    par_rows = level.par.split('/').list()

    // A board that passes makes Go's bar taller.
    board = match length {
      0 => ""
      1 => par_rows[0]
      2 => par_rows[..rng.below(par_rows.size)].join("/")
      3 => level.par
      else => level.par + "/".repeat(20 - par_rows.size) + "12"
    }

    tab = open_in_window(level.id, board, width, height)
    tab.set_reduced_motion(rng.below(2) == 0)
    tab.set_frame_rate(4)
    if rng.below(2) == 0 { tab.press("i") }
    for key in ["g", "s"] {
      tab.press(key)

      // Switching Inspect moves the tray, perhaps while the marbles are falling into it.
      if rng.below(2) == 0 {
        wait(500ms)
        if tab.is_visible("Pause") { tab.press("i") }
      }

      wait_for_landing(tab)
      expect shows_marbles(tab, height)
    }

    tab.close()
  }
}

test "a roll that the player has scrolled away from lands without taking the page with it" {
  set_time_limit(2m)
  tab = open_in_window("jam-eight", "12 34 56 78", 1366, 650)
  for key in ["i", "g"] { tab.press(key) }
  wait(each(500ms, 1600ms, 2800ms))
  tab.press("home")
  wait_for_landing(tab)
  expect tab.bounding_box(css(".game")).y == 0.0
}
