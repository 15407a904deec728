// Where the page is when a roll that it's following ends.
import test_tabs { BrowserTab, becomes_true }
import ./player { marbles_drawn, shows_marbles }

with test_tabs

test "on a board that's far short of par, the marbles land in sight, and do so again" {
  set_time_limit(3m)
  (level_id, board, width, height, inspects, landing): (Str, Str, Int, Int, Bool, Str) = each(
    ("jam-eight", "12 34 56 78", 1366, 650, true, "6 7 4 5 3 8 1 2"),
    ("jam-eight", "", 1400, 900, true, "7 6 5 4 3 2 8 1"),
    ("neighbors", "12 34", 667, 375, false, "3 4 2 5 1"),
    ("jam-five", "12 34", 375, 553, true, "3 4 2 5 1"),
  )

  tab = open_in_window(level_id, board, width, height)
  if inspects { tab.click("Inspect") }
  for button in ["Go", "Roll again"] {
    tab.click(button)
    wait_for_landing(tab)
    expect marbles_drawn(tab) == landing
    expect shows_marbles(tab, height)
  }
}

fn open_in_window(level_id: Str, board: Str, width: Int, height: Int) -> BrowserTab {
  tab = player.open_with(level_id, board)
  tab.resize(width, height)
  tab.set_reduced_motion(true)
  tab.set_frame_rate(10)
  tab
}

fn wait_for_landing(tab: BrowserTab) {
  expect becomes_true(40s, () => tab.is_visible("Roll again"))
}
