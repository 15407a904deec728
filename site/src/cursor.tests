import test_tabs { BrowserTab, css, open_tab }
import ./audit
import ./readout { peg, places_in, seesaw, shows_board }
import ./setup { open_in_window, open_with }

with test_tabs

test "the keys alone hang a seesaw and take it down, and the focus is never lost" {
  tab = open_tab("/")
  tab.focus(seesaw(1, 1, 2))
  for key in ["down", "down", "enter", "left", "enter"] { tab.press(key) }
  expect shows_board(tab, [(1, 1, 2), (2, 2, 3), (3, 1, 2)]) and tab.is_focused(seesaw(3, 1, 2))
  tab.press("enter")
  expect shows_board(tab, [(1, 1, 2), (2, 2, 3)]) and tab.is_focused(peg(3, 1))
  expect tab.count(css(`.field [tabindex="0"]`)) == 1
}

test "the arrows stop at the edges" {
  tab = open_tab("/")
  tab.focus(seesaw(1, 1, 2))
  for key in ["up", "left", "left"] { tab.press(key) }
  expect tab.is_focused("Insert a row above row 1")
  for _ in 0..5 {
    tab.press("down")
    tab.press("right")
  }

  expect tab.is_focused(peg(4, 3))
}

test "the keys take any seesaw to each row that has room for it, and the jam stays with its own" {
  board = "14 23 / 12 / 34 / 13 24 / / 23"
  var others = places_in(board)
  var moved = others.remove(each(0..7))
  tab = open_with("jam-four", board)
  tab.press("s")
  jam = tab.texts(css(".account .jam"))
  expect jam.size == 1
  is_stuck = jam == [audit.place_name(moved)]
  (_, left, right) = copy moved
  free_rows =
    List.filled_by(20, at => at + 1).filter(row => audit.has_room(others, (row, left, right)))

  // It goes to the bottom and then to the top, with one press too many at each.
  down = free_rows.filter(row => row > moved.0) + [20]
  up = free_rows.reversed()[1..] + [free_rows[0]]
  tab.focus(seesaw(moved.0, left, right))
  for (key, rows) in [("shift+down", down), ("shift+up", up)] {
    for row in rows {
      tab.press(key)
      moved.0 = row
      expect shows_board(tab, others + [moved]) and tab.is_focused(seesaw(row, left, right))
      expect tab.texts(css(".account .jam"))
        == if is_stuck { [audit.place_name(moved)] } else { jam }
    }

    expect tab.is_visible("There's no room for this seesaw any further that way.")
    _ = audit.audit_page(tab)
  }
}

const long_board = "12 /".repeat(19)

// It's inside the window, and the bar that Go is in doesn't cover it.
fn focus_is_in_sight(tab: BrowserTab, window_height: Int) -> Bool {
  focused = tab.bounding_box(css(":focus"))
  is_covered =
    tab.count(css(".launch :focus")) == 0 and focused.overlaps(tab.bounding_box(css(".launch")))
  middle = focused.y + focused.height / 2.0
  0.0 < middle < F64(window_height) and not is_covered
}

test "in a narrow window, the arrows don't take the focus behind Go" {
  set_time_limit(2m)
  tab = open_in_window("jam-eight", long_board, 640, 700)
  tab.focus(peg(1, 3))
  for _ in 0..19 {
    tab.press("down")
    expect focus_is_in_sight(tab, 700)
  }
}

test "in each layout, whatever the keys go to is in sight" {
  set_time_limit(4m)
  (width, height) = each((1280, 560), (900, 560), (640, 700), (360, 700))
  tab = open_in_window("jam-eight", long_board, width, height)
  tab.click("Go")
  tab.click("Pause")

  // Through the controls to the last row of tiles and back, and then down the board and back.
  tab.focus(peg(1, 3))
  for (key, times) in [
    ("tab", 7), ("down", 15), ("up", 15), ("shift+tab", 7), ("down", 19), ("up", 19),
  ] {
    for _ in 0..times {
      tab.press(key)
      expect focus_is_in_sight(tab, height)
    }
  }

  expect tab.is_focused(peg(1, 3))
}

test "switching Inspect by its key keeps the focus in sight, though the board's length changes" {
  set_time_limit(2m)
  tab = open_in_window("jam-eight", long_board, each(1280, 360), 700)
  tab.focus(peg(14, 3))
  for _ in 0..2 {
    tab.press("i")
    expect tab.is_focused(peg(14, 3)) and focus_is_in_sight(tab, 700)
  }
}

test "P keeps the focus on the board and in sight, though its seesaw and its row have gone" {
  set_time_limit(2m)
  tab = open_in_window("jam-eight", long_board, each(1280, 360), 700)
  tab.press("i")
  tab.focus(seesaw(14, 1, 2))
  tab.press("p")
  expect shows_board(tab, [(1, 1, 2), (2, 1, 2)])
  expect tab.count(css(".field :focus")) == 1 and focus_is_in_sight(tab, 700)
}

test "the keys go on working once Enter has pressed Prune, and so disabled it" {
  set_time_limit(2m)
  tab = open_in_window("jam-eight", long_board, each(1280, 360), 700)
  tab.press("i")
  tab.press_in("Prune", "enter")
  expect tab.is_disabled("Prune") and 0.0 < tab.bounding_box(css(".pruned")).y < 700.0
  tab.press("control+z")
  expect tab.count(css(".seesaw")) == 19
}
