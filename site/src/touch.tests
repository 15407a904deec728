// A finger on a phone's screen.
import test_tabs { BoundingBox, BrowserTab, css, wait }
import ./audit
import ./player { bring_to, tap_at }
import ./readout {
  bottom_of_sight, counts_shown, end_of_roll, is_untouched, marks_shown, outcome, peg, places_in,
  places_shown, prune_notice, seesaw, weak_mark,
}
import ./samples { full_rack, masterpiece }
import ./setup { open_on_phone, visit_with }

with test_tabs

test "a tap on a weak mark rolls a pattern, and a tap on its seesaw takes that down" {
  set_time_limit(2m)
  tab = open_on_phone("eight", full_rack)
  tab.tap("Inspect")
  expect counts_shown(tab) == "256 81 36 20 15 12 9" and tab.count(css(".mark")) == 0

  visit_with(tab, "jam-eight", full_rack)
  tab.tap("Inspect")
  expect counts_shown(tab) == "256|256 81|189 36|108 20|68 15|48 12|37 9|27"
  expect marks_shown(tab)
    == audit.labels("8 8 8 8 18 18 18 18 15 39 39 15 48 48 10 10 12 48 12")
      .map(count => "weak {count}")
  for (row, left, right) in places_in(full_rack) {
    tab.tap(weak_mark(row, left, right))
    expect outcome(tab)[0] == audit.place_name((row, left, right))
  }

  expect is_untouched(tab, full_rack)
  tab.tap(seesaw(6, 4, 5))
  expect places_shown(tab) == places_in(full_rack).filter(place => place != (6, 4, 5))
}

test "on a phone, Inspect's figures can be read, and are clear of each other and of the game" {
  set_time_limit(3m)

  // The last has 20 rows, so its goal is just above the landed marbles.
  (board, row) = each((full_rack, 4), ("18 23 / 67", 2), ("/".repeat(18) + "12 78 / 34", 20))
  tab = open_on_phone("jam-eight", board)
  tab.resize(each(360, 390), 800)
  tab.tap("Inspect")
  tab.tap("Go")
  tab.type("Rows rolled", each("0", end_of_roll(tab)))
  tab.tap(peg(row, 1))
  expect tab.count(css(".preview")) > 0 and not tab.overflows_horizontally(css("html"))

  field = tab.bounding_box(css(".field"))
  figures =
    tab.bounding_boxes(css(".count > .backing, .goal rect, .preview > .backing, .mark rect"))
  pieces = tab.bounding_boxes(css(".marble, .grip"))
  for at, figure in figures {
    expect field.x <= figure.x and figure.x + figure.width <= field.x + field.width
    expect not (figures[..at] + pieces).any(other => other.overlaps(figure))
  }

  for text in tab.bounding_boxes(css(".count text, .preview text, .mark text")) {
    expect text.height >= 11.0
    expect figures.any(
      box => box.overlaps(text) and box.x <= text.x and text.x + text.width <= box.x + box.width
    )
  }

  // A mark's button may touch its seesaw's, to within the browser's rounding.
  buttons = tab.bounding_boxes(css(".grip, .peg"))
  for pick in if board == full_rack { tab.bounding_boxes(css(".pick")) } else { [] } {
    inside = BoundingBox { ..pick, y: pick.y + 0.1, height: pick.height - 0.2 }
    expect not buttons.any(button => button.overlaps(inside))
  }
}

test "a tap on Prune shortens the longest board, and what it says is in sight" {
  set_time_limit(3m)
  tab = open_on_phone("jam-eight", masterpiece + " / 15 26 37 48".repeat(12))
  tab.set_reduced_motion(each(true, false))
  tab.tap("Inspect")

  // A hunt's tiles make room for the button to be at the top of the screen.
  has_tiles = each(false, true)
  if has_tiles {
    for button in ["Go", "Pause"] { tab.tap(button) }
  }

  tap_prune_at(tab, if has_tiles { 5.0 } else { bottom_of_sight(tab) - 40.0 })
  expect places_shown(tab) == places_in(masterpiece) and shows_notice(tab, "Pruned 48 seesaws.")
  tab.tap("Go")
  expect tab.is_visible("1,000 points")
}

test "Go's bar doesn't hide what Prune says, when the board is as long as it was" {
  tab = open_on_phone("three", "12 / 12 / / / / 23")
  tab.tap("Inspect")
  tap_prune_at(tab, bottom_of_sight(tab) - 30.0)
  expect shows_notice(tab, "Pruned 1 seesaw.")
}

// The button has to get this far down the screen, or the test wouldn't be trying an edge.
fn tap_prune_at(tab: BrowserTab, y: F64) {
  spot = bring_to(tab, "Prune", y)
  expect (tab.bounding_box("Prune").y - y).abs() < 2.0
  tap_at(tab, spot)
  wait(2s)
}

fn shows_notice(tab: BrowserTab, words: Str) -> Bool {
  notice = tab.bounding_box(css(".pruned"))
  prune_notice(tab) == words and 0.0 <= notice.y <= bottom_of_sight(tab) - notice.height
}
