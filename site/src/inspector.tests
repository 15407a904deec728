import test_tabs { BoundingBox, BrowserTab, css, open_tab }
import ./audit
import ./player { hang, open_level, wind_to_end }
import ./readout {
  counts_shown, end_of_roll, is_untouched, marks_shown, note_on, outcome, peg, places_in,
  places_shown, previews_shown, seesaw, shows_board, weak_mark,
}
import ./samples { cluttered, full_rack }
import ./setup { open_inspecting, open_on_phone, open_with, visit_with }

with test_tabs

test "the counts follow each change, and meeting the goal wins nothing without Go" {
  tab = open_inspecting("three", "12 / 23")
  expect counts_shown(tab) == "8 6 5" and tab.texts(css(".goal")) == ["goal 4"]
  expect marks_shown(tab) == ["-", "-"]
  hang(tab, 3, 1, 3)
  expect counts_shown(tab) == "8 6 5 5" and marks_shown(tab) == ["-", "-", "idle"]
  tab.click("Undo")
  hang(tab, 3, 1, 2)
  expect counts_shown(tab) == "8 6 5 4" and tab.texts(css(".goal")) == ["goal 4 ✓"]
  expect tab.texts(css(".total")) == ["0 / 51 stars"] and marks_shown(tab) == ["-", "-", "-"]
  tab.click("Go")
  expect tab.texts(css(".total")) == ["3 / 51 stars"]
}

test "a level with jams has two counts in each place, and its goal is for the second" {
  tab = open_inspecting("jam-two", "")
  expect counts_shown(tab) == "4|4" and tab.texts(css(".goal")) == ["goal 3"]
  hang(tab, 1, 1, 2)
  expect counts_shown(tab) == "4|4 3|4" and tab.texts(css(".goal")) == ["goal 3"]
  expect tab.texts(css("[aria-label=Counts] li")) == [
    "At the top: 4 patterns with nothing stuck, and 4 with at most one seesaw stuck.",
    "After row 1: 3 patterns with nothing stuck, and 4 with at most one seesaw stuck. The goal of 3 isn't met.",
  ]

  hang(tab, 2, 1, 2)
  expect counts_shown(tab) == "4|4 3|4 3|3" and tab.texts(css(".goal")) == ["goal 3 ✓"]
}

test "the counts follow Restore and another tab" {
  tab = open_inspecting("three", "12 / 23 / 12")
  tab.click("Go")
  tab.click("Clear")
  expect counts_shown(tab) == "8"
  tab.click("Restore")
  expect counts_shown(tab) == "8 6 5 4"
  other = open_tab("/")
  other.click(seesaw(2, 2, 3))
  expect counts_shown(tab) == "8 6 6 6" and counts_shown(other) == ""
}

test "Inspect stays on from level to level, and is off after a reload" {
  tab = open_with("four", "12 34 / / 23")
  expect not tab.is_checked("Inspect") and counts_shown(tab) == ""
  tab.press("i")
  expect tab.is_checked("Inspect") and counts_shown(tab) == "16 9 9 8"
  open_level(tab, "A Spot of Jam")
  expect tab.is_checked("Inspect") and counts_shown(tab) == "4|4 3|4"
  tab.reload()
  expect not tab.is_checked("Inspect") and counts_shown(tab) == ""
}

test "switching Inspect changes no board, verdict, roll or Undo step" {
  tab = open_inspecting("jam-three", "12 / 23")
  expect counts_shown(tab) == "8|8 6|8 5|8" and marks_shown(tab) == ["weak 2", "weak 2"]
  tab.click("Go")
  tab.type("Rows rolled", "1.5")
  results = css(".verdict, .account, .tally")
  before = tab.texts(results)
  for is_on in [false, true] {
    tab.press_in("Inspect", each("i", "space"))
    expect tab.is_checked("Inspect") == is_on and (counts_shown(tab) != "") == is_on
    expect tab.texts(results) == before and tab.value("Rows rolled") == "1.5"
    expect audit.audit_page(tab) == :defeated
    expect shows_board(tab, [(1, 1, 2), (2, 2, 3)]) and tab.is_disabled("Undo")
  }
}

test "a chosen peg shows what each seesaw from it would leave, until it's let go" {
  tab = open_inspecting("four", "12 34 / / 23")
  expect previews_shown(tab) == []
  tab.click(peg(2, 1))
  expect previews_shown(tab) == ["2: 8", "3: 7", "4: 7"]
  expect note_on(tab, peg(2, 2)) == "Joining it would leave 8 patterns."
  expect note_on(tab, peg(2, 1)) is none and note_on(tab, peg(4, 2)) is none
  tab.click(peg(2, 3))
  expect previews_shown(tab) == [] and counts_shown(tab) == "16 9 8 7"
  tab.press_in(peg(2, 2), "enter")
  expect previews_shown(tab) == ["4: 5"]
  tab.press("i")
  expect previews_shown(tab) == [] and note_on(tab, peg(2, 4)) is none
  tab.press("i")
  expect previews_shown(tab) == ["4: 5"]
  tab.press("escape")
  expect previews_shown(tab) == [] and note_on(tab, peg(2, 4)) is none
}

test "a peg that's out of reach has no preview" {
  tab = open_inspecting("four", "")
  open_level(tab, "Short Planks")
  for (left, right) in [(1, 2), (3, 5), (4, 6)] { hang(tab, 1, left, right) }
  tab.click(peg(2, 3))
  expect previews_shown(tab) == ["1: 24", "2: 24", "4: 24", "5: 27"]
}

test "a drag has the previews of the peg that it began on, whichever was chosen before" {
  tab = open_inspecting("three", "12 / 23")
  tab.click(peg(3, 1))
  expect previews_shown(tab) == ["2: 4", "3: 5"]
  tab.point_at(peg(4, 3), 20.0, 20.0)
  tab.pointer_down()
  expect previews_shown(tab) == ["2: 4", "3: 5"]
  tab.point_at(peg(4, 2), 20.0, 20.0)
  expect previews_shown(tab) == ["1: 5", "2: 5"]
  if each(false, true) { tab.press("escape") } else { tab.pointer_up() }
  expect previews_shown(tab) == []
}

const spares_warning = "Taking one spare seesaw down may make the others needed."

fn summary(tab: BrowserTab) -> List<Text> { tab.texts(css(".summary dt, .summary .alert")) }

test "taking down one spare seesaw may make another needed, and Undo brings back the marks" {
  tab = open_inspecting("cleaning", cluttered)
  for _ in 0..2 {
    expect counts_shown(tab) == "16 12 9 8 8 6 6 5 5"
    expect marks_shown(tab) == ["spare", "spare", "spare", "idle", "-", "idle", "-", "idle"]
    expect summary(tab) == ["3 idle", "3 spare", spares_warning]
    tab.click(seesaw(1, 1, 4))
    expect counts_shown(tab) == "16 16 12 10 10 8 7 6 5"
    expect marks_shown(tab) == ["spare", "-", "idle", "-", "-", "-", "-"]
    expect summary(tab) == ["1 idle", "1 spare"]
    tab.click("Undo")
  }

  tab.click("Inspect")
  expect tab.count(css(".mark, .count, .summary")) == 0
}

test "a seesaw that only stands in for a stuck one isn't idle" {
  tab = open_inspecting("jam-two", "12")
  expect marks_shown(tab) == ["weak 1"] and summary(tab) == ["0 idle", "0 spare", "1 weak"]
  hang(tab, 2, 1, 2)
  expect marks_shown(tab) == ["-", "-"]
  hang(tab, 3, 1, 2)
  expect marks_shown(tab) == ["spare", "spare", "idle"]
  expect summary(tab) == ["1 idle", "2 spare", "0 weak", spares_warning]
  tab.click(seesaw(1, 1, 2))
  expect marks_shown(tab) == ["-", "-"]
}

test "the largest board has its counts and marks, and a change never leaves the old ones up" {
  set_time_limit(2m)
  board = "12 34 56 78 / 18 23 45 67 /".repeat(10)
  tab = open_inspecting("jam-eight", board)
  pairs = audit.labels(counts_shown(tab))
  expect pairs.size == 21 and pairs[7..10] == ["9|24", "9|13", "9|9"] and pairs[20] == "9|9"
  expect marks_shown(tab) == places_in(board).map(((row, left, right)) => {
    is_idle = row >= 10 or (row is 6 | 8 and (left, right) == (1, 8))
    Text(if is_idle { "idle" } else { "spare" })
  })

  expect summary(tab) == ["46 idle", "34 spare", "0 weak", spares_warning]
  always(
    () => tab.count(css(".mark")) == tab.count(css(".seesaw")),
    () => tab.click(seesaw(20, 1, 8)),
  )
  expect summary(tab)[0] == "45 idle"
}

// The In, Stuck and Out lines, once the marbles have landed.
fn landed(tab: BrowserTab) -> List<Text> {
  wind_to_end(tab)
  tab.texts(css(".account dd"))
}

test "a weak mark rolls its patterns in turn, and the jam then stays with its seesaw" {
  tab = open_inspecting("jam-three", "12 / 23 / 12")
  expect marks_shown(tab) == ["weak 1", "weak 3", "weak 1"]
  is_by_key = each(false, true)
  for (start, out) in [
    ("L H L", "L H L"), ("H L L", "L H L"), ("H H L", "H H L"), ("L H L", "L H L"),
  ] {
    if is_by_key {
      tab.press_in(weak_mark(2, 2, 3), "enter")
    } else {
      tab.click(weak_mark(2, 2, 3))
    }

    expect landed(tab) == [start, "row 2, lanes 2 and 3", "{out}, not sorted"]
    expect counts_shown(tab) == "8|8 6|8 5|8 4|7"
      and marks_shown(tab) == ["weak 1", "weak 3", "weak 1"]
  }

  expect shows_board(tab, [(1, 1, 2), (2, 2, 3), (3, 1, 2)]) and tab.is_disabled("Undo")
  tab.click(peg(4, 2))
  expect previews_shown(tab) == ["1: 4|6", "3: 4|5"]
  tab.click(peg(4, 3))
  expect outcome(tab) == ["row 2, lanes 2 and 3", "L L H, sorted"]
  expect marks_shown(tab) == ["-", "weak 1", "weak 1", "-"]
}

test "a weak mark starts over after any other roll, even a tile's with the same jam" {
  tab = open_inspecting("jam-three", "12 / 23 / 12")
  tab.click("Go")
  tab.click(weak_mark(2, 2, 3))
  tab.click(each(weak_mark(1, 1, 2), css(".tile[aria-label^='L H L']"), "Shuffle"))
  tab.click(weak_mark(2, 2, 3))
  expect landed(tab)[..2] == ["L H L", "row 2, lanes 2 and 3"]
    and audit.audit_page(tab) == :defeated
}

test "a weak mark goes on from its last pattern when its seesaw has been moved" {
  tab = open_inspecting("jam-three", "12 / / 23 / 12")
  tab.click(weak_mark(3, 2, 3))
  tab.press_in(seesaw(3, 2, 3), "shift+up")
  tab.click(weak_mark(2, 2, 3))
  expect landed(tab)[..2] == ["H L L", "row 2, lanes 2 and 3"]
}

test "the arrows reach a weak mark just after its seesaw, and carry on when it has gone" {
  tab = open_inspecting("jam-four", "13 24 / 12 34 / 23")
  tab.focus(seesaw(1, 1, 3))
  for (key, target) in [
    ("right", weak_mark(1, 1, 3)), ("right", seesaw(1, 2, 4)), ("right", weak_mark(1, 2, 4)),
    ("down", weak_mark(2, 3, 4)), ("left", seesaw(2, 3, 4)), ("left", weak_mark(2, 1, 2)),
  ] {
    tab.press(key)
    expect tab.is_focused(target) and tab.count(css(`.field [tabindex="0"]`)) == 1
  }

  tab.press("i")
  expect tab.is_focused(seesaw(2, 1, 2))
  tab.press("right")
  expect tab.is_focused(seesaw(2, 3, 4))
}

test "the help explains Inspect with an example, and lists its key" {
  tab = open_tab("/")
  tab.click("How to play")
  expect tab.count(css(".example .bridge")) == 2 and tab.has_text(css(".example"), "The goal is 4.")
  expect tab.has_text(css(".shortcuts"), "Inspect")
}

test "a tap on a weak mark rolls a pattern, and a tap on its seesaw takes that down" {
  set_time_limit(2m)
  tab = open_on_phone("eight", full_rack)
  tab.tap("Inspect")
  expect counts_shown(tab) == "256 81 36 20 15 12 9" and tab.count(css(".mark")) == 0

  visit_with(tab, "jam-eight", full_rack)
  tab.tap("Inspect")
  expect counts_shown(tab) == "256|256 81|189 36|108 20|68 15|48 12|37 9|27"
  expect marks_shown(tab)
    == audit.labels("8 8 8 8 18 18 18 18 15 39 39 15 48 48 10 10 12 48 12")
      .map(count => "weak {count}")
  for (row, left, right) in places_in(full_rack) {
    tab.tap(weak_mark(row, left, right))
    expect outcome(tab)[0] == audit.place_name((row, left, right))
  }

  expect is_untouched(tab, full_rack)
  tab.tap(seesaw(6, 4, 5))
  expect places_shown(tab) == places_in(full_rack).filter(place => place != (6, 4, 5))
}

test "on a phone, Inspect's figures can be read, and are clear of each other and of the game" {
  set_time_limit(3m)

  // The last has 20 rows, so its goal is just above the landed marbles.
  (board, row) = each((full_rack, 4), ("18 23 / 67", 2), ("/".repeat(18) + "12 78 / 34", 20))
  tab = open_on_phone("jam-eight", board)
  tab.resize(each(360, 390), 800)
  tab.tap("Inspect")
  tab.tap("Go")
  tab.type("Rows rolled", each("0", end_of_roll(tab)))
  tab.tap(peg(row, 1))
  expect tab.count(css(".preview")) > 0 and not tab.overflows_horizontally(css("html"))

  field = tab.bounding_box(css(".field"))
  figures =
    tab.bounding_boxes(css(".count > .backing, .goal rect, .preview > .backing, .mark rect"))
  pieces = tab.bounding_boxes(css(".marble, .grip"))
  for at, figure in figures {
    expect field.x <= figure.x and figure.x + figure.width <= field.x + field.width
    expect not (figures[..at] + pieces).any(other => other.overlaps(figure))
  }

  for text in tab.bounding_boxes(css(".count text, .preview text, .mark text")) {
    expect text.height >= 11.0
    expect figures.any(
      box => box.overlaps(text) and box.x <= text.x and text.x + text.width <= box.x + box.width
    )
  }

  // A mark's button may touch its seesaw's, to within the browser's rounding.
  buttons = tab.bounding_boxes(css(".grip, .peg"))
  for pick in if board == full_rack { tab.bounding_boxes(css(".pick")) } else { [] } {
    inside = BoundingBox { ..pick, y: pick.y + 0.1, height: pick.height - 0.2 }
    expect not buttons.any(button => button.overlaps(inside))
  }
}
