import test_tabs { css, open_tab, wait }
import ./player { hang }
import ./readout { marbles_drawn, outcome, peg, seesaw, weak_mark }
import ./setup { open_with }

with test_tabs

test "a roll lands sooner without slow motion" {
  tab = open_tab("/")
  is_slow = each(true, false)
  tab.click("Go")
  if not is_slow { tab.click("Slow motion") }
  wait(2.5s)
  expect tab.is_visible("2 1 3, not sorted") == not is_slow
}

test "the plank dips under the heavy marble, whose trail then crosses to the right" {
  tab = open_with("three", "12")
  tab.click("Go")
  tab.click("H L L: not sorted")
  tab.type("Rows rolled", "0.4")

  // The left end is 9 down on an arm of 32, which is a turn of 15.71 degrees counterclockwise.
  expect tab.attribute(css(".seesaw > g"), "transform") == "rotate(-15.71)"
  tab.type("Rows rolled", "1")
  expect tab.attribute(css(".trail:first-of-type path"), "d")
    == "M68 38 V88 C68 108 132 94 132 112 V140"
}

test "a jam moves down with its seesaw when a row is inserted, and through Undo and Redo" {
  tab = open_with("jam-two", "12")
  tab.click("Go")
  for (button, row, y) in [
    ("Insert a row above row 1", 2, 180),
    ("Undo", 1, 116),
    ("Redo", 2, 180),
  ] {
    tab.click(button)
    expect outcome(tab) == ["row {row}, lanes 1 and 2", "2 1, not sorted"]
    expect tab.attribute(css(".seesaw.stuck"), "transform") == "translate(100 {y})"
    expect marbles_drawn(tab) == "2 1"
    expect tab.is_visible("Go hunts for an order that defeats your board.")
  }

  // The heavy marble's trail goes straight past the seesaw in its new row.
  expect tab.attribute(css(".trail:first-of-type path:nth-of-type(2)"), "d")
    == "M68 140 V152 C68 172 68 158 68 176 V204"
}

test "a jam that has moved is mended only by a spare" {
  tab = open_with("jam-four", "14 23 / 12 34 / 23")
  tab.click("Go")
  expect tab.texts(css(".account dd")) == ["3 2 4 1", "row 2, lanes 3 and 4", "…"]
  tab.click("Insert a row above row 1")
  expect outcome(tab) == ["row 3, lanes 3 and 4", "1 2 4 3, not sorted"]
  hang(tab, 5, 3, 4)
  expect outcome(tab) == ["row 3, lanes 3 and 4", "1 2 3 4, sorted"]
}

test "a jam moves up with its seesaw when the board is tidied" {
  tab = open_with("jam-three", "12 / / 23 / 12")
  tab.click("Go")
  expect tab.texts(css(".account dd")) == ["2 3 1", "row 3, lanes 2 and 3", "…"]
  tab.click("Tidy")
  expect outcome(tab) == ["row 2, lanes 2 and 3", "2 3 1, not sorted"]
}

test "Tidy doesn't pass a jam to the twin that lands in its old place" {
  tab = open_with("jam-three", "/ / 12 / 23 / 12")
  tab.click("Go")
  tab.click("H L L: spoiled by a jam")
  expect outcome(tab) == ["row 3, lanes 1 and 2", "…"]
  tab.click("Tidy")
  expect outcome(tab) == ["row 1, lanes 1 and 2", "L H L, not sorted"]
}

test "a stuck seesaw stays stuck when it's dragged past its twin" {
  tab = open_with("jam-three", "12 / 23 / 12")
  tab.click("Go")
  tab.click("H L L: spoiled by a jam")
  tab.drag(seesaw(1, 1, 2), peg(4, 1))
  expect outcome(tab) == ["row 4, lanes 1 and 2", "L H L, not sorted"]
  tab.click("Undo")
  expect outcome(tab) == ["row 1, lanes 1 and 2", "L H L, not sorted"]
}

test "a jam follows its seesaw back through a change that was made before the roll" {
  tab = open_with("jam-three", "12 / / 23 / 12")
  for button in ["Tidy", "Go", "Undo"] { tab.click(button) }
  expect outcome(tab) == ["row 3, lanes 2 and 3", "2 3 1, not sorted"]
}

test "a stuck seesaw that's brought back is stuck again, but a new one in its place works" {
  tab = open_with("jam-two", "12")
  tab.click("Go")
  tab.click(seesaw(1, 1, 2))
  expect outcome(tab) == ["2 1, not sorted"]
  tab.click("Undo")
  expect outcome(tab) == ["row 1, lanes 1 and 2", "2 1, not sorted"]
  tab.click(seesaw(1, 1, 2))
  hang(tab, 1, 1, 2)
  expect outcome(tab) == ["1 2, sorted"]
}

test "a seesaw that's hung after an Undo doesn't get the jam of the one that was undone" {
  tab = open_with("jam-two", "")
  hang(tab, 1, 1, 2)
  for button in ["Shuffle", "Undo", "Redo"] { tab.click(button) }
  expect outcome(tab)[0] == "row 1, lanes 1 and 2"
  tab.click("Undo")
  hang(tab, 1, 1, 2)
  expect outcome(tab) == ["1 2, sorted"]
}

test "a seesaw that's brought back after another roll was chosen is no longer stuck" {
  tab = open_with("jam-two", "12")
  (roll, expected): (Str, List<Text>) =
    each(("Go", ["1 2, sorted"]), ("Roll again", ["row 1, lanes 1 and 2", "2 1, not sorted"]))
  for button in ["Go", "Clear", roll, "Undo"] { tab.click(button) }
  expect outcome(tab) == expected
}

test "Go turns slow motion on and Shuffle turns it off, and every other roll keeps the pace" {
  tab = open_with("jam-three", "12 / 23 / 12")
  tab.click("Inspect")
  mark = weak_mark(1, 1, 2)
  for (button, is_slow) in [
    ("Go", true), ("Next failure", true),
    ("Shuffle", false), (mark, false), ("H H H: sorted", false), ("Next failure", false),
    ("Go", true), (mark, true),
  ] {
    tab.click(button)
    expect tab.is_checked("Slow motion") == is_slow
  }
}
