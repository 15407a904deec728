// A jam stays with its own seesaw. sessions/changes.tests tries that at random.
import test_tabs { css, open_tab, wait }
import ./player { hang, hold, slide_to_row }
import ./readout { marbles_drawn, outcome, peg, places_in, places_shown, seesaw, shows_board }
import ./setup { open_on_phone, open_with }

with test_tabs

test "a jam is named and drawn, and goes when its seesaw does" {
  tab = open_with("jam-three", "12 / 23 / 12")
  tab.click("Go")
  wait(8s)
  expect tab.is_visible("Defeated by 2 3 1")
  expect tab.is_visible("It slips when the seesaw in row 2, lanes 2 and 3, sticks.")
  expect tab.attribute(css(".seesaw.stuck"), "transform") == "translate(164 180)"
  expect marbles_drawn(tab) == "2 3 1"
  tab.click(seesaw(2, 2, 3))
  hang(tab, 2, 2, 3)
  expect tab.count(css(".seesaw.stuck")) == 0 and marbles_drawn(tab) == "1 2 3"
}

test "a jam moves down with its seesaw when a row is inserted, and through Undo and Redo" {
  tab = open_with("jam-two", "12")
  tab.click("Go")
  for (button, row, y) in [
    ("Insert a row above row 1", 2, 180),
    ("Undo", 1, 116),
    ("Redo", 2, 180),
  ] {
    tab.click(button)
    expect outcome(tab) == ["row {row}, lanes 1 and 2", "2 1, not sorted"]
    expect tab.attribute(css(".seesaw.stuck"), "transform") == "translate(100 {y})"
    expect marbles_drawn(tab) == "2 1"
    expect tab.is_visible("Go hunts for an order that defeats your board.")
  }

  // The heavy marble's trail goes straight past the seesaw in its new row.
  expect tab.attribute(css(".trail:first-of-type path:nth-of-type(2)"), "d")
    == "M68 140 V152 C68 172 68 158 68 176 V204"
}

test "a jam that has moved is mended only by a spare" {
  tab = open_with("jam-four", "14 23 / 12 34 / 23")
  tab.click("Go")
  expect tab.texts(css(".account dd")) == ["3 2 4 1", "row 2, lanes 3 and 4", "…"]
  tab.click("Insert a row above row 1")
  expect outcome(tab) == ["row 3, lanes 3 and 4", "1 2 4 3, not sorted"]
  hang(tab, 5, 3, 4)
  expect outcome(tab) == ["row 3, lanes 3 and 4", "1 2 3 4, sorted"]
}

test "a jam moves up with its seesaw when the board is tidied" {
  tab = open_with("jam-three", "12 / / 23 / 12")
  tab.click("Go")
  expect tab.texts(css(".account dd")) == ["2 3 1", "row 3, lanes 2 and 3", "…"]
  tab.click("Tidy")
  expect outcome(tab) == ["row 2, lanes 2 and 3", "2 3 1, not sorted"]
}

test "Tidy doesn't pass a jam to the twin that lands in its old place" {
  tab = open_with("jam-three", "/ / 12 / 23 / 12")
  tab.click("Go")
  tab.click("H L L: spoiled by a jam")
  expect outcome(tab) == ["row 3, lanes 1 and 2", "…"]
  tab.click("Tidy")
  expect outcome(tab) == ["row 1, lanes 1 and 2", "L H L, not sorted"]
}

test "a stuck seesaw stays stuck when it's dragged past its twin" {
  tab = open_with("jam-three", "12 / 23 / 12")
  tab.click("Go")
  tab.click("H L L: spoiled by a jam")
  tab.drag(seesaw(1, 1, 2), peg(4, 1))
  expect outcome(tab) == ["row 4, lanes 1 and 2", "L H L, not sorted"]
  tab.click("Undo")
  expect outcome(tab) == ["row 1, lanes 1 and 2", "L H L, not sorted"]
}

test "a finger moves a stuck seesaw, and it stays stuck" {
  tab = open_on_phone("jam-two", "12")
  tab.tap("Go")
  hold(tab, seesaw(1, 1, 2))
  expect tab.count(css(".seesaw.held")) == 1
  slide_to_row(tab, 3)
  tab.finger_up()
  expect places_shown(tab) == places_in("/ / 12") and tab.count(css(".held, .outline")) == 0
  expect outcome(tab) == ["row 3, lanes 1 and 2", "2 1, not sorted"]
  tab.tap("Undo")
  expect places_shown(tab) == places_in("12") and tab.is_disabled("Undo")
  expect outcome(tab) == ["row 1, lanes 1 and 2", "2 1, not sorted"]
}

test "the keys alone move a stuck seesaw, and it stays stuck" {
  tab = open_with("jam-two", "12")
  tab.press("g")
  tab.press_in(seesaw(1, 1, 2), "shift+down")
  expect shows_board(tab, [(2, 1, 2)]) and tab.is_focused(seesaw(2, 1, 2))
  expect outcome(tab) == ["row 2, lanes 1 and 2", "2 1, not sorted"]
}

test "a jam follows its seesaw back through a change that was made before the roll" {
  tab = open_with("jam-three", "12 / / 23 / 12")
  for button in ["Tidy", "Go", "Undo"] { tab.click(button) }
  expect outcome(tab) == ["row 3, lanes 2 and 3", "2 3 1, not sorted"]
}

test "a stuck seesaw that's brought back is stuck again, but a new one in its place works" {
  tab = open_with("jam-two", "12")
  tab.click("Go")
  tab.click(seesaw(1, 1, 2))
  expect outcome(tab) == ["2 1, not sorted"]
  tab.click("Undo")
  expect outcome(tab) == ["row 1, lanes 1 and 2", "2 1, not sorted"]
  tab.click(seesaw(1, 1, 2))
  hang(tab, 1, 1, 2)
  expect outcome(tab) == ["1 2, sorted"]
}

test "a seesaw that's hung after an Undo doesn't get the jam of the one that was undone" {
  tab = open_with("jam-two", "")
  hang(tab, 1, 1, 2)
  for button in ["Shuffle", "Undo", "Redo"] { tab.click(button) }
  expect outcome(tab)[0] == "row 1, lanes 1 and 2"
  tab.click("Undo")
  hang(tab, 1, 1, 2)
  expect outcome(tab) == ["1 2, sorted"]
}

test "a seesaw that's brought back after another roll was chosen is no longer stuck" {
  tab = open_with("jam-two", "12")
  (roll, expected): (Str, List<Text>) =
    each(("Go", ["1 2, sorted"]), ("Roll again", ["row 1, lanes 1 and 2", "2 1, not sorted"]))
  for button in ["Go", "Clear", roll, "Undo"] { tab.click(button) }
  expect outcome(tab) == expected
}

test "Restore keeps a jam only if the best board has a seesaw in just that place" {
  (board, jams) = each(("/ 12", 1), ("/ / 12", 0))
  tab = open_with("jam-two", board)
  tab.store(:local, "seesaws.best", `{"boards":{"jam-two":"12 / 12"}}`)
  tab.click("Go")
  before = outcome(tab)[0]
  tab.click("Restore")
  expect shows_board(tab, [(1, 1, 2), (2, 1, 2)]) and tab.is_disabled("Restore")
  expect tab.texts(css(".account .jam")) == List.filled(jams, before)
  tab.click("Undo")
  expect outcome(tab) == [before, "2 1, not sorted"]
}

test "another tab's work on another level leaves this one's jam and Undo alone" {
  first = open_with("jam-two", "/ 12")
  first.click("Go")
  hang(first, 1, 1, 2)
  second = open_tab("/")
  second.click("Forward a level")
  hang(second, 1, 1, 2)
  first.click("Undo")
  expect outcome(first) == ["row 2, lanes 1 and 2", "2 1, not sorted"]
}

test "another tab's change to this level ends the roll, so no seesaw inherits its jam" {
  first = open_with("jam-two", "/ 12")
  first.click("Go")
  expect first.count(css(".seesaw.stuck")) == 1
  hang(open_tab("/"), 1, 1, 2)
  expect shows_board(first, [(1, 1, 2), (2, 1, 2)])
  expect first.count(css(".seesaw.stuck, .account")) == 0
}
