// Prune on the page. pruning.tests checks which seesaws it takes down.
import test_tabs { BrowserTab, css, open_tab, wait }
import ./audit
import ./player { bring_to, hang, tap_at, wind_to_end }
import ./readout {
  bottom_of_sight, counts_shown, marks_shown, outcome, peg, places_in, places_shown, prune_notice,
  seesaw, shows_board, weak_mark,
}
import ./samples { masterpiece }
import ./setup { open_inspecting, open_on_phone, open_with, shelf_with }

with test_tabs

fn has_board(tab: BrowserTab, board: Str) -> Bool { shows_board(tab, places_in(board)) }

test "Prune takes down an idle seesaw, as one change that's saved" {
  tab = open_inspecting("three", "12 / 23 / 13")
  expect prune_notice(tab) == ""
  tab.click("Prune")
  expect has_board(tab, "12 / 23") and counts_shown(tab) == "8 6 5"
  expect prune_notice(tab) == "Pruned 1 seesaw." and tab.is_disabled("Prune")
  tab.press("p")
  expect prune_notice(tab) == "Pruned 1 seesaw."
  tab.click("Undo")
  expect has_board(tab, "12 / 23 / 13") and prune_notice(tab) == "" and tab.is_disabled("Undo")
  tab.click("Redo")
  expect has_board(tab, "12 / 23") and prune_notice(tab) == ""
  tab.reload()
  expect has_board(tab, "12 / 23")
}

test "Prune drops the verdict, leaves empty rows, and wins nothing without Go" {
  tab = open_inspecting("four", "12 34 / 14 / 13 24 / 23 / 13")
  expect marks_shown(tab) == ["-", "-", "spare", "-", "-", "-", "idle"]
  tab.click("Go")
  expect tab.is_visible("940 points") and tab.texts(css(".total")) == ["1 / 51 stars"]
  tab.click("Prune")
  expect has_board(tab, "12 34 / / 13 24 / 23") and counts_shown(tab) == "16 9 9 6 5"
  expect prune_notice(tab) == "Pruned 2 seesaws." and audit.audit_page(tab) == :no_verdict
  expect tab.texts(css(".total")) == ["1 / 51 stars"]
  tab.click("Go")
  expect tab.is_visible("980 points")
  tab.click("Tidy")
  tab.click("Go")
  expect tab.is_visible("1,000 points") and tab.texts(css(".total")) == ["3 / 51 stars"]
}

test "P prunes only while Inspect is on, and one Undo brings back all that it took" {
  board = "13 / 14 23 / 12 34 / 23 / 12 34 / 13 24 / 23"
  tab = open_with("jam-four", board)
  tab.press("p")
  expect not tab.is_visible("Prune") and has_board(tab, board) and tab.is_disabled("Undo")
  tab.click("Inspect")
  tab.press("p")
  expect tab.is_visible("Prune") and has_board(tab, " / 14 23 / 12 34 / 23 / 12 34 / / 23")
  expect prune_notice(tab) == "Pruned 3 seesaws."
  tab.click("Undo")
  expect has_board(tab, board) and tab.is_disabled("Undo")
}

test "a roll carries on after Prune, with its jam" {
  tab = open_inspecting("jam-three", "12 / 12 / 12 / 23 / 12")
  expect marks_shown(tab) == ["-", "-", "idle", "weak 3", "weak 1"]
  tab.click(weak_mark(4, 2, 3))
  tab.click("Prune")
  expect has_board(tab, "12 / 12 / / 23 / 12")
    and marks_shown(tab) == ["-", "-", "weak 3", "weak 1"]
  expect tab.texts(css(".account dd")) == ["L H L", "row 4, lanes 2 and 3", "L H L, not sorted"]
}

test "a stuck seesaw can be pruned, and Undo brings it back stuck" {
  tab = open_inspecting("jam-three", " / / 12 / 23")
  expect tab.is_disabled("Prune")
  tab.click(weak_mark(3, 1, 2))
  wind_to_end(tab)
  expect tab.texts(css(".account dd"))[..2] == ["H L L", "row 3, lanes 1 and 2"]
  for row in [1, 2] { hang(tab, row, 1, 2) }
  expect marks_shown(tab)[2] == "idle"
  tab.click("Prune")
  expect has_board(tab, "12 / 12 / / 23") and outcome(tab) == ["L L H, sorted"]
  tab.click("Undo")
  expect outcome(tab) == ["row 3, lanes 1 and 2", "L L H, sorted"]
}

test "Prune's notice outlasts a hunt, a refusal and a peg's being chosen" {
  tab = open_inspecting("three", "12 / 23 / 13")
  tab.click("Prune")
  for button in ["Go", "Shuffle", peg(3, 1)] { tab.click(button) }
  tab.press_in(seesaw(1, 1, 2), "shift+up")
  expect tab.count(css(".refused")) == 1 and prune_notice(tab) == "Pruned 1 seesaw."
}

test "Prune's notice goes for good with a change, another level or the switch" {
  tab = open_inspecting("three", "12 / 23 / 13")
  tab.click("Prune")
  match each(0..4) {
    0 => hang(tab, 3, 1, 2)
    1 => hang(open_tab("/"), 3, 1, 2)
    2 => for button in ["Forward a level", "Back a level"] { tab.click(button) }
    else => for _ in 0..2 { tab.press("i") }
  }

  expect prune_notice(tab) == ""
}

test "a Prune that gives way to another tab's change doesn't say that it pruned" {
  tab = open_inspecting("three", "12 / 23 / 13")
  tab.store(:local, "seesaws.drafts", shelf_with("three", "13 / 13"), is_heard: false)
  tab.click("Prune")
  expect has_board(tab, "13 / 13") and prune_notice(tab) == ""
  expect tab.texts(css(".hint")) == ["Another tab has just changed this board."]
}

test "the help mentions Prune and lists its key, even with Inspect off" {
  tab = open_tab("/")
  tab.click("How to play")
  expect tab.count(css("dialog p"), showing: "Prune, in Inspect's summary") == 1
  expect tab.texts(css(".shortcuts"))[0].contains(" Prune P ")
}

test "a tap on Prune shortens the longest board, and what it says is in sight" {
  set_time_limit(3m)
  tab = open_on_phone("jam-eight", masterpiece + " / 15 26 37 48".repeat(12))
  tab.set_reduced_motion(each(true, false))
  tab.tap("Inspect")

  // A hunt's tiles make room for the button to be at the top of the screen.
  has_tiles = each(false, true)
  if has_tiles {
    for button in ["Go", "Pause"] { tab.tap(button) }
  }

  tap_prune_at(tab, if has_tiles { 5.0 } else { bottom_of_sight(tab) - 40.0 })
  expect places_shown(tab) == places_in(masterpiece) and shows_notice(tab, "Pruned 48 seesaws.")
  tab.tap("Go")
  expect tab.is_visible("1,000 points")
}

test "Go's bar doesn't hide what Prune says, when the board is as long as it was" {
  tab = open_on_phone("three", "12 / 12 / / / / 23")
  tab.tap("Inspect")
  tap_prune_at(tab, bottom_of_sight(tab) - 30.0)
  expect shows_notice(tab, "Pruned 1 seesaw.")
}

// The button has to get this far down the screen, or the test wouldn't be trying an edge.
fn tap_prune_at(tab: BrowserTab, y: F64) {
  spot = bring_to(tab, "Prune", y)
  expect (tab.bounding_box("Prune").y - y).abs() < 2.0
  tap_at(tab, spot)
  wait(2s)
}

fn shows_notice(tab: BrowserTab, words: Str) -> Bool {
  notice = tab.bounding_box(css(".pruned"))
  prune_notice(tab) == words and 0.0 <= notice.y <= bottom_of_sight(tab) - notice.height
}
