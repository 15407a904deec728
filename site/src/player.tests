// What a player does, for the page tests. Rows and lanes count from 1.
import test_tabs { BrowserTab, becomes_true, css, wait }
import ./readout { board_top, end_of_roll, middle_of, peg, row_middle }

pub fn hang(tab: BrowserTab, row: Int, from: Int, to: Int) {
  tab.click(peg(row, from))
  tab.click(peg(row, to))
}

pub fn open_level(tab: BrowserTab, title: Str) {
  tab.click("Levels")
  tab.click(css(".name", showing: title))
}

pub fn wind_to_end(tab: BrowserTab) { tab.type("Rows rolled", end_of_roll(tab)) }

pub fn wait_for_landing(tab: BrowserTab) {
  expect becomes_true(40s, () => tab.is_visible("Roll again"))
}

// Scrolls until the target is this far down the screen, and returns where its middle is.
pub fn bring_to(tab: BrowserTab, target: Str, y: F64) -> (F64, F64) {
  tab.scroll_by(css(".field"), 0.0, tab.bounding_box(target).y - y)
  wait(3s)
  middle_of(tab, target)
}

// The spot is on the screen, so this touches whatever is there. Naming a control would have the
// test scroll it clear of the edge.
pub fn touch_at(tab: BrowserTab, spot: (F64, F64)) {
  tab.finger_down(css("body"), spot.0, spot.1 - tab.bounding_box(css("body")).y)
}

pub fn tap_at(tab: BrowserTab, spot: (F64, F64)) {
  touch_at(tab, spot)
  tab.finger_up()
}

pub fn hold(tab: BrowserTab, target: Str) {
  tab.finger_down(target, 20.0, 10.0)
  wait(1s)
}

// Heights are measured from the top of the window.
pub fn slide_to(tab: BrowserTab, y: F64) {
  tab.finger_move(css(".field"), 100.0, y - board_top(tab))
}

pub fn slide_to_row(tab: BrowserTab, row: Int) { slide_to(tab, row_middle(tab, row)) }
