// What a player does, for the page tests. Rows and lanes count from 1.
import json
import test_tabs { BrowserTab, css, open_blank_tab }
import ./readout { peg }

// Opens a level with this board on the bench, as if it had been left there on an earlier visit.
pub fn open_with(level_id: Str, board: Str) -> BrowserTab {
  tab = open_blank_tab()
  visit_with(tab, level_id, board)
  tab
}

pub fn open_on_phone(level_id: Str, board: Str) -> BrowserTab {
  tab = open_blank_tab(browser: "phone")
  tab.add_touch_screen()
  tab.resize(390, 800)
  tab.set_reduced_motion(true)
  tab.set_frame_rate(10)
  visit_with(tab, level_id, board)
  tab
}

pub fn visit_with(tab: BrowserTab, level_id: Str, board: Str) {
  tab.store(:local, "seesaws.level", json.quote(level_id))
  tab.store(:local, "seesaws.drafts", shelf_with(level_id, board))
  tab.visit("/")
}

pub fn shelf_with(level_id: Str, board: Str) -> Text {
  `{"boards":` + json.object().put(level_id, board).finish() + "}"
}

pub fn hang(tab: BrowserTab, row: Int, from: Int, to: Int) {
  tab.click(peg(row, from))
  tab.click(peg(row, to))
}

pub fn open_level(tab: BrowserTab, title: Str) {
  tab.click("Levels")
  tab.click(css(".name", showing: title))
}
