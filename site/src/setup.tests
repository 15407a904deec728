// The ways in which a page test opens its tab.
import json
import test_tabs { BrowserTab, open_blank_tab, open_tab }

// Opens a level with this board on the bench, as if it had been left there on an earlier visit.
pub fn open_with(level_id: Str, board: Str) -> BrowserTab {
  tab = open_blank_tab()
  visit_with(tab, level_id, board)
  tab
}

pub fn open_in_window(level_id: Str, board: Str, width: Int, height: Int) -> BrowserTab {
  tab = open_with(level_id, board)
  set_window(tab, width, height)
  tab
}

pub fn open_on_phone(level_id: Str, board: Str) -> BrowserTab {
  tab = open_blank_tab(browser: "phone")
  tab.add_touch_screen()
  set_window(tab, 390, 800)
  visit_with(tab, level_id, board)
  tab
}

// The page scrolls at once, and has few frames, so that a long roll is quick to test.
fn set_window(tab: BrowserTab, width: Int, height: Int) {
  tab.resize(width, height)
  tab.set_reduced_motion(true)
  tab.set_frame_rate(10)
}

pub fn open_inspecting(level_id: Str, board: Str) -> BrowserTab {
  tab = open_with(level_id, board)
  tab.click("Inspect")
  tab
}

// Each of these levels has this board, and both tabs have the first of them open.
pub fn open_two_tabs(level_ids: [Text], board: Str) -> List<BrowserTab> {
  boards = Map.of(level_ids, id => (id, Text(board)))
  first = open_with(level_ids[0], board)
  first.store(:local, "seesaws.drafts", `{"boards":` + json.encode(boards) + "}")
  [first, open_tab("/")]
}

pub fn visit_with(tab: BrowserTab, level_id: Str, board: Str) {
  tab.store(:local, "seesaws.level", json.quote(level_id))
  tab.store(:local, "seesaws.drafts", shelf_with(level_id, board))
  tab.visit("/")
}

pub fn shelf_with(level_id: Str, board: Str) -> Text {
  `{"boards":` + json.object().put(level_id, board).finish() + "}"
}
