// What's kept when the browser's storage fills up.
import test_tabs { BrowserTab, css, open_tab }
import ./audit { places_in, places_shown }
import ./player { hang }

with test_tabs

test "a board that couldn't be saved is saved at the next change, though another tab has saved" {
  first = open_with_unsaved_board()
  first.set_storage_full(false)
  second = open_tab("/")
  second.click("Forward a level")
  hang(second, 1, 1, 2)
  expect warns(first) and not warns(second)
  hang(first, 4, 1, 3)
  expect not warns(first)
  first.reload()
  expect board_on(first, "One Short") == places_in("12 / 23 / 12 / 13")
  expect board_on(first, "Four Abreast") == places_in("12")
}

test "stars that couldn't be saved are saved at the next change to any board" {
  tab = open_with_unsaved_board()
  tab.click("Go")
  expect tab.texts(css(".total")) == ["3 / 51 stars"]
  tab.set_storage_full(false)
  tab.click("Forward a level")
  hang(tab, 1, 1, 2)
  expect not warns(tab)
  tab.reload()
  expect tab.texts(css(".total")) == ["3 / 51 stars"]
  expect board_on(tab, "One Short") == places_in("12 / 23 / 12")
}

test "an unsaved board gives way to one that another tab has saved, and the page says so" {
  first = open_with_unsaved_board()
  first.click("Forward a level")
  first.set_storage_full(false)
  second = open_tab("/")
  hang(second, 3, 1, 3)
  hang(first, 1, 1, 2)
  expect first.texts(css(".hint")) == ["Another tab has just changed the board on One Short."]
  for _ in 0..2 {
    expect not warns(first) and first.is_visible("Four Abreast")
    expect board_on(first, "One Short") == places_in("12 / 23 / 13")
    expect board_on(first, "Four Abreast") == places_in("12")
    first.reload()
  }
}

// "One Short" then has "12 / 23 / 12", and storage is still full.
fn open_with_unsaved_board() -> BrowserTab {
  tab = open_tab("/")
  tab.set_storage_full(true)
  hang(tab, 3, 1, 2)
  expect warns(tab)
  tab
}

fn warns(tab: BrowserTab) -> Bool {
  tab.count(css("[role=alert]"), showing: "couldn't be saved") > 0
}

fn board_on(tab: BrowserTab, title: Str) -> List<audit.Place> {
  player.open_level(tab, title)
  places_shown(tab)
}
