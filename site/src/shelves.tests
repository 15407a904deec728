// What's left when something in the browser's storage has been damaged.
import test_tabs { BrowserTab, css, open_blank_tab }
import ./player { hang, open_level }
import ./readout { places_in, places_shown, shows_board }
import ./setup { open_with }

with test_tabs

test "a number or a null in place of a board costs no other level its board or its stars" {
  tab = open_with_shelves(
    `{"boards":{"three":"13 / 12","four":null}}`,
    `{"boards":{"three":"12 / 23 / 12","four":7,"jam-two":"12 / 12"}}`,
  )

  expect tab.texts(css(".total")) == ["6 / 51 stars"] and places_shown(tab) == places_in("13 / 12")
  open_level(tab, "Four Abreast")
  expect places_shown(tab) == []
  for (row, left, right) in places_in("12 34 / 13 24 / 23") { hang(tab, row, left, right) }
  tab.click("Go")
  tab.reload()
  expect tab.texts(css(".total")) == ["9 / 51 stars"]
  open_level(tab, "One Short")
  expect places_shown(tab) == places_in("13 / 12")
}

test "whatever stands in for one level's board, that level alone has none, before and after a save" {
  set_time_limit(5m)
  damage: Text = each(
    "7",
    "-0.5",
    "1e999",
    "null",
    "true",
    "[]",
    `["12"]`,
    `{"four":"12"}`,
    `{"a":1,"a":2}`,
    `"junk"`,
    `7,"four":null`,
    `"\ud800"`,
    `"\u0000"`,
    "[".repeat(2000) + "]".repeat(2000),
  )

  var entries: List<Text> = [`"three":"13 / 12 / 23"`, `"jam-two":"12 / 12"`, `"new-level":"12"`]
  entries.insert(each(0, 2), `"four":` + damage)
  shelf = `{"boards":{` + entries.join(",") + "}}"
  tab = open_with_shelves(shelf, shelf)
  expect tab.texts(css(".total")) == ["6 / 51 stars"]

  // This saves both shelves.
  open_level(tab, "Spring Cleaning")
  tab.click("Tidy")
  tab.click("Go")
  tab.reload()
  expect tab.texts(css(".total")) == ["7 / 51 stars"]
  for (title, board) in [
    ("One Short", "13 / 12 / 23"), ("Four Abreast", ""), ("A Spot of Jam", "12 / 12"),
  ] {
    open_level(tab, title)
    expect places_shown(tab) == places_in(board)
  }

  for key in ["seesaws.drafts", "seesaws.best"] {
    expect tab.stored(:local, key)?.contains(`"new-level":"12"`) == true
  }
}

test "text that's no shelf at all is copied aside before it's saved over" {
  damaged = `{"boards":{"three":"13 / 1`
  tab = open_with_shelves(damaged, "7")
  hang(tab, 3, 1, 2)
  tab.click("Go")
  expect tab.stored(:local, "seesaws.drafts.unread") == damaged
  expect tab.stored(:local, "seesaws.best.unread") == "7"
  tab.reload()
  expect tab.texts(css(".total")) == ["3 / 51 stars"]
  expect places_shown(tab) == places_in("12 / 23 / 12")
}

test "a saved board that breaks a rule isn't loaded" {
  tab = open_with("three", each("12 23", "14", "junk"))
  expect shows_board(tab, [(1, 1, 2), (2, 2, 3)])
}

test "a saved board with a plank that's too long for its level isn't loaded" {
  expect shows_board(open_with("neighbors", "12 / 13"), [])
}

fn open_with_shelves(drafts: Str, best: Str) -> BrowserTab {
  tab = open_blank_tab()
  tab.store(:local, "seesaws.drafts", drafts)
  tab.store(:local, "seesaws.best", best)
  tab.visit("/")
  tab
}
