// What's left when something in the browser's storage has been damaged.
import test_tabs { BrowserTab, css, open_blank_tab }
import ./audit { places_in, places_shown }
import ./player { hang, open_level }

with test_tabs

test "a number or a null in place of a board costs no other level its board or its stars" {
  tab = open_with_shelves(
    `{"boards":{"three":"13 / 12","four":null}}`,
    `{"boards":{"three":"12 / 23 / 12","four":7,"jam-two":"12 / 12"}}`,
  )

  expect tab.texts(css(".total")) == ["6 / 51 stars"] and places_shown(tab) == places_in("13 / 12")
  open_level(tab, "Four Abreast")
  expect places_shown(tab) == []
  for (row, left, right) in places_in("12 34 / 13 24 / 23") { hang(tab, row, left, right) }
  tab.click("Go")
  tab.reload()
  expect tab.texts(css(".total")) == ["9 / 51 stars"]
  open_level(tab, "One Short")
  expect places_shown(tab) == places_in("13 / 12")
}

fn open_with_shelves(drafts: Str, best: Str) -> BrowserTab {
  tab = open_blank_tab()
  tab.store(:local, "seesaws.drafts", drafts)
  tab.store(:local, "seesaws.best", best)
  tab.visit("/")
  tab
}
