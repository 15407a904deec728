// What waits to be saved when the browser's storage fills up, its warning, and which level opens.
import test_tabs { BrowserTab, css, open_tab }
import ./player { hang, open_level }
import ./readout { Place, peg, places_in, places_shown, shows_board, warns }
import ./setup { open_in_window, open_with, shelf_with }

with test_tabs

test "a board that couldn't be saved is saved at the next change, though another tab has saved" {
  first = open_with_unsaved_board()
  first.set_storage_full(false)
  second = open_tab("/")
  second.click("Forward a level")
  hang(second, 1, 1, 2)
  expect warns(first) and not warns(second)
  hang(first, 4, 1, 3)
  expect not warns(first)
  first.reload()
  expect board_on(first, "One Short") == places_in("12 / 23 / 12 / 13")
  expect board_on(first, "Four Abreast") == places_in("12")
}

test "stars that couldn't be saved are saved at the next change to any board" {
  tab = open_with_unsaved_board()
  tab.click("Go")
  expect tab.texts(css(".total")) == ["3 / 51 stars"]
  tab.set_storage_full(false)
  tab.click("Forward a level")
  hang(tab, 1, 1, 2)
  expect not warns(tab)
  tab.reload()
  expect tab.texts(css(".total")) == ["3 / 51 stars"]
  expect board_on(tab, "One Short") == places_in("12 / 23 / 12")
}

test "an unsaved board gives way to one that another tab has saved, and the page says so" {
  first = open_with_unsaved_board()
  first.click("Forward a level")
  first.set_storage_full(false)
  second = open_tab("/")
  hang(second, 3, 1, 3)
  hang(first, 1, 1, 2)
  expect first.texts(css(".hint")) == ["Another tab has just changed the board on One Short."]
  for _ in 0..2 {
    expect not warns(first) and first.is_visible("Four Abreast")
    expect board_on(first, "One Short") == places_in("12 / 23 / 13")
    expect board_on(first, "Four Abreast") == places_in("12")
    first.reload()
  }
}

test "an unsaved board gives way just to a different board, whether or not this tab has heard" {
  set_time_limit(2m)
  tab = open_with_unsaved_board()
  (is_heard, stays) = (each(true, false), each(true, false))
  (theirs, is_different) =
    each(("13", true), ("12 / 23", false), ("12 / 23 / 12", false), ("junk", false))

  if not stays { tab.click("Forward a level") }
  tab.set_storage_full(false)
  tab.store(:local, "seesaws.drafts", shelf_with("three", theirs), is_heard: is_heard)
  if not (stays and is_heard and is_different) { hang(tab, 4, 1, 3) }
  expect tab.has_text(css(".hint"), "Another tab") == is_different and not warns(tab)
  ours = if stays { "12 / 23 / 12 / 13" } else { "12 / 23 / 12" }
  for _ in 0..2 {
    expect board_on(tab, "One Short") == places_in(if is_different { theirs } else { ours })
    tab.reload()
  }
}

test "the page counts the boards that it has given up, when there are several" {
  tab = open_with_unsaved_board()
  tab.click("Forward a level")
  hang(tab, 1, 1, 2)
  tab.set_storage_full(false)
  tab.store(:local, "seesaws.drafts", `{"boards":{"three":"13","four":"14"}}`)
  expect tab.texts(css(".hint")) == ["Another tab has just changed 2 of your boards."]
  expect places_shown(tab) == places_in("14")
}

test "the warning goes when Undo leaves nothing unsaved" {
  tab = open_with_unsaved_board()
  tab.click("Undo")
  expect not warns(tab)
  tab.click("Redo")
  expect warns(tab)
}

test "in each layout the warning is in sight, can't be dismissed, and covers and moves nothing" {
  set_time_limit(3m)
  (width, height) = each((1280, 800), (900, 560), (390, 800), (320, 568))
  tab = open_in_window("jam-eight", "12 /".repeat(18), width, height)
  hang(tab, 9, 3, 4)
  before = [css(".field"), css(".launch")].map(part => tab.bounding_box(part))
  tab.set_storage_full(true)
  tab.press("enter")
  tab.press("escape")
  expect warns(tab) and tab.count(css("[role=alert] button")) == 0
  expect [css(".field"), css(".launch")].map(part => tab.bounding_box(part)) == before

  warning = tab.bounding_box(css("[role=alert]", showing: "couldn't be saved"))
  for box in tab.bounding_boxes(css(".frame, button:not(.launch *), input")) {
    expect not warning.overlaps(box)
  }

  // On a phone it's under the board, and the bar has a short form of it.
  sign = if width < 768 { tab.bounding_box(css(".launch .badge")) } else { warning }
  expect 0.0 <= sign.y and sign.y + sign.height <= F64(height)
  expect sign.x + sign.width <= F64(width) and not tab.overflows_horizontally(css("html"))
  for box in tab.bounding_boxes(css(".launch button")) { expect not sign.overlaps(box) }
}

test "the game can be played when the browser's storage is full" {
  tab = open_tab("/")
  tab.set_storage_full(true)
  hang(tab, 3, 1, 2)
  for button in ["Undo", "Redo", "Forward a level", "Back a level", "Go"] { tab.click(button) }
  expect tab.is_visible("1,000 points")
  expect tab.has_text(css("[role=alert]"), "couldn't be saved")
}

test "a saved level that doesn't exist gives the first, with no warning" {
  tab = open_with("nonesuch", "")
  expect tab.is_visible("One Short") and shows_board(tab, [(1, 1, 2), (2, 2, 3)])
  expect not warns(tab) and tab.is_disabled("Back a level")
  expect tab.count(css(".peg")) == 6 and tab.texts(css(".tags li")) == ["3 marbles"]
  for row in [3, 4] {
    for lane in 1..=3 { expect tab.is_visible(peg(row, lane)) }
  }
}

// "One Short" then has "12 / 23 / 12", and storage is still full.
fn open_with_unsaved_board() -> BrowserTab {
  tab = open_tab("/")
  tab.set_storage_full(true)
  hang(tab, 3, 1, 2)
  expect warns(tab)
  tab
}

fn board_on(tab: BrowserTab, title: Str) -> List<Place> {
  open_level(tab, title)
  places_shown(tab)
}
