import test_tabs { BrowserTab, css, open_tab }
import ./player { hang }
import ./readout { peg, places_in, places_shown, seesaw, shows_board }
import ./setup { open_with, shelf_with }

with test_tabs

test "each level keeps its own board, through a reload" {
  tab = open_tab("/")
  hang(tab, 3, 1, 3)
  tab.click("Forward a level")
  expect shows_board(tab, []) and tab.is_disabled("Undo")
  hang(tab, 2, 1, 4)
  tab.reload()
  expect tab.is_visible("Four Abreast") and shows_board(tab, [(2, 1, 4)])
  tab.click("Back a level")
  expect shows_board(tab, [(1, 1, 2), (2, 2, 3), (3, 1, 3)])
}

test "a saved board that breaks a rule isn't loaded" {
  tab = open_with("three", each("12 23", "14", "junk"))
  expect shows_board(tab, [(1, 1, 2), (2, 2, 3)])
}

test "a saved board with a plank that's too long for its level isn't loaded" {
  expect shows_board(open_with("neighbors", "12 / 13"), [])
}

test "two tabs build on each other's work, and can't undo it" {
  (first, second) = (open_tab("/"), open_tab("/"))
  hang(first, 3, 1, 2)
  hang(second, 4, 1, 3)
  expect shows_board(first, [(1, 1, 2), (2, 2, 3), (3, 1, 2), (4, 1, 3)])
  expect first.is_disabled("Undo")
  first.click("Forward a level")
  hang(first, 1, 1, 2)
  expect second.is_enabled("Undo")
}

test "a pass is scored against par, and a leaner board becomes the best" {
  tab = open_with("four", "12 / 34 / 13 / 24 / 23 14")
  expect tab.texts(css(".goals li"))
    == ["Sort every order", "At most 5 seesaws 6 used", "At most 3 rows 5 used"]
  tab.click("Go")
  expect tab.is_visible("950 points") and tab.count(css(".goals .won")) == 1
  expect tab.is_visible("That's 1 seesaw over and 2 rows over par.")
  tab.click("Tidy")
  tab.click("Go")
  expect tab.is_visible("Best: 990") and tab.count(css(".prize .won")) == 2
  expect tab.texts(css(".goals li:has(.won)")) == ["Sort every order", "At most 3 rows 3 used"]
  tab.click(seesaw(3, 1, 4))
  tab.click("Go")
  expect tab.is_visible("1,000 points") and tab.is_visible("That's right on par.")
  tab.click("Next level")
  expect tab.is_visible("Spring Cleaning") and tab.count(css(".best, .won")) == 0
}

test "a worse board doesn't replace the best, which can be restored" {
  tab = open_with("three", "12 / 23 / 12")
  tab.click("Go")
  hang(tab, 4, 1, 3)
  tab.click("Go")
  tab.reload()
  expect tab.is_visible("Best: 1,000")
  tab.click("Restore")
  expect shows_board(tab, [(1, 1, 2), (2, 2, 3), (3, 1, 2)])
}

test "a board that fails has no score, even if it's saved as the best" {
  tab = open_with("jam-two", "12")
  tab.store(:local, "seesaws.best", `{"boards":{"jam-two":"12","three":"12 / 23 / 12"}}`)
  tab.click("Go")
  expect tab.count(css(".best, .won")) == 0 and tab.texts(css(".total")) == ["3 / 51 stars"]
}

test "the game can be played when the browser's storage is full" {
  tab = open_tab("/")
  tab.set_storage_full(true)
  hang(tab, 3, 1, 2)
  for button in ["Undo", "Redo", "Forward a level", "Back a level", "Go"] { tab.click(button) }
  expect tab.is_visible("1,000 points")
  expect tab.has_text(css("[role=alert]"), "couldn't be saved")
}

test "the best board is the one with more stars, even if the other has more points" {
  (one_star, two_stars) = ("12 34 / 13 24 / 23 / 14", "12 34 / 13 24 / / / 23")
  (saved, built, before) = each((one_star, two_stars, 970), (two_stars, one_star, 960))
  tab = open_with("four", built)
  tab.store(:local, "seesaws.best", shelf_with("four", saved))
  expect tab.is_visible("Best: {before}")
  tab.click("Go")
  expect tab.is_visible("Best: 960") and tab.count(css(".best .won")) == 2
}

test "a board that only ties with the best doesn't replace it" {
  tab = open_with("three", "23 / 12 / 23")
  tab.store(:local, "seesaws.best", `{"boards":{"three":"12 / 23 / 12"}}`)
  tab.click("Go")
  tab.click("Restore")
  expect shows_board(tab, [(1, 1, 2), (2, 2, 3), (3, 1, 2)])
}

test "a change stays up when another tab has just saved a different level" {
  tab = open_tab("/")
  tab.store(:local, "seesaws.drafts", shelf_with("four", "12 34"), is_heard: false)
  hang(tab, 3, 1, 2)
  expect shows_board(tab, [(1, 1, 2), (2, 2, 3), (3, 1, 2)]) and tab.is_enabled("Undo")
}

test "a change to an outdated board gives way to the other tab's, and says so" {
  tab = open_tab("/")
  tab.store(:local, "seesaws.drafts", shelf_with("three", "13 / 23"), is_heard: false)
  hang(tab, 3, 1, 2)
  expect shows_board(tab, [(1, 1, 3), (2, 2, 3)])
  hint = tab.texts(css(".hint"))
  tab.reload()
  expect shows_board(tab, [(1, 1, 3), (2, 2, 3)])
  expect hint == ["Another tab has just changed this board."]
}

type Change = hang | take_down | drag | insert | tidy | clear | restore | undo | redo

// Every kind of change can be made to the board that this leaves.
fn open_in_mid_work(browser: Str) -> BrowserTab {
  tab = open_tab("/", browser: browser)
  tab.store(:local, "seesaws.best", shelf_with("three", "12 / 23 / 12"))
  for button in ["Insert a row above row 2", "Insert a row above row 1", "Undo"] {
    tab.click(button)
  }

  tab
}

fn make(tab: BrowserTab, change: Change) {
  match change {
    :hang => hang(tab, 2, 1, 3)
    :take_down => tab.click(seesaw(1, 1, 2))
    :drag => tab.drag(seesaw(1, 1, 2), peg(4, 1))
    :insert => tab.click("Insert a row above row 1")
    :tidy => tab.click("Tidy")
    :clear => tab.click("Clear")
    :restore => tab.click("Restore")
    :undo => tab.click("Undo")
    :redo => tab.click("Redo")
  }
}

test "no change erases a save that this tab hasn't heard of, and the board on show is the saved one" {
  set_time_limit(3m)
  (change, is_same_level) = (Change.all[each(0..Change.all.size)], each(true, false))
  (tab, undisturbed) = (open_in_mid_work("shared"), open_in_mid_work("alone"))
  theirs = "13 / / / 23"
  saved = if is_same_level {
    shelf_with("three", theirs)
  } else {
    `{"boards":{"three":"12 / / 23","four":"` + theirs + `"}}`
  }

  tab.store(:local, "seesaws.drafts", saved, is_heard: false)
  make(tab, change)
  make(undisturbed, change)
  expected = if is_same_level { places_in(theirs) } else { places_shown(undisturbed) }
  expect places_shown(tab) == expected
  for button in ["Undo", "Redo"] {
    expect tab.is_enabled(button) == (not is_same_level and undisturbed.is_enabled(button))
  }

  tab.reload()
  expect places_shown(tab) == expected
  if not is_same_level { tab.click("Forward a level") }
  expect places_shown(tab) == places_in(theirs)
}
