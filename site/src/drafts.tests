// Each level's board in progress, through reloads and between two tabs.
import test_tabs { BrowserTab, css, open_tab }
import ./player { hang }
import ./readout { peg, places_in, places_shown, seesaw, shows_board }
import ./setup { shelf_with }

with test_tabs

test "each level keeps its own board, through a reload" {
  tab = open_tab("/")
  hang(tab, 3, 1, 3)
  tab.click("Forward a level")
  expect shows_board(tab, []) and tab.is_disabled("Undo")
  hang(tab, 2, 1, 4)
  tab.reload()
  expect tab.is_visible("Four Abreast") and shows_board(tab, [(2, 1, 4)])
  tab.click("Back a level")
  expect shows_board(tab, [(1, 1, 2), (2, 2, 3), (3, 1, 3)])
}

test "two tabs build on each other's work, and can't undo it" {
  (first, second) = (open_tab("/"), open_tab("/"))
  hang(first, 3, 1, 2)
  hang(second, 4, 1, 3)
  expect shows_board(first, [(1, 1, 2), (2, 2, 3), (3, 1, 2), (4, 1, 3)])
  expect first.is_disabled("Undo")
  first.click("Forward a level")
  hang(first, 1, 1, 2)
  expect second.is_enabled("Undo")
}

test "a change stays up when another tab has just saved a different level" {
  tab = open_tab("/")
  tab.store(:local, "seesaws.drafts", shelf_with("four", "12 34"), is_heard: false)
  hang(tab, 3, 1, 2)
  expect shows_board(tab, [(1, 1, 2), (2, 2, 3), (3, 1, 2)]) and tab.is_enabled("Undo")
}

test "a change to an outdated board gives way to the other tab's, and says so" {
  tab = open_tab("/")
  tab.store(:local, "seesaws.drafts", shelf_with("three", "13 / 23"), is_heard: false)
  hang(tab, 3, 1, 2)
  expect shows_board(tab, [(1, 1, 3), (2, 2, 3)])
  hint = tab.texts(css(".hint"))
  tab.reload()
  expect shows_board(tab, [(1, 1, 3), (2, 2, 3)])
  expect hint == ["Another tab has just changed this board."]
}

type Change = hang | take_down | drag | insert | tidy | clear | restore | undo | redo

// Every kind of change can be made to the board that this leaves.
fn open_in_mid_work(browser: Str) -> BrowserTab {
  tab = open_tab("/", browser: browser)
  tab.store(:local, "seesaws.best", shelf_with("three", "12 / 23 / 12"))
  for button in ["Insert a row above row 2", "Insert a row above row 1", "Undo"] {
    tab.click(button)
  }

  tab
}

fn make(tab: BrowserTab, change: Change) {
  match change {
    :hang => hang(tab, 2, 1, 3)
    :take_down => tab.click(seesaw(1, 1, 2))
    :drag => tab.drag(seesaw(1, 1, 2), peg(4, 1))
    :insert => tab.click("Insert a row above row 1")
    :tidy => tab.click("Tidy")
    :clear => tab.click("Clear")
    :restore => tab.click("Restore")
    :undo => tab.click("Undo")
    :redo => tab.click("Redo")
  }
}

test "no change erases a save that this tab hasn't heard of, and the board on show is the saved one" {
  set_time_limit(3m)
  (change, is_same_level) = (Change.all[each(0..Change.all.size)], each(true, false))
  (tab, undisturbed) = (open_in_mid_work("shared"), open_in_mid_work("alone"))
  theirs = "13 / / / 23"
  shelf = if is_same_level {
    shelf_with("three", theirs)
  } else {
    `{"boards":{"three":"12 / / 23","four":"` + theirs + `"}}`
  }

  tab.store(:local, "seesaws.drafts", shelf, is_heard: false)
  make(tab, change)
  make(undisturbed, change)
  expected = if is_same_level { places_in(theirs) } else { places_shown(undisturbed) }
  expect places_shown(tab) == expected
  for button in ["Undo", "Redo"] {
    expect tab.is_enabled(button) == (not is_same_level and undisturbed.is_enabled(button))
  }

  tab.reload()
  expect places_shown(tab) == expected
  if not is_same_level { tab.click("Forward a level") }
  expect places_shown(tab) == places_in(theirs)
}
