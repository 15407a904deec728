// Which board each level keeps as its best.
import test_tabs { css }
import ./player { hang }
import ./readout { seesaw, shows_board, warns }
import ./setup { open_with, shelf_with }

with test_tabs

test "a pass is scored against par, and a leaner board becomes the best" {
  tab = open_with("four", "12 / 34 / 13 / 24 / 23 14")
  expect tab.texts(css(".goals li"))
    == ["Sort every order", "At most 5 seesaws 6 used", "At most 3 rows 5 used"]
  tab.click("Go")
  expect tab.is_visible("950 points") and tab.count(css(".goals .won")) == 1
  expect tab.is_visible("That's 1 seesaw over and 2 rows over par.")
  tab.click("Tidy")
  tab.click("Go")
  expect tab.is_visible("Best: 990") and tab.count(css(".prize .won")) == 2
  expect tab.texts(css(".goals li:has(.won)")) == ["Sort every order", "At most 3 rows 3 used"]
  tab.click(seesaw(3, 1, 4))
  tab.click("Go")
  expect tab.is_visible("1,000 points") and tab.is_visible("That's right on par.")
  tab.click("Next level")
  expect tab.is_visible("Spring Cleaning") and tab.count(css(".best, .won")) == 0
}

test "a worse board doesn't replace the best, which can be restored" {
  tab = open_with("three", "12 / 23 / 12")
  tab.click("Go")
  hang(tab, 4, 1, 3)
  tab.click("Go")
  tab.reload()
  expect tab.is_visible("Best: 1,000")
  tab.click("Restore")
  expect shows_board(tab, [(1, 1, 2), (2, 2, 3), (3, 1, 2)])
}

test "a board that fails has no score, even if it's saved as the best" {
  tab = open_with("jam-two", "12")
  tab.store(:local, "seesaws.best", `{"boards":{"jam-two":"12","three":"12 / 23 / 12"}}`)
  tab.click("Go")
  expect tab.count(css(".best, .won")) == 0 and tab.texts(css(".total")) == ["3 / 51 stars"]
}

test "the best board is the one with more stars, even if the other has more points" {
  (one_star, two_stars) = ("12 34 / 13 24 / 23 / 14", "12 34 / 13 24 / / / 23")
  (kept, built, before) = each((one_star, two_stars, 970), (two_stars, one_star, 960))
  tab = open_with("four", built)
  tab.store(:local, "seesaws.best", shelf_with("four", kept))
  expect tab.is_visible("Best: {before}")
  tab.click("Go")
  expect tab.is_visible("Best: 960") and tab.count(css(".best .won")) == 2
}

test "a board that only ties with the best doesn't replace it" {
  tab = open_with("three", "23 / 12 / 23")
  tab.store(:local, "seesaws.best", `{"boards":{"three":"12 / 23 / 12"}}`)
  tab.click("Go")
  tab.click("Restore")
  expect shows_board(tab, [(1, 1, 2), (2, 2, 3), (3, 1, 2)])
}

test "of an unsaved best board and another tab's, the better stays" {
  (ours, theirs) = each(("12 / 23 / 12", "12 / 23 / / 12"), ("12 / 23 / / 12", "12 / 23 / 12"))
  tab = open_with("three", ours)
  tab.set_storage_full(true)
  tab.click("Go")
  expect warns(tab)
  tab.set_storage_full(false)
  tab.store(:local, "seesaws.best", shelf_with("three", theirs), is_heard: each(true, false))
  tab.click("Clear")
  for _ in 0..2 {
    expect tab.is_visible("Best: 1,000") and not warns(tab)
    tab.reload()
  }
}
