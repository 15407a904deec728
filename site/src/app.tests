import test_tabs { BrowserTab, css, open_tab }
import ./audit { audit_page }
import ./levels { all_levels }
import ./player { hang, open_level, wait_for_landing }
import ./readout { shows_board }
import ./setup { open_with }

with test_tabs

test "the first level opens with three lanes and two seesaws" {
  tab = open_tab("/")
  expect tab.is_visible("One Short")
  expect tab.count(css(".groove")) == 3 and tab.count(css(".seesaw")) == 2
}

test "the first level is won as README.md says" {
  tab = open_tab("/")
  tab.click("Go")
  wait_for_landing(tab)
  expect tab.is_visible("Defeated by 3 2 1") and tab.is_visible("2 1 3, not sorted")
  hang(tab, 3, 1, 2)
  expect tab.is_visible("1 2 3, sorted")
  tab.click("Go")
  expect tab.is_visible("It sorts every order!") and tab.is_visible("1,000 points")
  expect tab.count(css(".prize .won")) == 3
  tab.click("Next level")
  expect tab.is_visible("Four Abreast")
}

test "a level's tags give its marbles, its reach and its jams" {
  tab = open_tab("/")
  open_level(tab, "Short Planks")
  expect tab.texts(css(".tags li")) == ["6 marbles", "Reach of 2"]
  open_level(tab, "Bucket Brigade")
  expect tab.texts(css(".tags li")) == ["4 marbles", "Neighbors only", "Any one seesaw may stick"]
}

test "a level's card shows its best board, or else the one in progress, or else its starting board" {
  tab = open_with("three", "12 / 23 / 12")
  for button in ["Go", "Clear", "Forward a level"] { tab.click(button) }
  hang(tab, 1, 1, 2)
  tab.click("Levels")
  cards = [1, 2, 3].map(place => ".cards:first-of-type .level:nth-child({place})")
  expect cards.map(card => tab.count(css("{card} .bridge"))) == [3, 1, 8]
  expect tab.is_focused(css(cards[1]))
}

test "the list of levels shows what's been won, and opens any level" {
  tab = open_with("four", "12 34 / 13 24 / / 23")
  tab.click("Go")
  tab.click("Levels")
  expect tab.count(css(".level")) == 17 and tab.texts(css(".total")) == ["2 / 51 stars"]
  expect tab.texts(css(".level:has(.won) .name")) == ["2. Four Abreast"]
  expect tab.texts(css(".standing:has(.won)")) == ["980"] and tab.count(css(".level .won")) == 2
  tab.click(css(".name", text: "17. The Masterpiece"))
  expect tab.is_visible("Level 17 of 17") and tab.is_disabled("Forward a level")
  expect tab.count(css(".marble")) == 8 and tab.count(css("dialog")) == 0
}

test "the whole game can be played to three stars on every level" {
  set_time_limit(5m)
  tab = open_tab("/")
  for index, level in all_levels {
    if index > 0 { tab.click("Next level") }
    if tab.is_enabled("Clear") { tab.click("Clear") }
    for seesaw in level.par_board().seesaws {
      hang(tab, seesaw.row + 1, seesaw.left + 1, seesaw.right + 1)
    }

    tab.click("Go")
  }

  expect tab.texts(css(".total")) == ["51 / 51 stars"] and not tab.is_visible("Next level")
}

test "a peek at par shows the level's answer, and leaves the board alone" {
  tab = open_with("jam-two", "12")
  tab.click("Stumped? Peek at a par board")
  expect tab.is_visible("It has 2 seesaws in 2 rows. Each stripe is a row.")
  expect tab.count(css("dialog .bridge")) == 2
  tab.press("escape")
  expect tab.count(css("dialog")) == 0 and shows_board(tab, [(1, 1, 2)])
}

test "the game's keys do nothing behind the help" {
  tab = open_tab("/")
  tab.click("How to play")
  tab.press("g")
  tab.click("Close")
  expect not tab.is_visible("Defeated by 3 2 1")
  tab.press("g")
  expect tab.is_visible("Defeated by 3 2 1")
}

test "random clicks and keys never break the page, or have it say something untrue" {
  set_time_limit(5m)
  tab = open_with(each("three", "jam-three", "jam-neighbors"), "12 / 23 / 12")
  tab.set_frame_rate(4)
  for step in 0..120 {
    // Random steps seldom press Go, and a verdict has to be up before it can go stale.
    if step % 5 == 0 and tab.count(css("dialog")) == 0 {
      tab.press_in("Go", "enter")
      expect audit_page(tab) != :no_verdict
    }

    tab.run_random_steps(1)
    _ = audit_page(tab)
  }
}

test "Tab and the arrows reach every control that a mouse can press" {
  set_time_limit(3m)
  tab = open_with(each("three", "jam-six"), "12 / 23 / 12")
  tab.click("Go")
  tab.click("Pause")
  var reached = List<Text>()
  tab.focus("Levels")
  for _ in 0..25 {
    note_focus(tab, edit reached)
    tab.press("tab")
  }

  var explored = 0
  while explored < reached.size {
    for key in ["left", "right", "up", "down"] {
      tab.press_in(reached[explored], key)
      note_focus(tab, edit reached)
    }

    explored += 1
  }

  expect reached.size == tab.count(css("button:enabled, input:enabled"))
}

fn note_focus(tab: BrowserTab, edit reached: List<Text>) {
  if tab.count(css(":focus")) == 0 { return }
  name = tab.name_of(css(":focus"))
  if not reached.has(name) { reached.push(name) }
}
