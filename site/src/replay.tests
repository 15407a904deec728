import test_tabs { css, open_tab, wait }
import ./player { hang }
import ./readout { marbles_drawn, weak_mark }
import ./setup { open_with }

with test_tabs

test "a roll lands sooner without slow motion" {
  tab = open_tab("/")
  is_slow = each(true, false)
  tab.click("Go")
  if not is_slow { tab.click("Slow motion") }
  wait(2.5s)
  expect tab.is_visible("2 1 3, not sorted") == not is_slow
}

test "the plank dips under the heavy marble, whose trail then crosses to the right" {
  tab = open_with("three", "12")
  tab.click("Go")
  tab.click("H L L: not sorted")
  tab.type("Rows rolled", "0.4")

  // The left end is 9 down on an arm of 32, which is a turn of 15.71 degrees counterclockwise.
  expect tab.attribute(css(".seesaw > g"), "transform") == "rotate(-15.71)"
  tab.type("Rows rolled", "1")
  expect tab.attribute(css(".trail:first-of-type path"), "d")
    == "M68 38 V88 C68 108 132 94 132 112 V140"
}

test "Go turns slow motion on and Shuffle turns it off, and every other roll keeps the pace" {
  tab = open_with("jam-three", "12 / 23 / 12")
  tab.click("Inspect")
  mark = weak_mark(1, 1, 2)
  for (button, is_slow) in [
    ("Go", true), ("Next failure", true),
    ("Shuffle", false), (mark, false), ("H H H: sorted", false), ("Next failure", false),
    ("Go", true), (mark, true),
  ] {
    tab.click(button)
    expect tab.is_checked("Slow motion") == is_slow
  }
}

test "a roll can be paused, wound to any row, and played again" {
  tab = open_tab("/")
  tab.click("Go")
  tab.click("Pause")
  wait(5s)
  expect marbles_drawn(tab) == "3 2 1"
  tab.type("Rows rolled", "1")
  expect marbles_drawn(tab) == "2 3 1"
  tab.click("Play")
  wait(4s)
  tab.click("Roll again")
  expect marbles_drawn(tab) == "3 2 1"
}

test "an empty board lets the marbles fall straight through" {
  tab = open_tab("/")
  tab.click("Clear")
  tab.click("Go")
  wait(2s)
  expect tab.is_visible("Defeated by 2 3 1") and marbles_drawn(tab) == "2 3 1"
}

test "a change in mid-roll drops the verdict, and shows where the same marbles now land" {
  tab = open_tab("/")
  tab.click("Go")
  wait(1s)
  hang(tab, 3, 1, 2)
  expect not tab.is_visible("Defeated by 3 2 1") and not tab.is_visible("It sorts every order!")
  expect marbles_drawn(tab) == "1 2 3"
  expect tab.texts(css(".account dd")) == ["3 2 1", "1 2 3, sorted"]
  tab.press("g")
  expect tab.is_visible("It sorts every order!")
  tab.click("Undo")
  expect not tab.is_visible("It sorts every order!")
}

test "leaving a level in mid-roll leaves its marbles and its verdict behind" {
  tab = open_tab("/")
  tab.click("Go")
  wait(1s)
  tab.click("Forward a level")
  wait(5s)
  expect marbles_drawn(tab) == "3 2 1 4" and not tab.is_visible("Defeated by 3 2 1")
}

test "a roll plays to its end with the sound on" {
  tab = open_tab("/")
  tab.set_frame_rate(10)
  tab.click("Sound")
  expect tab.attribute("Sound", "aria-pressed") == "true"
  tab.click("Go")
  wait(6s)
  expect tab.is_visible("2 1 3, not sorted")
}
