import test_tabs { css, open_tab, wait }
import ./player

with test_tabs

test "a roll lands sooner without slow motion" {
  tab = open_tab("/")
  is_slow = each(true, false)
  tab.click("Go")
  if not is_slow { tab.click("Slow motion") }
  wait(2.5s)
  expect tab.is_visible("2 1 3, not sorted") == not is_slow
}

test "the plank dips under the heavy marble, whose trail then crosses to the right" {
  tab = player.open_with("three", "12")
  tab.click("Go")
  tab.click("H L L: not sorted")
  tab.type("Rows rolled", "0.4")

  // The left end is 9 down on an arm of 32, which is a turn of 15.71 degrees counterclockwise.
  expect tab.attribute(css(".seesaw > g"), "transform") == "rotate(-15.71)"
  tab.type("Rows rolled", "1")
  expect tab.attribute(css(".trail:first-of-type path"), "d")
    == "M68 38 V88 C68 108 132 94 132 112 V140"
}
