import test_tabs { BoundingBox, BrowserTab, css, open_tab, wait }
import ./player { hang }
import ./readout { end_of_roll, marbles_drawn, weak_mark }
import ./setup { open_with }

with test_tabs

test "Go rolls an order that defeats the board, in slow motion" {
  tab = open_tab("/")
  tab.click("Go")
  expect tab.is_visible("Defeated by 3 2 1") and tab.is_checked("Slow motion")
  expect marbles_drawn(tab) == "3 2 1"
  wait(1.6s)
  expect marbles_drawn(tab) == "2 3 1" and tab.texts(css(".account dd")) == ["3 2 1", "…"]
  wait(4s)
  expect marbles_drawn(tab) == "2 1 3" and tab.texts(css(".marble.astray")) == ["2", "1"]
  expect tab.texts(css(".account dd")) == ["3 2 1", "2 1 3, not sorted"]

  // Each trail starts at its marble's number, and ends in the lane where that landed.
  expect tab.texts(css(".trail")) == ["3", "2", "1"]
  for (place, x) in [(1, 196), (2, 68), (3, 132)] {
    last_leg = tab.attribute(css(".trail:nth-of-type({place}) path:last-of-type"), "d")
    expect last_leg?.starts_with("M{x} ") == true
  }
}

test "the tiles show each pattern's fate, and roll it" {
  tab = open_tab("/")
  tab.click("Go")
  expect tab.texts(css(".tally")) == ["7 of the 8 patterns come out sorted."]
  expect tab.count(css(".tile")) == 8 and tab.name_of(css(".tile.unsorted")) == "H H L: not sorted"
  expect tab.count(css(".tile.unsorted .heavy:not(:last-child)")) == 2
  tab.click("H L L: sorted")
  wait(6s)
  expect marbles_drawn(tab) == "L L H"
  tab.click("Next failure")
  wait(6s)
  expect tab.texts(css(".account dd")) == ["H H L", "H L H, not sorted"]
}

test "Next failure goes round the failures, each with a jam that spoils it" {
  tab = open_with("jam-three", "12 / 23 / 12")
  tab.click("Go")
  expect tab.texts(css(".tally")) == [
    "5 of the 8 patterns come out sorted, whatever sticks. A jam can spoil 3 others, shown in purple.",
  ]
  for (start, landing) in [
    ("L H L", "L H L"), ("H L L", "L H L"), ("H H L", "H H L"), ("L H L", "L H L"),
  ] {
    tab.click("Next failure")
    expect marbles_drawn(tab) == start
    tab.type("Rows rolled", "4")
    expect marbles_drawn(tab) == landing
  }
}

test "Next failure goes on from a weak mark's pattern, or from a tile that comes out sorted" {
  tab = open_with("jam-three", "12 / 23 / 12")
  for button in ["Inspect", "Go"] { tab.click(button) }
  rolls: List<(Text, List<Text>)> = [
    (weak_mark(1, 1, 2), ["H L L", "row 1, lanes 1 and 2", "…"]),
    ("Next failure", ["H H L", "row 2, lanes 2 and 3", "…"]),
    ("H H H: sorted", ["H H H", "…"]),
    ("Next failure", ["L H L", "row 2, lanes 2 and 3", "…"]),
  ]

  for (button, account) in rolls {
    tab.click(button)
    expect tab.texts(css(".account dd")) == account
  }
}

test "the tally counts what a jam can spoil, and a board that passes has no Next failure" {
  tab = open_with("jam-two", "12")
  tab.click("Go")
  expect tab.is_visible("Next failure")
    and tab.texts(css(".tally")) == [
      "3 of the 4 patterns come out sorted, whatever sticks. A jam can spoil 1 other, shown in purple.",
    ]

  hang(tab, 2, 1, 2)
  tab.click("Go")
  expect tab.texts(css(".tally")) == ["4 of the 4 patterns come out sorted, whatever sticks."]
  expect not tab.is_visible("Next failure")
}

test "a mouse that keeps still can click Next failure all the way round" {
  set_time_limit(2m)
  tab = open_with("jam-four", "12 34 / 13 24")
  tab.resize(1400, 900)
  tab.set_frame_rate(10)
  tab.click("Go")
  tab.hover("Next failure")
  before = places_of_pickers(tab)
  for pattern in "LLHL LHLL LHLH LHHL HLLL HLLH HLHL HLHH HHLL HHLH HHHL LLHL".words() {
    tab.pointer_down()
    tab.pointer_up()
    wait(600ms)
    expect tab.texts(css(".account dd"))[0].replace(" ", "") == pattern
    is_clean = pattern is "LHLH" | "LHHL" | "HLLH" | "HLHL"
    expect tab.has_text(css(".account"), "Stuck") == not is_clean
    expect tab.has_text(css(".account"), "row") == not is_clean
    expect places_of_pickers(tab) == before
  }
}

test "the panel above Next failure and the tiles keeps its size, whatever is rolled and how far" {
  set_time_limit(3m)
  (level, board) = each(("jam-eight", "/".repeat(18) + "12 34 / 78"), ("eight", "12 34"))
  tab = open_with(level, board)
  tab.set_reduced_motion(true)
  tab.click("Go")
  rolls = ["Shuffle", "Next failure"] + [":not(.unsorted, .jammed)", ".unsorted", ".jammed"].map(
    kind => css(":nth-last-child(1 of .tile{kind})")
  )

  for (width, height) in [(320, 568), (390, 800), (800, 400), (1400, 900)] {
    tab.resize(width, height)
    before = tab.bounding_box(css("[aria-label='This roll']"))
    for roll in rolls.filter(it => tab.count(it) == 1) {
      tab.click(roll)
      for time in ["0", end_of_roll(tab)] {
        tab.type("Rows rolled", time)
        panel = tab.bounding_box(css("[aria-label='This roll']"))
        expect (panel.width, panel.height) == (before.width, before.height)
        expect not tab.overflows_horizontally(css(".account, .account dd"))
      }
    }
  }
}

// Where Next failure and the tiles are.
fn places_of_pickers(tab: BrowserTab) -> List<BoundingBox> {
  tab.bounding_boxes(css("[aria-label=Patterns] button"))
}

test "eight lanes have 256 patterns, of which nine start out sorted" {
  tab = open_with("eight", "")
  tab.click("Go")
  expect tab.count(css(".tile")) == 256 and tab.count(css(".tile.unsorted")) == 247
}

test "the fullest board that can be built is hunted with every jam" {
  set_time_limit(2m)
  tab = open_with("jam-eight", "12 34 56 78 / 18 23 45 67 /".repeat(10))
  tab.click("Go")
  expect tab.count(css(".seesaw")) == 80 and tab.is_visible("240 points")
  wait(1s)
}

test "Shuffle rolls every marble, with a jam only on a sticky day, and gives no verdict" {
  (level, jams) = each(("three", 0), ("jam-three", 1))
  tab = open_with(level, "12 / 23 / 12")
  tab.click("Shuffle")
  expect tab.texts(css(".marble")).sorted() == ["1", "2", "3"] and tab.is_visible("Pause")
  expect tab.count(css(".seesaw.stuck")) == jams
  expect tab.is_visible("Go hunts for an order that defeats your board.")
}

test "the keys alone can roll a pattern that comes out sorted" {
  tab = open_tab("/")
  tab.press("g")
  tab.focus("Next failure")
  for key in ["tab", "down", "right", "enter"] { tab.press(key) }
  expect tab.is_focused("H L H: sorted") and marbles_drawn(tab) == "H L H"
}
