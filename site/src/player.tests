// What a player does and sees, for the page tests. Rows and lanes count from 1.
import json
import test_tabs { BrowserTab, css, open_blank_tab }
import ./audit

// Opens a level with this board on the bench, as if it had been left there on an earlier visit.
pub fn open_with(level_id: Str, board: Str) -> BrowserTab {
  tab = open_blank_tab()
  visit_with(tab, level_id, board)
  tab
}

pub fn open_on_phone(level_id: Str, board: Str) -> BrowserTab {
  tab = open_blank_tab(browser: "phone")
  tab.add_touch_screen()
  tab.resize(390, 800)
  tab.set_reduced_motion(true)
  tab.set_frame_rate(10)
  visit_with(tab, level_id, board)
  tab
}

pub fn visit_with(tab: BrowserTab, level_id: Str, board: Str) {
  tab.store(:local, "seesaws.level", json.quote(level_id))
  tab.store(:local, "seesaws.drafts", shelf_with(level_id, board))
  tab.visit("/")
}

pub fn shelf_with(level_id: Str, board: Str) -> Text {
  `{"boards":` + json.object().put(level_id, board).finish() + "}"
}

pub fn peg(row: Int, lane: Int) -> Text { "Peg in row {row}, lane {lane}" }

pub fn seesaw(row: Int, left: Int, right: Int) -> Text {
  "Take down the seesaw in row {row}, lanes {left} and {right}"
}

pub fn weak_mark(row: Int, left: Int, right: Int) -> Text {
  css(".pick[aria-label*='row {row}, lanes {left} and {right}']")
}

pub fn hang(tab: BrowserTab, row: Int, from: Int, to: Int) {
  tab.click(peg(row, from))
  tab.click(peg(row, to))
}

// Whether the board has just these seesaws, each given as its row and its two lanes.
pub fn shows_board(tab: BrowserTab, seesaws: [(Int, Int, Int)]) -> Bool {
  tab.count(css(".seesaw")) == seesaws.size
    and seesaws.all(((row, left, right)) => tab.is_visible(seesaw(row, left, right)))
}

pub fn is_untouched(tab: BrowserTab, board: Str) -> Bool {
  audit.places_shown(tab) == audit.places_in(board)
    and tab.is_disabled("Undo")
    and tab.count(css(".held, .outline")) == 0
}

// Heights are measured from the top of the window.
pub fn board_top(tab: BrowserTab) -> F64 { tab.bounding_box(css(".field")).y }

pub fn row_middle(tab: BrowserTab, row: Int) -> F64 {
  number = tab.bounding_box("Insert a row above row {row}")
  number.y + number.height / 2.0
}

// In a narrow window, the bar that Go is in lies over the bottom of the page.
pub fn bottom_of_sight(tab: BrowserTab, window_height: F64 = 800.0) -> F64 {
  bar = tab.bounding_box(css(".launch"))
  if bar.x == 0.0 { bar.y } else { window_height }
}

// Whether all of every marble can be seen, with the ring round one that's gone astray.
pub fn shows_marbles(tab: BrowserTab, window_height: Int) -> Bool {
  marbles = tab.bounding_box(css(".marbles"))
  0.0 <= marbles.y <= bottom_of_sight(tab, window_height: F64(window_height)) - marbles.height
}

// Reads the marbles off the drawing, from left to right.
pub fn marbles_drawn(tab: BrowserTab) -> Text {
  labels = tab.texts(css(".marble"))
  var placed = List<(F64, Text)>()
  for at, label in labels {
    transform =
      tab.attribute(css(".marbles > :nth-child({at + 1})"), "transform") else panic("no marble")
    x = transform.replace("translate(", "").cut(' ').0.to_float() else panic("no position")
    placed.push((x, label))
  }

  placed.sorted_by(((x, _)) => x).map(((_, label)) => label).join(" ")
}

// The "Stuck" line, if there is one, and the "Out" line.
pub fn outcome(tab: BrowserTab) -> List<Text> { tab.texts(css(".account dd"))[1..] }

pub fn open_level(tab: BrowserTab, title: Str) {
  tab.click("Levels")
  tab.click(css(".name", showing: title))
}

pub fn warns(tab: BrowserTab) -> Bool {
  tab.count(css("[role=alert]"), showing: "couldn't be saved") > 0
}

// What Prune says, in a place that a screen reader is watching even while it's empty.
pub fn prune_notice(tab: BrowserTab) -> Text {
  expect tab.count(css(".pruned[role=status]")) == 1
  tab.texts(css(".pruned")).join("")
}

// Inspect's counts from the top down, such as "8|8 6|8".
pub fn counts_shown(tab: BrowserTab) -> Text { pairs_in(tab, ".count").join(" ") }

// Each preview, after the lane that it's drawn in, such as "1: 4|6".
pub fn previews_shown(tab: BrowserTab) -> List<Text> {
  var previews = pairs_in(tab, ".preview")
  for at in 0..previews.size {
    // The first lane is drawn at 68, and they're 64 apart.
    (x, _) = drawn_at(tab, ":nth-child({at + 1} of .preview)")
    previews[at] = "{((x - 4.0) / 64.0).to_fixed(0)}: {previews[at]}"
  }

  previews
}

// The mark that's drawn under each seesaw, or "-", by row and then from the left.
pub fn marks_shown(tab: BrowserTab) -> List<Text> {
  labels = tab.texts(css(".mark"))
  centers = List.filled_by(labels.size, at => drawn_at(tab, ":nth-child({at + 1} of .mark)"))
  var marks = List<(Text, Text)>()
  for at in 1..=tab.count(css(".seesaw")) {
    (x, y) = drawn_at(tab, ":nth-child({at} of .seesaw)")
    under = centers.find_where(center => center.0 == x and y < center.1 < y + 50.0)
    grip = css(":nth-child({at} of .grip)")
    label = under.map(index => labels[index])

    // A screen reader has to get the same.
    expect note_on(tab, grip) == label
    marks.push(
      (tab.name_of(grip).replace("Take down the seesaw in row ", "").pad_start(17), label else "-")
    )
  }

  expect marks.count(((_, label)) => label != "-") == labels.size
  marks.sorted().map(((_, label)) => label)
}

fn drawn_at(tab: BrowserTab, selector: Str) -> (F64, F64) {
  transform = tab.attribute(css(selector), "transform") else panic("it isn't placed")
  numbers =
    transform.replace("translate(", "").cut(')').0.words().list().filter_map(it => it.to_float())
  (numbers[0], numbers[1])
}

// What a screen reader says after this button's name.
pub fn note_on(tab: BrowserTab, target: Str) -> Text? {
  tab.texts(css("#{try tab.attribute(target, "aria-describedby")}")).join("")
}

fn pairs_in(tab: BrowserTab, selector: Str) -> List<Text> {
  var pairs = tab.texts(css("{selector} .clean"))
  for at, second in tab.texts(css("{selector} .sticky")) { pairs[at] += "|{second}" }
  pairs
}
