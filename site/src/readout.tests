// What the page shows, read off it for the page tests. Rows and lanes count from 1.
import test_tabs { BrowserTab, css }

// These three name a control, for a step or a question.
pub fn peg(row: Int, lane: Int) -> Text { "Peg in row {row}, lane {lane}" }

pub fn seesaw(row: Int, left: Int, right: Int) -> Text {
  "Take down the seesaw in row {row}, lanes {left} and {right}"
}

pub fn weak_mark(row: Int, left: Int, right: Int) -> Text {
  css(".pick[aria-label*='row {row}, lanes {left} and {right}']")
}

// A seesaw's row and its two lanes.
pub type Place = (Int, Int, Int)

// Reads a board such as "12 34 / 23".
pub fn places_in(board: Str) -> List<Place> {
  var places = List<Place>()
  for row, line in board.split('/').list() {
    for word in line.words() {
      digits = word.to_int() else panic("the board is miswritten")
      places.push((row + 1, digits / 10, digits % 10))
    }
  }

  places
}

pub fn places_shown(tab: BrowserTab) -> List<Place> {
  var places = List<Place>()
  for at in 1..=tab.count(css(".grip")) {
    numbers = numbers_in_name(tab, ":nth-child({at} of .grip)")
    places.push((numbers[0], numbers[1], numbers[2]))
  }

  places.sorted()
}

// The row and the lane of the peg that has been tapped, if there's one.
pub fn tapped_peg(tab: BrowserTab) -> (Int, Int)? {
  if tab.count(css(".peg[aria-pressed=true]")) == 0 { return none }
  [row, lane] = numbers_in_name(tab, ".peg[aria-pressed=true]") else panic("a peg is misnamed")
  (row, lane)
}

fn numbers_in_name(tab: BrowserTab, selector: Str) -> List<Int> {
  name = tab.attribute(css(selector), "aria-label") else panic("no name")
  name.replace(",", "").words().list().filter_map(word => word.to_int())
}

// Whether the board has just these seesaws, each given as its row and its two lanes.
pub fn shows_board(tab: BrowserTab, seesaws: [(Int, Int, Int)]) -> Bool {
  tab.count(css(".seesaw")) == seesaws.size
    and seesaws.all(((row, left, right)) => tab.is_visible(seesaw(row, left, right)))
}

pub fn is_untouched(tab: BrowserTab, board: Str) -> Bool {
  places_shown(tab) == places_in(board)
    and tab.is_disabled("Undo")
    and tab.count(css(".held, .outline")) == 0
}

// Heights are measured from the top of the window.
pub fn board_top(tab: BrowserTab) -> F64 { tab.bounding_box(css(".field")).y }

pub fn row_middle(tab: BrowserTab, row: Int) -> F64 {
  number = tab.bounding_box("Insert a row above row {row}")
  number.y + number.height / 2.0
}

pub fn middle_of(tab: BrowserTab, target: Str) -> (F64, F64) {
  box = tab.bounding_box(target)
  (box.x + box.width / 2.0, box.y + box.height / 2.0)
}

// In a narrow window, the bar that Go is in lies over the bottom of the page.
pub fn bottom_of_sight(tab: BrowserTab, window_height: F64 = 800.0) -> F64 {
  bar = tab.bounding_box(css(".launch"))
  if bar.x == 0.0 { bar.y } else { window_height }
}

// Whether all of every marble can be seen, with the ring round one that's gone astray.
pub fn shows_marbles(tab: BrowserTab, window_height: Int) -> Bool {
  marbles = tab.bounding_box(css(".marbles"))
  0.0 <= marbles.y <= bottom_of_sight(tab, window_height: F64(window_height)) - marbles.height
}

// Reads the marbles off the drawing, from left to right.
pub fn marbles_drawn(tab: BrowserTab) -> Text {
  labels = tab.texts(css(".marble"))
  var placed = List<(F64, Text)>()
  for at, label in labels {
    transform =
      tab.attribute(css(".marbles > :nth-child({at + 1})"), "transform") else panic("no marble")
    x = transform.replace("translate(", "").cut(' ').0.to_float() else panic("no position")
    placed.push((x, label))
  }

  placed.sorted_by(((x, _)) => x).map(((_, label)) => label).join(" ")
}

// The "Stuck" line, if there is one, and the "Out" line.
pub fn outcome(tab: BrowserTab) -> List<Text> { tab.texts(css(".account dd"))[1..] }

pub fn warns(tab: BrowserTab) -> Bool {
  tab.count(css("[role=alert]"), showing: "couldn't be saved") > 0
}

// What Prune says, in a place that a screen reader is watching even while it's empty.
pub fn prune_notice(tab: BrowserTab) -> Text {
  expect tab.count(css(".pruned[role=status]")) == 1
  tab.texts(css(".pruned")).join("")
}

// Inspect's counts from the top down, such as "8|8 6|8".
pub fn counts_shown(tab: BrowserTab) -> Text { pairs_in(tab, ".count").join(" ") }

// Each preview, after the lane that it's drawn in, such as "1: 4|6".
pub fn previews_shown(tab: BrowserTab) -> List<Text> {
  var previews = pairs_in(tab, ".preview")
  for at in 0..previews.size {
    // The first lane is drawn at 68, and they're 64 apart.
    (x, _) = drawn_at(tab, ":nth-child({at + 1} of .preview)")
    previews[at] = "{((x - 4.0) / 64.0).to_fixed(0)}: {previews[at]}"
  }

  previews
}

// The mark that's drawn under each seesaw, or "-", by row and then from the left.
pub fn marks_shown(tab: BrowserTab) -> List<Text> {
  labels = tab.texts(css(".mark"))
  centers = List.filled_by(labels.size, at => drawn_at(tab, ":nth-child({at + 1} of .mark)"))
  var marks = List<(Text, Text)>()
  for at in 1..=tab.count(css(".seesaw")) {
    (x, y) = drawn_at(tab, ":nth-child({at} of .seesaw)")
    under = centers.find_where(center => center.0 == x and y < center.1 < y + 50.0)
    grip = css(":nth-child({at} of .grip)")
    label = under.map(index => labels[index])

    // A screen reader has to get the same.
    expect note_on(tab, grip) == label
    marks.push(
      (tab.name_of(grip).replace("Take down the seesaw in row ", "").pad_start(17), label else "-")
    )
  }

  expect marks.count(((_, label)) => label != "-") == labels.size
  marks.sorted().map(((_, label)) => label)
}

fn drawn_at(tab: BrowserTab, selector: Str) -> (F64, F64) {
  transform = tab.attribute(css(selector), "transform") else panic("it isn't placed")
  numbers =
    transform.replace("translate(", "").cut(')').0.words().list().filter_map(it => it.to_float())
  (numbers[0], numbers[1])
}

// What a screen reader says after this button's name.
pub fn note_on(tab: BrowserTab, target: Str) -> Text? {
  tab.texts(css("#{try tab.attribute(target, "aria-describedby")}")).join("")
}

fn pairs_in(tab: BrowserTab, selector: Str) -> List<Text> {
  var pairs = tab.texts(css("{selector} .clean"))
  for at, second in tab.texts(css("{selector} .sticky")) { pairs[at] += "|{second}" }
  pairs
}

pub fn page_top(tab: BrowserTab) -> F64 { tab.bounding_box(css(".game")).y }

// Where the slider is when the marbles have landed.
pub fn end_of_roll(tab: BrowserTab) -> Text {
  tab.attribute("Rows rolled", "max") else panic("no slider")
}
