// Works out from the spec what the page may say of the level and the board that it shows, and
// checks that it does. It shares no code with the game. Rows and lanes count from 1, and a marble
// is its label.
import test_tabs { BrowserTab, css }
import ./levels { Level, all_levels }
import ./readout {
  Place, counts_shown, marbles_drawn, marks_shown, places_in, places_shown, previews_shown,
  tapped_peg,
}

pub type Verdict = no_verdict | passed | defeated

// Fails the test if the page says anything untrue, and returns the verdict that's on show.
pub fn audit_page(tab: BrowserTab) -> Verdict {
  titles = tab.texts(css("#level-title"))
  level = all_levels.first_where(it => titles == [it.title]) else panic("no level is on show")
  places = places_shown(tab)
  audit_board(tab, level, places)
  audit_roll(tab, level, places)
  audit_inspection(tab, level, places)

  lines = tab.texts(css(".verdict > h2, .verdict > p"))
  if lines == ["Go hunts for an order that defeats your board."] {
    expect tab.count(css(".tile, .prize, .goals .won")) == 0
    return :no_verdict
  }

  tiles = all_patterns(level.lanes).map(marbles => tile_selector(level, places, marbles))
  expect tab.count(css(".tile")) == tiles.size and tab.count(css(tiles.join(", "))) == tiles.size
  if passes(level, places) {
    expect lines[0] == "It sorts every order!"
    expect lines[1..]
      == List.filled(if level.has_jams { 1 } else { 0 }, "It doesn't matter which seesaw sticks.")
    (stars, points) = stars_and_points(level, places)
    expect tab.texts(css(".prize strong")) == ["{points.with_commas()} points"]
    expect tab.count(css(".prize .won")) == stars and tab.count(css(".goals .won")) == stars
    return :passed
  }

  order = labels(lines[0].strip_prefix("Defeated by ") else panic("a failing board has passed"))
  jam = places.first_where(it => lines.has("It slips when the seesaw in {place_name(it)}, sticks."))
  expect lines.size == if jam is none { 1 } else { 2 }
  expect level.has_jams or jam is none
  expect order.sorted() == List.filled_by(level.lanes, lane => "{lane + 1}")
  expect not is_in_order(landing(places, jam, order))
  expect tab.count(css(".prize, .goals .won")) == 0
  :defeated
}

fn audit_board(tab: BrowserTab, level: Level, places: [Place]) {
  expect tab.count(css(".groove")) == level.lanes and tab.count(css(".seesaw")) == places.size
  for at, (row, left, right) in places {
    expect right <= level.lanes and right - left <= (level.reach else level.lanes)
    expect has_room(places[..at], (row, left, right))
  }
}

fn audit_roll(tab: BrowserTab, level: Level, places: [Place]) {
  account = tab.texts(css(".account dd"))
  jam = places.first_where(place => account.has(place_name(place)))
  jams = if jam is none { 0 } else { 1 }
  expect tab.count(css(".seesaw.stuck")) == jams and (level.has_jams or jam is none)
  if jam is some((_, left, right)) {
    // The first lane is drawn at 68, and they're 64 apart. The pivot is midway between the ends.
    pivot = tab.attribute(css(".seesaw.stuck"), "transform")
    expect pivot?.starts_with("translate({4 + 32 * (left + right)} ") == true
  }

  if account.is_empty() { return }
  expect account.size == 2 + jams
  if account.last() == "…" { return }

  landed = landing(places, jam, labels(account[0]))
  expect account.last() == out_line(landed) and marbles_drawn(tab) == landed.join(" ")
  wanted = landed.sorted_by(label => weight(label))
  var astray = List<Text>()
  for lane, label in landed {
    if label != wanted[lane] { astray.push(label) }
  }

  expect tab.texts(css(".marble.astray")).sorted() == astray.sorted()
}

fn audit_inspection(tab: BrowserTab, level: Level, places: [Place]) {
  if tab.count(css(".tools :checked")) == 0 {
    expect tab.count(css(".count, .preview, .mark, .pick, .summary")) == 0
    return
  }

  counts =
    List.filled_by(length(places) + 1, rows => counts_of(level, places.filter(it => it.0 <= rows)))
  expect counts_shown(tab) == counts.join(" ")
  expect tab.texts(css(".goal"))
    == ["goal {level.lanes + 1}{if passes(level, places) { " ✓" } else { "" }}"]

  marks = places.map(place => mark_of(level, places, place))
  expect marks_shown(tab) == marks
  expect tab.count(css(".pick")) == marks.count(mark => mark.starts_with("weak"))
  kinds = labels(if level.has_jams { "idle spare weak" } else { "idle spare" })
  expect tab.texts(css(".summary dt"))
    == kinds.map(kind => "{marks.count(mark => mark.starts_with(kind))} {kind}")
  expect (tab.count(css(".summary .alert")) == 1) == (marks.count(mark => mark == "spare") > 1)
  expect tab.count(css(".summary button:enabled"))
    == (if marks.has("idle") or marks.has("spare") { 1 } else { 0 })

  var previews = List<Text>()
  if tapped_peg(tab) is some((row, from)) {
    for to in 1..=level.lanes {
      joined = (row, min(from, to), max(from, to))
      if 0 < (to - from).abs() <= (level.reach else level.lanes) and has_room(places, joined) {
        previews.push("{to}: {counts_of(level, places + [joined])}")
      }
    }
  }

  expect previews_shown(tab) == previews
}

fn counts_of(level: Level, places: [Place]) -> Text {
  clean = patterns_out(level.lanes, places, false).size
  if level.has_jams { "{clean}|{patterns_out(level.lanes, places, true).size}" } else { "{clean}" }
}

fn patterns_out(lanes: Int, places: [Place], has_jams: Bool) -> Set<List<Text>> {
  var seen = Set<List<Text>>()
  for marbles in all_patterns(lanes) {
    seen.add(landing(places, none, marbles))
    if has_jams {
      for jam in places { seen.add(landing(places, jam, marbles)) }
    }
  }

  seen
}

fn mark_of(level: Level, places: [Place], place: Place) -> Text {
  arriving = patterns_out(level.lanes, places.filter(it => it.0 < place.0), level.has_jams)
  if arriving.all(marbles => landing([place], none, marbles) == marbles) { return "idle" }
  if passes(level, places) and passes(level, places.filter(it => it != place)) { return "spare" }
  spoiled = spoiled_by(level, places, place).size
  if level.has_jams and spoiled > 0 { "weak {spoiled}" } else { "-" }
}

// The idle seesaws come down together, and then the lowest that's idle or spare, while there's one.
pub fn left_by_prune(level: Level, places: [Place]) -> List<Place> {
  var rest = places.filter(place => mark_of(level, places, place) != "idle")
  loop {
    lowest = rest.find_last_where(place => mark_of(level, rest, place) is "idle" | "spare")
      else return rest
    _ = rest.remove(lowest)
  }
}

// They're in the tiles' order.
pub fn spoiled_by(level: Level, places: [Place], jam: Place) -> List<List<Text>> {
  all_patterns(level.lanes).filter(
    marbles => is_in_order(landing(places, none, marbles))
      and not is_in_order(landing(places, jam, marbles))
  )
}

// Matches only a tile that has this pattern, with the right words and color.
fn tile_selector(level: Level, places: [Place], marbles: [Text]) -> Text {
  (class, words) = if not is_in_order(landing(places, none, marbles)) {
    (".unsorted:not(.jammed)", "not sorted")
  } else if not is_safe(level, places, marbles) {
    (".jammed:not(.unsorted)", "spoiled by a jam")
  } else {
    (":not(.unsorted, .jammed)", "sorted")
  }

  ".tile{class}[aria-label='{marbles.join(" ")}: {words}']"
}

pub fn passes(level: Level, places: [Place]) -> Bool {
  all_patterns(level.lanes).all(marbles => is_safe(level, places, marbles))
}

fn is_safe(level: Level, places: [Place], marbles: [Text]) -> Bool {
  is_in_order(landing(places, none, marbles))
    and (not level.has_jams or places.all(jam => is_in_order(landing(places, jam, marbles))))
}

fn all_patterns(lanes: Int) -> List<List<Text>> {
  if lanes == 0 { return [[]] }
  all_patterns(lanes - 1).flat_map(rest => [rest + ["L"], rest + ["H"]])
}

pub fn stars_and_points(level: Level, places: [Place]) -> (Int, Int) {
  par = places_in(level.par)
  (extra_seesaws, extra_rows) = (places.size - par.size, length(places) - length(par))
  (
    1 + [extra_seesaws, extra_rows].count(extra => extra <= 0),
    1000 - 10 * extra_seesaws - 20 * extra_rows,
  )
}

pub fn length(places: [Place]) -> Int { places.map(place => place.0).max() else 0 }

pub fn share_a_lane(a: Place, b: Place) -> Bool {
  [a.1, a.2].any(lane => lane == b.1 or lane == b.2)
}

pub fn has_room(places: [Place], wanted: Place) -> Bool {
  not places.any(place => place.0 == wanted.0 and share_a_lane(place, wanted))
}

pub fn landing(places: [Place], jam: Place?, marbles: [Text]) -> List<Text> {
  var lanes: List<Text> = marbles
  for place in places.sorted() {
    (left, right) = (place.1 - 1, place.2 - 1)
    if jam != place and weight(lanes[left]) > weight(lanes[right]) { lanes.swap(left, right) }
  }

  lanes
}

pub fn out_line(landed: [Text]) -> Text {
  "{landed.join(" ")}, {if is_in_order(landed) { "sorted" } else { "not sorted" }}"
}

pub fn place_name(place: Place) -> Text { "row {place.0}, lanes {place.1} and {place.2}" }

pub fn labels(marbles: Str) -> List<Text> { marbles.words().list().map(word => Text(word)) }

fn is_in_order(marbles: [Text]) -> Bool { marbles == marbles.sorted_by(label => weight(label)) }

fn weight(label: Str) -> Int {
  match label {
    "L" => 0
    "H" => 1
    else => label.to_int() else panic("that's no marble")
  }
}
