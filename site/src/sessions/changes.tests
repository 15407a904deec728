// Makes random changes to a board, with jams, Inspect and Prune, on the page and on a plain model
// in which each seesaw has a name. The model shares no code with the game. Rows and lanes count
// from 1.
import random
import test_tabs { BrowserTab, css }
import ../audit { audit_page, has_room, place_name, share_a_lane }
import ../levels { Level, all_levels }
import ../player { hang, wind_to_end }
import ../readout { Place, outcome, peg, places_in, prune_notice, seesaw, shows_board, weak_mark }
import ../setup { open_with, shelf_with }

with test_tabs

type Step = hang | take_down | drag | insert | tidy | clear | restore | prune | undo | redo | roll

data Piece { name: Int, row: Int, left: Int, right: Int }

data Session {
  level: Level,
  best: List<Place>,
  pieces: List<Piece> = [],
  past: List<List<Piece>> = [],
  future: List<List<Piece>> = [],
  names_given: Int = 0,
  marbles: List<Text> = [],
  stuck: Int? = none,
  has_verdict: Bool = false,
  prune_notice: Text = "",
}

test "whatever is done to the board, a jam stays with its own seesaw" {
  set_time_limit(5m)
  _ = play_session("jam-three", "12 / / 12 / / 23", each(1, 2, 3))
}

test "a jam stays with its own seesaw when that shares its row with others" {
  set_time_limit(5m)

  // Some of each board's seesaws are in par's places, so that Restore leaves them up.
  (level_id, board, seed): (Str, Str, u64) = each(
    ("jam-four", "14 23 / / 13 24 / 12 34", 4),
    ("jam-neighbors", "12 34 / 12 34 / / 23", 5),
    ("jam-six", "15 24 / 13 25 46 / / 12 34 56", 6),
    ("jam-eight", "17 24 36 58 / / 15 26 / 18 23 45", 7),
  )

  crowded = play_session(level_id, board, seed)
  for step in [Step.drag, :restore, :undo, :redo] { expect crowded.has(step) }
}

test "whatever is done to the board, Inspect stays true, and so do its weak marks' rolls" {
  set_time_limit(5m)

  // The last has both spare and idle seesaws, for Prune.
  (level_id, board, seed): (Str, Str, u64) = each(
    ("jam-three", "12 / 23 / 12", 8),
    ("jam-neighbors", "12 34 / 23 / 12 34 / 23", 9),
    ("jam-three", "12 / 12 / 13 / 23 / 12 / 23 / 13", 10),
  )

  _ = play_session(level_id, board, seed, is_inspected: true)
}

// Returns the steps that changed the board while the stuck seesaw shared a row, before or after.
fn play_session(level_id: Str, board: Str, seed: u64, is_inspected: Bool = false) -> List<Step> {
  level = all_levels.first_where(it => it.id == level_id) else panic("no such level")
  var rng = random.new(seed), session = Session { level, best: places_in(level.par) }
  tab = open_with(level_id, board)
  tab.store(:local, "seesaws.best", shelf_with(level_id, level.par))
  tab.resize(1280, 2200)
  tab.set_frame_rate(4)
  if is_inspected { tab.click("Inspect") }
  session.pieces = places_in(board).map(place => session.new_piece(place))
  session.roll(tab, rng.below(4))
  var crowded = List<Step>()
  for _ in 0..6 {
    // Undo and the moves come up more often, so that a jam lives through several of them.
    var steps: List<Step> = Step.all + [:undo, :undo, :drag, :drag, :hang]
    if not is_inspected { steps.retain(step => step != :prune) }
    rng.shuffle(edit steps)
    for step in steps + [:undo, :redo] {
      before = copy session
      if not session.play(tab, step, rng.below(1000), rng.below(1000)) { continue }
      session.compare_with(tab)
      if is_inspected { expect prune_notice(tab) == session.prune_notice }
      if step is :insert | :tidy { expect outcome(tab).last() == before.landing() }
      if before.pieces != session.pieces and (before.is_crowded() or session.is_crowded()) {
        crowded.push(step)
      }
    }

    if is_inspected { session.inspect(tab, rng.below(1000)) }
  }

  crowded
}

fn Session.compare_with(self, tab: BrowserTab) {
  expect shows_board(tab, @places())
  stuck_lines: List<Text> = if @jam() is some(jam) { [place_name(jam)] } else { [] }
  expect outcome(tab) == stuck_lines + [@landing()]
  expect tab.count(css(".seesaw.stuck")) == stuck_lines.size
  expect (audit_page(tab) != :no_verdict) == @has_verdict
}

// Chooses a peg, and lets it go. Then it goes once round a weak mark's patterns, if there's one.
fn Session.inspect(edit self, tab: BrowserTab, pick: Int) {
  tab.click(css(":nth-child({pick % tab.count(css(".peg")) + 1} of .peg)"))
  @compare_with(tab)
  tab.press("escape")

  weak = @pieces.filter(it => not audit.spoiled_by(@level, @places(), it.place()).is_empty())
  if weak.is_empty() { return }
  piece = weak[pick % weak.size]
  spoiled = audit.spoiled_by(@level, @places(), piece.place())
  tab.click("Shuffle")
  for marbles in spoiled + spoiled[..1] {
    tab.click(weak_mark(piece.row, piece.left, piece.right))
    wind_to_end(tab)
    @marbles = marbles
    @stuck = piece.name
    @compare_with(tab)
    expect @landing().ends_with("not sorted")
  }
}

// Takes the step on the page and in the model. Returns false if it can't be tried now.
fn Session.play(edit self, tab: BrowserTab, step: Step, pick: Int, row_pick: Int) -> Bool {
  var pieces = copy @pieces
  length = audit.length(@places())
  row = row_pick % min(length + 1, 20) + 1
  if pieces.is_empty() and step is :take_down | :drag | :insert | :clear { return false }
  match step {
    :hang => {
      free = @free_places(row)
      if free.is_empty() { return false }
      (_, left, right) = free[pick % free.size]
      hang(tab, row, left, right)
      if right - left <= (@level.reach else 8) { pieces.push(@new_piece((row, left, right))) }
    }
    :take_down => tab.click(pieces.remove(pick % pieces.size).handle())
    :drag => {
      // Half of the drags are of the stuck seesaw.
      stuck_at = pieces.find_where(it => pick < 500 and it.name == @stuck)
      edit piece = pieces[stuck_at else (pick % pieces.size)]
      if row == piece.row { return false }
      if has_room(@places(), (row, piece.left, piece.right)) {
        tab.drag(piece.handle(), peg(row, piece.left))
        piece.row = row
      } else {
        tab.drag(piece.handle(), "Insert a row above row {row}")
      }
    }
    :insert => {
      opened = min(row, length)
      tab.click("Insert a row above row {opened}")
      for edit piece in pieces {
        if piece.row >= opened and length < 20 { piece.row += 1 }
      }
    }
    :tidy => {
      for at in 0..pieces.size {
        in_the_way = pieces[..at].filter(it => share_a_lane(it.place(), pieces[at].place()))
        pieces[at].row = (in_the_way.map(it => it.row).max() else 0) + 1
      }

      // The button is off when the board is tidy already, but the key isn't.
      expect tab.is_disabled("Tidy") == (pieces == @pieces)
      if pieces == @pieces { tab.press_in("Go", "t") } else { tab.click("Tidy") }
    }
    :clear => {
      tab.click("Clear")
      pieces = []
    }
    :restore => {
      if @places() == @best { return false }
      tab.click("Restore")
      pieces = (copy @best).map(
        place => pieces.first_where(piece => piece.place() == place) else @new_piece(place)
      )
    }
    :prune => {
      rest = audit.left_by_prune(@level, @places())
      pieces.retain(piece => rest.has(piece.place()))
      if pieces == @pieces { tab.press_in("Go", "p") } else { tab.click("Prune") }
    }
    :undo | :redo => {
      has_moved = if step == :undo {
        step_through(tab, "Undo", edit @pieces, edit @past, edit @future)
      } else {
        step_through(tab, "Redo", edit @pieces, edit @future, edit @past)
      }

      if has_moved {
        @has_verdict = false
        @prune_notice = ""
      }

      return has_moved
    }
    :roll => {
      @roll(tab, pick % 4)
      return true
    }
  }

  // A change that's refused leaves the verdict up, and is no step for Undo.
  if pieces == @pieces { return true }
  fewer = @pieces.size - pieces.size
  @prune_notice = if step == :prune {
    "Pruned {fewer} seesaw{if fewer > 1 { "s" } else { "" }}."
  } else {
    ""
  }

  @past.push(@pieces)
  @future.clear()
  @pieces = pieces.sorted_by(piece => piece.place())
  @has_verdict = false
  true
}

fn step_through(
  tab: BrowserTab,
  button: Str,
  edit pieces: List<Piece>,
  edit from: List<List<Piece>>,
  edit to: List<List<Piece>>,
) -> Bool {
  reached = from.pop() else return false
  tab.click(button)
  to.push(replace(edit pieces, reached))
  true
}

// The page chooses the marbles and the jam, and the model reads them off it.
fn Session.roll(edit self, tab: BrowserTab, source: Int) {
  tab.click(if source == 0 { "Shuffle" } else { "Go" })
  if source != 0 { @has_verdict = true }
  if source == 2 { tab.click(css(".tile:nth-child(5)")) }
  if source == 3 and tab.is_visible("Next failure") { tab.click("Next failure") }
  wind_to_end(tab)
  @marbles = audit.labels(tab.texts(css(".account dd"))[0])
  lines = outcome(tab)
  @stuck = @pieces.first_where(piece => lines.has(place_name(piece.place())))?.name

  if audit.passes(@level, @places()) { return }
  if source is 1 | 3 { expect @landing().ends_with(", not sorted") }
  if source == 1 {
    // What's rolled is the very defeat that's named.
    var named: List<Text> = ["Defeated by {@marbles.join(" ")}"]
    if @jam() is some(jam) {
      named.push("It slips when the seesaw in {place_name(jam)}, sticks.")
    }

    expect tab.texts(css(".verdict > *")) == named
  }
}

fn Session.new_piece(edit self, place: Place) -> Piece {
  @names_given += 1
  Piece { name: @names_given, row: place.0, left: place.1, right: place.2 }
}

fn Session.places(self) -> List<Place> { @pieces.map(piece => piece.place()) }

fn Session.free_places(self, row: Int) -> List<Place> {
  var free = List<Place>()
  for right in 1..=@level.lanes {
    for left in 1..right {
      if has_room(@places(), (row, left, right)) { free.push((row, left, right)) }
    }
  }

  free
}

fn Session.jam(self) -> Place? { @pieces.first_where(piece => piece.name == @stuck)?.place() }

fn Session.is_crowded(self) -> Bool {
  @jam() is some(jam) and @pieces.count(piece => piece.row == jam.0) > 1
}

fn Session.landing(self) -> Text { audit.out_line(audit.landing(@places(), @jam(), @marbles)) }

fn Piece.place(self) -> Place { (@row, @left, @right) }

fn Piece.handle(self) -> Text { seesaw(@row, @left, @right) }
