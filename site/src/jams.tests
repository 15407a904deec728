// Plays generated sessions on the page, and on a plain model in which each seesaw has a name. The
// model shares no code with the game. Rows and lanes count from 1.
import random
import test_tabs { BrowserTab, css }
import ./player { outcome, shows_board }

with test_tabs

type Step = hang | take_down | drag | insert | tidy | clear | restore | undo | redo | roll

data Piece { name: Int, row: Int, left: Int, right: Int }

data Session {
  pieces: List<Piece> = [],
  past: List<List<Piece>> = [],
  future: List<List<Piece>> = [],
  names_given: Int = 0,
  marbles: List<Text> = [],
  stuck: Int? = none,
}

const lane_pairs = [(1, 2), (2, 3), (1, 3)]
const first_places = [(1, 1, 2), (3, 1, 2), (5, 2, 3)]
const best_places = [(1, 1, 3), (2, 2, 3), (3, 1, 2), (4, 1, 2), (5, 2, 3)]

test "whatever is done to the board, a jam stays with its own seesaw" {
  set_time_limit(5m)
  var rng = random.new(each(1, 2, 3)), session = Session {}
  tab = player.open_with("jam-three", "12 / / 12 / / 23")
  tab.store(:local, "seesaws.best", `{"boards":{"jam-three":"13 / 23 / 12 / 12 / 23"}}`)
  tab.resize(1280, 2200)
  tab.set_frame_rate(4)
  session.pieces = first_places.map(place => session.new_piece(place))
  session.roll(tab, rng.below(4))
  for _ in 0..6 {
    // Undo and the moves come up more often, so that a jam lives through several of them.
    var steps: List<Step> = Step.all + [:undo, :undo, :drag, :drag, :hang]
    rng.shuffle(edit steps)
    for step in steps {
      landing_before = session.landing()
      if not session.play(tab, step, rng.below(1000), rng.below(1000)) { continue }
      expect shows_board(tab, session.pieces.map(piece => piece.place()))
      stuck_lines = session.pieces.filter(piece => piece.name == session.stuck).map(stuck_line)
      expect outcome(tab) == stuck_lines + [session.landing()]
      expect tab.count(css(".seesaw.stuck")) == stuck_lines.size
      if step is :insert | :tidy { expect outcome(tab).last() == landing_before }
    }
  }
}

// Takes the step on the page and in the model. Returns false if it can't be taken now.
fn Session.play(edit self, tab: BrowserTab, step: Step, pick: Int, row_pick: Int) -> Bool {
  var pieces = copy @pieces
  length = pieces.map(piece => piece.row).max() else 0
  row = row_pick % (length + 1) + 1
  if pieces.is_empty() and step is :take_down | :drag | :insert | :clear { return false }
  match step {
    :hang => {
      (left, right) = lane_pairs[pick % lane_pairs.size]
      if is_taken(pieces, row) { return false }
      player.hang(tab, row, left, right)
      pieces.push(@new_piece((row, left, right)))
    }
    :take_down => tab.click(pieces.remove(pick % pieces.size).handle())
    :drag => {
      if is_taken(pieces, row) { return false }
      edit piece = pieces[pick % pieces.size]
      tab.drag(piece.handle(), player.peg(row, 1))
      piece.row = row
    }
    :insert => {
      opened = min(row, length)
      tab.click("Insert a row above row {opened}")
      for edit piece in pieces {
        if piece.row >= opened { piece.row += 1 }
      }
    }
    :tidy => {
      if length == pieces.size { return false }
      tab.click("Tidy")
      for at in 0..pieces.size { pieces[at].row = at + 1 }
    }
    :clear => {
      tab.click("Clear")
      pieces = []
    }
    :restore => {
      if pieces.map(piece => piece.place()) == best_places { return false }
      tab.click("Restore")
      pieces = best_places.map(
        place => pieces.first_where(piece => piece.place() == place) else @new_piece(place)
      )
    }
    :undo => return step_through(tab, "Undo", edit @pieces, edit @past, edit @future)
    :redo => return step_through(tab, "Redo", edit @pieces, edit @future, edit @past)
    :roll => {
      @roll(tab, pick % 4)
      return true
    }
  }

  @past.push(@pieces)
  @future.clear()
  @pieces = pieces.sorted_by(piece => piece.row)
  true
}

fn step_through(
  tab: BrowserTab,
  button: Str,
  edit pieces: List<Piece>,
  edit from: List<List<Piece>>,
  edit to: List<List<Piece>>,
) -> Bool {
  reached = from.pop() else return false
  tab.click(button)
  to.push(replace(edit pieces, reached))
  true
}

// The page chooses the marbles and the jam, and the model reads them off it.
fn Session.roll(edit self, tab: BrowserTab, source: Int) {
  tab.click(if source == 0 { "Shuffle" } else { "Go" })
  if source == 2 { tab.click(css(".tile:nth-child(5)")) }
  if source == 3 and tab.is_visible("Next failure") { tab.click("Next failure") }
  tab.type("Rows rolled", tab.attribute("Rows rolled", "max") else panic("no slider"))
  @marbles = tab.texts(css(".account dd"))[0].words().list().map(word => Text(word))
  @stuck = @pieces.first_where(piece => outcome(tab).has(stuck_line(piece)))?.name
}

fn Session.new_piece(edit self, place: (Int, Int, Int)) -> Piece {
  @names_given += 1
  Piece { name: @names_given, row: place.0, left: place.1, right: place.2 }
}

fn Session.landing(self) -> Text {
  var lanes = copy @marbles
  for piece in @pieces {
    (left, right) = (piece.left - 1, piece.right - 1)
    if piece.name != @stuck and weight(lanes[left]) > weight(lanes[right]) {
      lanes.swap(left, right)
    }
  }

  verdict = if lanes == lanes.sorted_by(label => weight(label)) { "sorted" } else { "not sorted" }
  "{lanes.join(" ")}, {verdict}"
}

table weight(label: Str) -> Int {
  "L" or "1" => 1
  "2"        => 2
  else       => 3
}

// On three lanes, a row has room for only one seesaw.
fn is_taken(pieces: [Piece], row: Int) -> Bool { pieces.any(piece => piece.row == row) }

fn Piece.place(self) -> (Int, Int, Int) { (@row, @left, @right) }

fn Piece.handle(self) -> Text { player.seesaw(@row, @left, @right) }

fn stuck_line(piece: Piece) -> Text { "row {piece.row}, lanes {piece.left} and {piece.right}" }
