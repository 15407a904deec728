// What the browser keeps between visits, and what this tab has yet to save there.
import json { Json }
import storage
import ./board { Board }
import ./hunt { Report }
import ./levels { Level, all_levels }
import ./notation
import ./score { Score }
import ./workshop

const drafts_key = "seesaws.drafts"
const best_key = "seesaws.best"

// Boards are kept in their notation, by the level's id.
data Shelf { boards: Map<Text, Text> = Map() }
Shelf is Json { is_saved = true }

pub data Record { board: Board, score: Score }

// A board that's waiting to be saved, and the saved board that it was made from.
data Revision { level: Level, base: Board, board: Board }

live open_level = storage.slot("seesaws.level", "", shows_notice: false)

// These two are written by `store`, and not through the slot, so they always hold what's really
// saved. A slot that has failed to save keeps its own value, and stops taking another tab's.
live drafts = storage.slot(drafts_key, Shelf {}, from_text: read_shelf)
live best_boards = storage.slot(best_key, Shelf {}, from_text: read_shelf)

live other_tabs = storage.watch("seesaws.", on.outside_change: take_news())

// Both are by the level's id.
var unsaved_drafts = Map<Text, Revision>()
var unsaved_records = Map<Text, Record>()

pub live is_all_saved =
  @unsaved_drafts.is_empty() and @unsaved_records.is_empty() and not @open_level.has_failed

// Scores aren't saved. Each best board is hunted again, so a score always has a true pass behind
// it.
live saved_records = Map.of(all_levels, level => (level.id, record_in(@best_boards.value, level)))

pub live records = all_levels.map(level => record_of(level))
pub live total_stars = @records.sum(record => record?.score.stars() else 0)

pub fn last_level_index() -> Int {
  id = @open_level.value
  all_levels.find_where(level => level.id == id) else 0
}

pub fn save_level(level: Level) { @open_level.set(level.id) }

pub fn draft(level: Level) -> Board {
  if @unsaved_drafts.get(level.id) is some(revision) and not is_overtaken(revision) {
    return revision.board
  }

  draft_in(@drafts.value, level)
}

fn record_of(level: Level) -> Record? {
  if @unsaved_records.get(level.id) is some(record) { record } else { @saved_records[level.id] }
}

// The board waits for the next `save`.
pub fn change_draft(level: Level, before: Board, changed: Board) {
  read_drafts()
  base = @unsaved_drafts.get(level.id)?.base else before
  @unsaved_drafts[level.id] = Revision { level, base, board: changed }
}

// The record waits for the next `save`.
pub fn keep_if_best(level: Level, record: Record) {
  if is_better(record, record_of(level)) { @unsaved_records[level.id] = record }
}

// Adds all that's waiting to the newest shelves. Whatever there's no room for goes on waiting.
pub fn save() {
  if not @unsaved_drafts.is_empty() { save_drafts() }
  if not @unsaved_records.is_empty() { save_records() }
  if @open_level.has_failed { @open_level.set(copy @open_level.value) }
}

// Gives up each unsaved board that has lost its place to another tab's, and returns their levels.
// Until then they count as unsaved, so none goes without the player's being told.
pub fn drop_overtaken() -> List<Level> {
  lost = @unsaved_drafts.values()
    .filter(revision => is_overtaken(revision))
    .map(revision => revision.level)
  for level in lost { _ = @unsaved_drafts.swap_remove(level.id) }
  lost
}

fn is_overtaken(revision: Revision) -> Bool {
  saved = board_in(@drafts.value, revision.level) else return false
  not saved.looks_like(revision.base) and not saved.looks_like(revision.board)
}

fn is_better(record: Record, best: Record?) -> Bool {
  rival = best else return true
  record.score.beats(rival.score)
}

fn save_drafts() {
  read_drafts()
  var shelf = copy @drafts.value
  for id, revision in @unsaved_drafts {
    if not is_overtaken(revision) { shelf.boards[id] = notation.write(revision.board) }
  }

  if shelf != @drafts.value { store(drafts_key, shelf) }
  read_drafts()
}

fn save_records() {
  read_records()
  var shelf = copy @best_boards.value
  for id, record in @unsaved_records { shelf.boards[id] = notation.write(record.board) }
  if shelf != @best_boards.value { store(best_key, shelf) }
  read_records()
}

// Text that's no shelf at all is copied aside first, as a slot would copy it.
fn store(key: Str, shelf: Shelf) {
  if Storage.get(:local, key) is some(text) and read_shelf(text) is none {
    _ = Storage.set(:local, "{key}.unread", text)
  }

  _ = Storage.set(:local, key, json.encode(shelf))
}

// A board stops waiting to be saved when it's been read back, whichever tab wrote it.
fn read_drafts() {
  @drafts.read_again()
  shelf = @drafts.value
  @unsaved_drafts.retain(
    (_, revision) => not draft_in(shelf, revision.level).looks_like(revision.board)
  )
}

// A record stops waiting when one that's as good has been read back.
fn read_records() {
  @best_boards.read_again()
  saved = @saved_records
  @unsaved_records.retain((id, record) => is_better(record, saved[id]))
}

fn take_news() {
  read_drafts()
  read_records()
  workshop.catch_up()
}

fn read_shelf(text: Str) -> Shelf? { json.try_decode<Shelf>(text) else salvage(text) }

// Keeps each entry that's still text. Returns none if the entries can't be told apart.
fn salvage(text: Str) -> Shelf? {
  options = json.Options { allow_duplicates: true, keep_deeper_raw: true }
  damaged = json.parse_with(text, options) catch _ { return none }
  entries = damaged.at("boards").entries() catch _ { return none }
  var shelf = Shelf {}
  for entry in entries {
    if entry.value.as_text() is some(board) { shelf.boards[entry.name] = board }
  }

  shelf
}

fn draft_in(shelf: Shelf, level: Level) -> Board {
  board_in(shelf, level) else level.starting_board()
}

fn record_in(shelf: Shelf, level: Level) -> Record? {
  board = try board_in(shelf, level)
  Record { board, score: try score.earned(level, Report(board, level.has_jams)) }
}

// What's saved may have been damaged, so a board that breaks a rule counts as no board.
fn board_in(shelf: Shelf, level: Level) -> Board? {
  board = try notation.parse(level.lanes, try shelf.boards.get(level.id))
  if level.allows(board) { board } else { none }
}
