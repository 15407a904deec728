// What the browser keeps between visits.
import json { Json }
import storage
import ./board { Board }
import ./hunt { Report }
import ./levels { Level, all_levels }
import ./notation
import ./score { Score }
import ./workshop

// Boards are kept in their notation, by the level's id.
data Shelf is Json { boards: Map<Text, Text> = Map() }

pub data Record { board: Board, score: Score }

live open_level = storage.slot("seesaws.level", "")

live drafts = storage.slot("seesaws.drafts", Shelf {}, on.outside_change: workshop.catch_up())

live best_boards = storage.slot("seesaws.best", Shelf {})

// Scores aren't saved. Each best board is hunted again, so a score always has a true pass behind
// it.
pub live records = all_levels.map(level => record_in(@best_boards.value, level))
pub live total_stars = @records.sum(record => record?.score.stars() else 0)

pub fn last_level_index() -> Int {
  id = @open_level.value
  all_levels.find_where(level => level.id == id) else 0
}

pub fn save_level(level: Level) { @open_level.set(level.id) }

pub fn draft(level: Level) -> Board { draft_in(@drafts.value, level) }

// Returns false, and saves nothing, if another tab has already replaced the board that was changed.
pub fn replace_draft(level: Level, before: Board, changed: Board) -> Bool {
  @drafts.change(shelf => {
    if not draft_in(shelf, level).looks_like(before) { return false }
    shelf.boards[level.id] = notation.write(changed)
    true
  })
}

pub fn save_if_best(level: Level, record: Record) {
  @best_boards.change(shelf => {
    if record_in(shelf, level) is some(best) and not record.score.beats(best.score) { return }
    shelf.boards[level.id] = notation.write(record.board)
  })
}

fn draft_in(shelf: Shelf, level: Level) -> Board {
  board_in(shelf, level) else level.starting_board()
}

fn record_in(shelf: Shelf, level: Level) -> Record? {
  board = try board_in(shelf, level)
  Record { board, score: try score.earned(level, Report(board, level.has_jams)) }
}

// What's saved may have been damaged, so a board that breaks a rule counts as no board.
fn board_in(shelf: Shelf, level: Level) -> Board? {
  board = try notation.parse(level.lanes, try shelf.boards.get(level.id))
  if level.allows(board) { board } else { none }
}
