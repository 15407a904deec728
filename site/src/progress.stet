// What the browser keeps between visits. Boards are kept in their notation, by the level's id.
import storage
import ./board { Board }
import ./levels { Level, all_levels }
import ./notation
import ./workshop

live open_level = storage.slot("seesaws.level", "")

live drafts =
  storage.slot("seesaws.drafts", Map<Text, Text>(), on.outside_change: workshop.catch_up())

pub fn last_level_index() -> Int {
  id = @open_level.value
  all_levels.find_where(level => level.id == id) else 0
}

pub fn save_level(level: Level) { @open_level.set(level.id) }

pub fn draft(level: Level) -> Board { board_in(@drafts.value, level) else level.starting_board() }

pub fn save_draft(level: Level, board: Board) {
  @drafts.change(boards => boards[level.id] = notation.write(board))
}

// What's saved may have been damaged, so a board that breaks a rule counts as no board.
fn board_in(boards: Map<Text, Text>, level: Level) -> Board? {
  board = try notation.parse(level.lanes, try boards.get(level.id))
  if level.allows(board) { board } else { none }
}
