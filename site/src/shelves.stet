// The form in which boards are saved, and what's salvaged when that has been damaged.
import json { Json }
import ./board { Board }
import ./levels { Level }
import ./notation

// Boards are kept in their notation, by the level's id.
pub data Shelf { boards: Map<Text, Text> = Map() }
Shelf is Json { is_saved = true }

// What's saved may have been damaged, so a board that breaks a rule counts as no board.
pub fn Shelf.board_for(self, level: Level) -> Board? {
  board = try notation.parse(level.lanes, try @boards.get(level.id))
  if level.allows(board) { board } else { none }
}

pub fn Shelf.put(edit self, level_id: Str, board: Board) {
  @boards[level_id] = notation.write(board)
}

pub fn parse(text: Str) -> Shelf? { json.try_decode<Shelf>(text) else salvage(text) }

// Keeps each entry that's still text. Returns none if the entries can't be told apart.
fn salvage(text: Str) -> Shelf? {
  options = json.Options { allow_duplicates: true, keep_deeper_raw: true }
  damaged = json.parse_with(text, options) catch _ { return none }
  entries = damaged.at("boards").entries() catch _ { return none }
  var shelf = Shelf {}
  for entry in entries {
    if entry.value.as_text() is some(board) { shelf.boards[entry.name] = board }
  }

  shelf
}

// A shelf is written here, and not through its slot, so that the slot always holds what's really
// saved. A slot that has failed to save keeps its own value, and stops taking another tab's.
pub fn store(key: Str, shelf: Shelf) {
  // Text that's no shelf at all is copied aside first, as a slot would copy it.
  if Storage.get(:local, key) is some(text) and parse(text) is none {
    _ = Storage.set(:local, "{key}.unread", text)
  }

  _ = Storage.set(:local, key, json.encode(shelf))
}
