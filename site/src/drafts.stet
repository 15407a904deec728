// Each level's board in progress. A changed one waits here until it's been saved, or until it gives
// way to one that another tab has saved.
import storage
import ./board { Board }
import ./levels { Level }
import ./shelves { Shelf }

const storage_key = "seesaws.drafts"

// A board that's waiting to be saved, and the saved board that it was made from.
data Revision { level: Level, base: Board, board: Board }

live saved = storage.slot(storage_key, Shelf {}, from_text: shelves.parse)

// These are by the level's id.
var waiting = Map<Text, Revision>()

pub live are_all_saved = @waiting.is_empty()

pub fn board_for(level: Level) -> Board {
  if @waiting.get(level.id) is some(revision) and not is_overtaken(revision) {
    return revision.board
  }

  saved_board(level)
}

fn saved_board(level: Level) -> Board { @saved.value.board_for(level) else level.starting_board() }

// The board waits for the next `save`.
pub fn change(level: Level, before: Board, changed: Board) {
  reread_and_drop_saved()
  base = @waiting.get(level.id)?.base else before
  @waiting[level.id] = Revision { level, base, board: changed }
}

// Adds all that's waiting to the newest shelf. If there's no room, it goes on waiting.
pub fn save() {
  if @waiting.is_empty() { return }
  reread_and_drop_saved()
  var shelf = copy @saved.value
  for id, revision in @waiting {
    if not is_overtaken(revision) { shelf.put(id, revision.board) }
  }

  if shelf != @saved.value { shelves.store(storage_key, shelf) }
  reread_and_drop_saved()
}

// A board stops waiting to be saved when it's been read back, whichever tab wrote it.
pub fn reread_and_drop_saved() {
  @saved.read_again()
  @waiting.retain((_, revision) => not saved_board(revision.level).looks_like(revision.board))
}

// Gives up each waiting board that has lost its place to another tab's, and returns their levels.
// Until then they count as unsaved, so none goes without the player's being told.
pub fn drop_overtaken() -> List<Level> {
  lost =
    @waiting.values().filter(revision => is_overtaken(revision)).map(revision => revision.level)
  for level in lost { _ = @waiting.swap_remove(level.id) }
  lost
}

fn is_overtaken(revision: Revision) -> Bool {
  theirs = @saved.value.board_for(revision.level) else return false
  not theirs.looks_like(revision.base) and not theirs.looks_like(revision.board)
}
