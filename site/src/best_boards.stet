// Each level's best board. A new one waits here until it, or one that's as good, has been saved.
import storage
import ./board { Board }
import ./hunt { Report }
import ./levels { Level, all_levels }
import ./score { Score }
import ./shelves { Shelf }

const storage_key = "seesaws.best"

pub data Record { board: Board, score: Score }

live saved = storage.slot(storage_key, Shelf {}, from_text: shelves.parse)

// Scores aren't saved. Each best board is hunted again, so a score always has a true pass behind
// it.
live saved_records = Map.of(all_levels, level => (level.id, record_in(@saved.value, level)))

// These are by the level's id.
var waiting = Map<Text, Record>()

pub live are_all_saved = @waiting.is_empty()
pub live records = all_levels.map(level => record_of(level))
pub live total_stars = @records.sum(record => record?.score.stars() else 0)

fn record_in(shelf: Shelf, level: Level) -> Record? {
  board = try shelf.board_for(level)
  Record { board, score: try score.earned(level, Report(board, level.has_jams)) }
}

fn record_of(level: Level) -> Record? {
  if @waiting.get(level.id) is some(record) { record } else { @saved_records[level.id] }
}

// The record waits for the next `save`.
pub fn keep_if_best(level: Level, record: Record) {
  if is_better(record, record_of(level)) { @waiting[level.id] = record }
}

fn is_better(record: Record, best: Record?) -> Bool {
  rival = best else return true
  record.score.beats(rival.score)
}

// Adds all that's waiting to the newest shelf. If there's no room, it goes on waiting.
pub fn save() {
  if @waiting.is_empty() { return }
  reread_and_drop_matched()
  var shelf = copy @saved.value
  for id, record in @waiting { shelf.put(id, record.board) }
  if shelf != @saved.value { shelves.store(storage_key, shelf) }
  reread_and_drop_matched()
}

// A record stops waiting when one that's as good has been read back, whichever tab wrote it.
pub fn reread_and_drop_matched() {
  @saved.read_again()
  rivals = @saved_records
  @waiting.retain((id, record) => is_better(record, rivals[id]))
}
