// All that the browser keeps between visits: the drafts, the best boards, and which level is open.
import storage
import ./best_boards
import ./drafts
import ./levels { Level, all_levels }

live last_level_id = storage.slot("seesaws.level", "", shows_notice: false)

pub live is_all_saved =
  drafts.are_all_saved and best_boards.are_all_saved and not @last_level_id.has_failed

pub fn last_level() -> Level {
  id = @last_level_id.value
  all_levels.first_where(level => level.id == id) else all_levels[0]
}

pub fn save_level(level: Level) { @last_level_id.set(level.id) }

// Saves all that's waiting. Whatever there's no room for goes on waiting.
pub fn save() {
  drafts.save()
  best_boards.save()
  if @last_level_id.has_failed { @last_level_id.set(copy @last_level_id.value) }
}
