// The level that's open, the board that's being built for it, and the verdict on that board.
import storage
import extra/undo
import ./attempt { Attempt }
import ./best_boards
import ./board { Board, Row, Seesaw, max_rows }
import ./drafts
import ./hands
import ./hunt { Report }
import ./inspector
import ./layout { Layout }
import ./levels { Level, all_levels }
import ./progress
import ./rearrange {
  Direction, next_free_row, rebuilt_like, tidied, with_row_opened, with_seesaw_moved,
}
import ./replay
import ./score { cost_of }
import ./wording { clash_notice }

const no_room = "A lane can't touch two seesaws in the same row."

// The board is drawn with at least par's rows. Where par is very short it gets this many, so that
// there are rows to spare and the marbles have some way to roll.
const least_rows_drawn = 4

pub var attempt = resumed(progress.last_level())
pub var history = undo.History<Board>.new()

// What's said above the board: why a change was refused, or which boards gave way to another tab's.
pub var notice: Text? = none

pub live level = @attempt.level
pub live board = @attempt.board
pub live level_index = all_levels.find(@level) else panic("only a listed level is ever opened")
pub live is_last_level = @level_index == all_levels.size - 1
pub live par = cost_of(@level.par_board())
pub live layout = Layout(@board, max(@par.rows, least_rows_drawn), has_notes: inspector.is_on)
pub live is_tidy = tidied(@board) == @board

live other_tabs = storage.watch("seesaws.", on.outside_change: hear_other_tab())

pub fn open_level(index: Int) {
  if index == @level_index { return }
  load_draft(all_levels[index])
  report_clashes()
  progress.save_level(@level)
}

pub fn hang(seesaw: Seesaw) {
  var changed = copy @board
  if not @level.can_reach(seesaw) {
    @notice = "The planks on this level don't reach that far."
  } else if changed.hang(seesaw) {
    replace_board(changed)
  } else {
    @notice = no_room
  }
}

pub fn take_down(seesaw: Seesaw) {
  var changed = copy @board
  changed.take_down(seesaw)
  replace_board(changed)
}

pub fn move_seesaw(seesaw: Seesaw, row: Row) {
  match with_seesaw_moved(@board, seesaw, row) {
    some(changed) => replace_board(changed)
    none => @notice = no_room
  }
}

// Returns the row that the seesaw ends up in.
pub fn nudge_seesaw(seesaw: Seesaw, direction: Direction) -> Row {
  row = next_free_row(@board, seesaw, direction) else {
    @notice = "There's no room for this seesaw any further that way."
    return seesaw.row
  }

  move_seesaw(seesaw, row)
  row
}

pub fn open_row(row: Row) {
  match with_row_opened(@board, row) {
    some(changed) => replace_board(changed)
    none => @notice = "A board can't be longer than {max_rows} rows."
  }
}

pub fn tidy() { replace_board(tidied(@board)) }

pub fn clear() { replace_board(Board(@board.lanes)) }

pub fn restore(saved: Board) { replace_board(rebuilt_like(@board, saved, @attempt.next_id)) }

pub fn replace_board(changed: Board) {
  if changed == @board { return }
  @history.record(@board)
  put_on_bench(changed)
}

pub fn undo_change() {
  var changed = copy @board
  if @history.undo(edit changed) { put_on_bench(changed) }
}

pub fn redo_change() {
  var changed = copy @board
  if @history.redo(edit changed) { put_on_bench(changed) }
}

pub fn judge() -> Report { @attempt.judge() }

pub fn dismiss_notice() { @notice = none }

fn put_on_bench(changed: Board) {
  drafts.change(@level, @board, changed)
  @attempt.change_board(changed)
  forget_old_board()
  save()
}

// Saving may find that another tab has got there first, and then its board takes this one's place.
pub fn save() {
  progress.save()
  if is_outdated() { load_draft(@level) }
  report_clashes()
}

// A clash on another level isn't reported yet, unless there's news for this one too.
fn hear_other_tab() {
  drafts.reread_and_drop_saved()
  best_boards.reread_and_drop_matched()
  if not is_outdated() { return }
  load_draft(@level)
  report_clashes()
}

fn is_outdated() -> Bool { not drafts.board_for(@level).looks_like(@board) }

fn load_draft(chosen: Level) {
  replay.reset()
  @attempt = resumed(chosen)
  @history.clear()
  forget_old_board()
}

fn resumed(chosen: Level) -> Attempt { Attempt(chosen, drafts.board_for(chosen)) }

fn report_clashes() {
  lost = drafts.drop_overtaken()
  if not lost.is_empty() { @notice = clash_notice(lost, @level) }
}

fn forget_old_board() {
  @notice = none
  hands.let_go()
  inspector.forget_pruning()
  replay.follow_change()
}
