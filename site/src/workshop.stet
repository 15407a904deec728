// The level that's open, and the board that's being built for it.
import extra/undo
import ./board { Board, Row, Seesaw, max_rows }
import ./hands
import ./layout { Layout }
import ./levels { all_levels }
import ./progress
import ./rearrange { rebuilt_like, tidied, with_row_opened, with_seesaw_moved }
import ./referee
import ./replay
import ./score { cost_of }

const no_room = "A lane can't touch two seesaws in the same row."

pub var level_index = progress.last_level_index()
pub var board = progress.draft(all_levels[@level_index])
pub var history = undo.History<Board>.new()

// The id of the next seesaw to be hung. Undo doesn't wind it back, or a new seesaw could get the id
// of one that's gone, and its jam.
pub var next_id = @board.first_free_id()

// Why the latest change was refused, if it was.
pub var refusal: Text? = none

pub live level = all_levels[@level_index]
pub live is_last_level = @level_index == all_levels.size - 1
pub live par = cost_of(@level.par_board())
pub live layout = Layout(@board, max(@par.rows, 4))
pub live is_tidy = tidied(@board) == @board

pub fn open_level(index: Int) {
  if index == @level_index { return }
  @level_index = index
  progress.save_level(@level)
  load_draft()
}

// Another tab has saved a board, which may be this level's.
pub fn catch_up() {
  if not progress.draft(@level).looks_like(@board) { load_draft() }
}

fn load_draft() {
  replay.reset()
  @board = progress.draft(@level)
  @next_id = @board.first_free_id()
  @history.clear()
  forget_old_board()
}

pub fn hang(seesaw: Seesaw) {
  var changed = copy @board
  if not @level.can_reach(seesaw) {
    @refusal = "The planks on this level don't reach that far."
  } else if changed.hang(seesaw) {
    replace_board(changed)
  } else {
    @refusal = no_room
  }
}

pub fn take_down(seesaw: Seesaw) {
  var changed = copy @board
  changed.take_down(seesaw)
  replace_board(changed)
}

pub fn move_seesaw(seesaw: Seesaw, row: Row) {
  match with_seesaw_moved(@board, seesaw, row) {
    some(changed) => replace_board(changed)
    none => @refusal = no_room
  }
}

pub fn open_row(row: Row) {
  match with_row_opened(@board, row) {
    some(changed) => replace_board(changed)
    none => @refusal = "A board can't be longer than {max_rows} rows."
  }
}

pub fn tidy() { replace_board(tidied(@board)) }

pub fn clear() { replace_board(Board(@board.lanes)) }

pub fn restore(saved: Board) { replace_board(rebuilt_like(@board, saved, @next_id)) }

fn replace_board(changed: Board) {
  if changed == @board { return }
  @history.record(@board)
  put_on_bench(changed)
}

pub fn undo_change() {
  var changed = copy @board
  if @history.undo(edit changed) { put_on_bench(changed) }
}

pub fn redo_change() {
  var changed = copy @board
  if @history.redo(edit changed) { put_on_bench(changed) }
}

pub fn dismiss_refusal() { @refusal = none }

fn put_on_bench(changed: Board) {
  @board = changed
  @next_id = max(@next_id, changed.first_free_id())
  progress.save_draft(@level, changed)
  forget_old_board()
}

fn forget_old_board() {
  @refusal = none
  hands.let_go()
  referee.forget_report()
  replay.follow_change()
}
