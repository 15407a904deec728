// Clearing a board of its idle and spare seesaws.
import ./board { Board, Seesaw }
import ./marks { is_idle, mark_of, would_pass }

// Taking down a spare can change any other seesaw's mark, so they're worked out afresh after each.
pub fn pruned(board: Board, has_jams: Bool) -> Board {
  // The idle ones go first, or one of them might be needed to stand in for a spare.
  var rest = without_idle(board, has_jams)
  while lowest_idle_or_spare(rest, has_jams) is some(seesaw) { rest.take_down(seesaw) }
  rest
}

fn without_idle(board: Board, has_jams: Bool) -> Board {
  var rest = copy board
  for at, seesaw in reverse board.seesaws {
    if is_idle(board, has_jams, at) { rest.take_down(seesaw) }
  }

  rest
}

// It stops at the first that it finds, since marking them all each time would be slow on a phone.
fn lowest_idle_or_spare(board: Board, has_jams: Bool) -> Seesaw? {
  is_passing = would_pass(board, has_jams)
  for at, seesaw in reverse board.seesaws {
    if mark_of(board, has_jams, is_passing, at) is some(:idle | :spare) { return seesaw }
  }

  none
}
