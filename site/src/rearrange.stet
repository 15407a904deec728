// Changes that move the seesaws that are already on a board.
import ./board { Board, Row, Seesaw }
import ./hunt { Trial }
import ./marbles { rolled, weighed }

part proofs/rearrange

spec fn landed(board: Board, trial: Trial) -> [Int] {
  rolled(board.seesaws, trial.carried_to(board).jam, trial.marbles)
}

// Any marbles come out of both boards the same way, with or without a jam.
pub spec fn roll_alike(before: Board, after: Board) -> Bool {
  every trial: Trial { landed(after, trial) == landed(before, trial) }
}

// Slides each seesaw up as far as it can go without passing another on either of its lanes. Every
// marble then meets the same seesaws in the same order.
pub fn tidied(board: Board) -> Board {
  claim roll_alike(board, result)

  var first_free_row = List.filled(board.lanes, 0), seesaws = List<Seesaw>()
  for seesaw in board.seesaws {
    invariant every it in seesaws {
      it.row < first_free_row[it.left] and it.row < first_free_row[it.right]
    }

    row = max(first_free_row[seesaw.left], first_free_row[seesaw.right])
    seesaws.push(Seesaw { ..seesaw, row })
    first_free_row[seesaw.left] = row + 1
    first_free_row[seesaw.right] = row + 1
  }

  tidy = Board.holding(board.lanes, seesaws) else panic("each seesaw was given a free row")
  proof sliding_changes_nothing(board, seesaws, tidy)
  tidy
}

// Pushes this row and those below it down by one. Returns none if that would run off the board.
pub fn with_row_opened(board: Board, opened: Row) -> Board? {
  claim if result is some(changed) { roll_alike(board, changed) }

  var seesaws = List<Seesaw>()
  for seesaw in board.seesaws {
    row = if seesaw.row < opened { seesaw.row } else { try Row.of(seesaw.row + 1) }
    seesaws.push(Seesaw { ..seesaw, row })
  }

  longer = try Board.holding(board.lanes, seesaws)
  proof sliding_changes_nothing(board, seesaws, longer)
  longer
}

// Returns none if there's no room for the seesaw in that row.
pub fn with_seesaw_moved(take board: Board, seesaw: Seesaw, row: Row) -> Board? {
  board.take_down(seesaw)
  if board.hang(Seesaw { ..seesaw, row }) { board } else { none }
}

// Makes the board look like the plan. A seesaw stays up if the plan has one in just that place, and
// the plan's other places get new seesaws.
pub fn rebuilt_like(board: Board, plan: Board, first_new_id: Int) -> Board {
  var seesaws = List<Seesaw>()
  for at, planned in plan.seesaws {
    kept = board.seesaws.first_where(seesaw => seesaw.place() == planned.place())
    seesaws.push(kept else Seesaw { ..planned, id: first_new_id + at })
  }

  Board.holding(plan.lanes, seesaws) else panic("the plan has room for each seesaw")
}
