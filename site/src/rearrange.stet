// Changes that move the seesaws that are already on a board.
import ./board { Board, Row, Seesaw }

// Slides each seesaw up as far as it can go without passing another on either of its lanes. Every
// marble then meets the same seesaws in the same order.
pub fn tidied(board: Board) -> Board {
  var first_free_row = List.filled(board.lanes, 0), seesaws = List<Seesaw>()
  for seesaw in board.seesaws {
    row = max(first_free_row[seesaw.left], first_free_row[seesaw.right])
    seesaws.push(Seesaw { ..seesaw, row })
    first_free_row[seesaw.left] = row + 1
    first_free_row[seesaw.right] = row + 1
  }

  Board.holding(board.lanes, seesaws) else panic("each seesaw was given a free row")
}

// Pushes this row and those below it down by one. Returns none if that would run off the board.
pub fn with_row_opened(board: Board, opened: Row) -> Board? {
  var seesaws = List<Seesaw>()
  for seesaw in board.seesaws {
    row = if seesaw.row < opened { seesaw.row } else { try Row.of(seesaw.row + 1) }
    seesaws.push(Seesaw { ..seesaw, row })
  }

  Board.holding(board.lanes, seesaws)
}

// Returns none if there's no room for the seesaw in that row.
pub fn with_seesaw_moved(take board: Board, seesaw: Seesaw, row: Row) -> Board? {
  board.take_down(seesaw)
  if board.hang(Seesaw { ..seesaw, row }) { board } else { none }
}

// Makes the board look like the plan. A seesaw stays up if the plan has one in just that place, and
// the plan's other places get new seesaws.
pub fn rebuilt_like(board: Board, plan: Board, first_new_id: Int) -> Board {
  var seesaws = List<Seesaw>()
  for at, planned in plan.seesaws {
    kept = board.seesaws.first_where(seesaw => seesaw.place() == planned.place())
    seesaws.push(kept else Seesaw { ..planned, id: first_new_id + at })
  }

  Board.holding(plan.lanes, seesaws) else panic("the plan has room for each seesaw")
}
