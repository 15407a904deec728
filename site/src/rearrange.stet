// Changes that move the seesaws that are already on a board.
import ./board { Board, Row, Seesaw, clash, in_same_place, max_rows }
import ./hunt { Trial }
import ./marbles { rolled, weighed }

part proofs/rearrange

spec fn landed(board: Board, trial: Trial) -> [Int] {
  rolled(board.seesaws, trial.carried_to(board).jam, trial.marbles)
}

// Any marbles come out of both boards the same way, with or without a jam.
pub spec fn roll_alike(before: Board, after: Board) -> Bool {
  every trial: Trial { landed(after, trial) == landed(before, trial) }
}

// It's in the top row, or there's a seesaw on one of its lanes in the row just above.
pub spec fn cannot_rise(seesaw: Seesaw, seesaws: [Seesaw]) -> Bool {
  seesaw.row == 0
    or any above in seesaws { above.row == seesaw.row - 1 and share_a_lane(above, seesaw) }
}

// Slides each seesaw up as far as it can go without passing another on either of its lanes. Every
// marble then meets the same seesaws in the same order.
pub fn tidied(board: Board) -> Board {
  claim roll_alike(board, result)
  claim result.lanes == board.lanes and result.seesaws.size == board.seesaws.size
  claim every seesaw in board.seesaws {
    any slid in result.seesaws {
      slid == Seesaw { ..seesaw, row: slid.row } and slid.row <= seesaw.row
    }
  }

  claim every seesaw in result.seesaws { cannot_rise(seesaw, result.seesaws) }
  claim never panics

  var first_free_row = List.filled(board.lanes, 0), seesaws = List<Seesaw>()
  for done, seesaw in board.seesaws {
    invariant differ_only_in_rows(seesaws, board.seesaws[..done])
    invariant every at, it in seesaws {
      it.row <= board.seesaws[at].row and cannot_rise(it, seesaws)
    }

    invariant every it in seesaws {
      it.row < first_free_row[it.left] and it.row < first_free_row[it.right]
    }

    invariant every lane, free in first_free_row {
      free == 0 or any it in seesaws { it.touches(lane) and it.row == free - 1 }
    }

    row = max(first_free_row[seesaw.left], first_free_row[seesaw.right])
    seesaws.push(Seesaw { ..seesaw, row })
    first_free_row[seesaw.left] = row + 1
    first_free_row[seesaw.right] = row + 1
  }

  tidy = Board.holding(board.lanes, seesaws) else panic("each seesaw was given a free row")
  proof sliding_changes_nothing(board, seesaws, tidy)
  tidy
}

// Pushes this row and those below it down by one. Returns none if that would run off the board.
pub fn with_row_opened(board: Board, opened: Row) -> Board? {
  claim if result is some(changed) { roll_alike(board, changed) }
  claim (result is none) == (board.length() == max_rows)
  claim if result is some(changed) {
    changed.lanes == board.lanes
      and differ_only_in_rows(changed.seesaws, board.seesaws)
      and every at, seesaw in board.seesaws {
        changed.seesaws[at].row == seesaw.row + (if seesaw.row >= opened { 1 } else { 0 })
      }
  }

  claim never panics

  var seesaws = List<Seesaw>()
  for seesaw in board.seesaws {
    row = if seesaw.row < opened { seesaw.row } else { try Row.of(seesaw.row + 1) }
    seesaws.push(Seesaw { ..seesaw, row })
  }

  longer = try Board.holding(board.lanes, seesaws)
  proof sliding_changes_nothing(board, seesaws, longer)
  longer
}

// Returns none if there's no room for the seesaw in that row.
pub fn with_seesaw_moved(take board: Board, seesaw: Seesaw, row: Row) -> Board? {
  require board.seesaws.has(seesaw)

  spec moved = Seesaw { ..seesaw, row }
  claim (result is none) == any other in board.seesaws { other != seesaw and clash(other, moved) }

  // It keeps its id and its lanes, and every other seesaw stays as it was.
  claim if result is some(changed) {
    changed.lanes == board.lanes
      and changed.seesaws.size == board.seesaws.size
      and changed.seesaws.has(moved)
      and every other in board.seesaws { other == seesaw or changed.seesaws.has(other) }
  }

  claim never panics

  board.take_down(seesaw)
  if board.hang(Seesaw { ..seesaw, row }) { board } else { none }
}

pub type Direction = up | down

// The nearest row in this direction that has room for the seesaw, if there is one.
pub fn next_free_row(board: Board, seesaw: Seesaw, direction: Direction) -> Row? {
  free = List
    .filled_by(max_rows, row => Row(row))
    .filter(row => board.has_room_for(Seesaw { ..seesaw, row }))
  match direction {
    :up => free.last_where(row => row < seesaw.row)
    :down => free.first_where(row => row > seesaw.row)
  }
}

// Moving a stuck seesaw doesn't free it, and moving another doesn't disturb the jam.
pub proof fn a_move_keeps_the_jam(board: Board, seesaw: Seesaw, row: Row, trial: Trial) {
  require board.seesaws.has(seesaw)

  spec jam = trial.carried_to(board).jam
  claim if with_seesaw_moved(board, seesaw, row) is some(changed) {
    trial.carried_to(changed).jam
      == if jam == seesaw { some(Seesaw { ..seesaw, row }) } else { jam }
  }
}

// Makes the board look like the plan. A seesaw stays up if the plan has one in just that place, and
// the plan's other places get new seesaws.
pub fn rebuilt_like(board: Board, plan: Board, first_new_id: Size) -> Board {
  require every seesaw in board.seesaws { seesaw.id < first_new_id }
  claim result.looks_like(plan)
  claim every seesaw in board.seesaws {
    result.seesaws.has(seesaw) == any planned in plan.seesaws { in_same_place(planned, seesaw) }
  }

  // No seesaw is moved, and no new one gets an old one's id, or it could get its jam too.
  claim every seesaw in result.seesaws { board.seesaws.has(seesaw) or seesaw.id >= first_new_id }
  claim never panics

  var seesaws = List<Seesaw>()
  for at, planned in plan.seesaws {
    kept = board.seesaws.first_where(seesaw => seesaw.place() == planned.place())
    seesaws.push(kept else Seesaw { ..planned, id: first_new_id + at })
  }

  Board.holding(plan.lanes, seesaws) else panic("the plan has room for each seesaw")
}

// After a rebuild, the stuck seesaw is stuck if it's still up, and otherwise nothing is.
pub proof fn a_rebuild_passes_on_no_jam(
  board: Board,
  plan: Board,
  first_new_id: Size,
  trial: Trial,
) {
  require every seesaw in board.seesaws { seesaw.id < first_new_id }
  require if trial.jam is some(stuck) { stuck.id < first_new_id }

  spec rebuilt = rebuilt_like(board, plan, first_new_id)
  claim every seesaw in rebuilt.seesaws {
    (trial.carried_to(rebuilt).jam == seesaw) == (trial.carried_to(board).jam == seesaw)
  }
}
