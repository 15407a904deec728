// One trial's trip down a board, row by row. The page draws this.
import ./board { Board, Seesaw, are_in_turn, fit_together }
import ./hunt { Trial }
import ./marbles { roll, rolled }

part proofs/descent

pub type Swing = stuck | balanced | keeps | swaps

// One marble's way through one row, and the seesaw that it meets there.
pub data Leg { key row: Int, from: Int, to: Int, seesaw: Seesaw? }

// What one row does. Each of its working seesaws has its lighter marble on the left and its heavier
// on the right, and every other marble goes straight on.
pub spec fn crosses_row(
  seesaws: [Seesaw],
  jam: Seesaw?,
  row: Int,
  above: [Int],
  below: [Int],
) -> Bool {
  below.size == above.size
    and every it in seesaws {
      if it.row == row and jam != it {
        it.right < above.size
          and below[it.left] == min(above[it.left], above[it.right])
          and below[it.right] == max(above[it.left], above[it.right])
      }
    }
    and every lane in 0..above.size {
      below[lane] == above[lane]
        or any it in seesaws { it.row == row and jam != it and it.touches(lane) }
    }
}

// Each stage has the marbles as they enter a row, and the last has them as they land.
pub type Descent { pub readonly board: Board, pub readonly trial: Trial, stages: List<List<Int>> }
  claim @stages.size == @board.length() + 1
  claim every stage in @stages { stage.size == @board.lanes }
  claim @stages.first() == @trial.marbles
  claim every row in 0..@stages.size - 1 {
    crosses_row(@board.seesaws, @trial.jam, row, @stages[row], @stages[row + 1])
  }
  claim @stages.last() == rolled(@board.seesaws, @trial.jam, @trial.marbles)

pub fn Descent.new(board: Board, trial: Trial) -> Descent {
  require trial.marbles.size == board.lanes
  claim result.board == board and result.trial == trial

  var stages = List<List<Int>>()
  for row in 0..board.length() {
    invariant stages.size == row
    invariant every at, stage in stages {
      stage == entering(board.seesaws, trial.jam, trial.marbles, at)
    }

    stages.push(roll(board.seesaws.filter(seesaw => seesaw.row < row), trial.jam, trial.marbles))
  }

  stages.push(roll(board.seesaws, trial.jam, trial.marbles))
  prove every row in 0..stages.size - 1 {
    crosses_row(board.seesaws, trial.jam, row, stages[row], stages[row + 1])
  } by {
    a_row_acts_at_once(board.seesaws, trial.jam, trial.marbles, row)
  }

  Descent { board, trial, stages }
}

pub fn Descent.landing(self) -> List<Int> {
  claim result == rolled(@board.seesaws, @trial.jam, @trial.marbles)

  @stages[@stages.size - 1]
}

pub fn Descent.swing(self, seesaw: Seesaw) -> Swing {
  (above, below) = (@stages[seesaw.row], @stages[seesaw.row + 1])
  if @trial.jam == seesaw { return :stuck }
  if above[seesaw.left] == above[seesaw.right] { return :balanced }
  if above[seesaw.left] == below[seesaw.left] { :keeps } else { :swaps }
}

// The way that's taken by the marble that starts in this lane.
pub fn Descent.route(self, start: Int) -> List<Leg> {
  var legs = List<Leg>(), lane = start
  for row in 0..@board.length() {
    from = lane
    seesaw = @board.seesaws.first_where(it => it.row == row and it.touches(from))
    if seesaw is some(met) and @swing(met) == :swaps { lane = met.left + met.right - from }
    legs.push(Leg { row, from, to: lane, seesaw })
  }

  legs
}

// Whether the marble that starts in this lane lands where a marble of another weight belongs.
pub fn Descent.goes_astray(self, start: Int) -> Bool {
  lane = @route(start).last()?.to else start
  @trial.marbles[start] != @trial.marbles.sorted()[lane]
}
