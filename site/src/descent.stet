// One trial's trip down a board, row by row. The page draws this.
import ./board { Board, Seesaw }
import ./hunt { Trial }
import ./marbles { roll, rolled }

pub type Swing = stuck | balanced | keeps | swaps

// One marble's way through one row, and the seesaw that it meets there.
pub data Leg { key row: Int, from: Int, to: Int, seesaw: Seesaw? }

// Each stage has the marbles as they enter a row, and the last has them as they land.
pub type Descent { pub readonly board: Board, pub readonly trial: Trial, stages: List<List<Int>> }
  claim @stages.last() == rolled(@board.seesaws, @trial.jam, @trial.marbles)

pub fn Descent.new(board: Board, trial: Trial) -> Descent {
  require trial.marbles.size == board.lanes
  claim result.board == board and result.trial == trial

  var stages = List<List<Int>>()
  for row in 0..board.length() {
    stages.push(roll(board.seesaws.filter(seesaw => seesaw.row < row), trial.jam, trial.marbles))
  }

  stages.push(roll(board.seesaws, trial.jam, trial.marbles))
  Descent { board, trial, stages }
}

pub fn Descent.landing(self) -> List<Int> {
  claim result == rolled(@board.seesaws, @trial.jam, @trial.marbles)

  @stages[@stages.size - 1]
}

pub fn Descent.swing(self, seesaw: Seesaw) -> Swing {
  (above, below) = (@stages[seesaw.row], @stages[seesaw.row + 1])
  if @trial.jam == seesaw { return :stuck }
  if above[seesaw.left] == above[seesaw.right] { return :balanced }
  if above[seesaw.left] == below[seesaw.left] { :keeps } else { :swaps }
}

// The way that's taken by the marble that starts in this lane.
pub fn Descent.route(self, start: Int) -> List<Leg> {
  var legs = List<Leg>(), lane = start
  for row in 0..@board.length() {
    from = lane
    seesaw = @board.seesaws.first_where(it => it.row == row and it.touches(from))
    if seesaw is some(met) and @swing(met) == :swaps { lane = met.left + met.right - from }
    legs.push(Leg { row, from, to: lane, seesaw })
  }

  legs
}

// Whether the marble that starts in this lane lands where a marble of another weight belongs.
pub fn Descent.goes_astray(self, start: Int) -> Bool {
  lane = @route(start).last()?.to else start
  @trial.marbles[start] != @trial.marbles.sorted()[lane]
}
