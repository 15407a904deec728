// A level, the board that's being built for it, and the verdict on that board. They're one value so
// that no handler can change the level or the board, and leave the old verdict standing.
import ./board { Board }
import ./hunt { Report, Trial, always_sorts, sorts }
import ./levels { Level }
import ./score { Score, cost_of }

pub type Attempt {
  pub readonly level: Level,
  pub readonly board: Board,
  pub readonly report: Report?,
  // The id of the next seesaw to be hung.
  pub readonly next_id: Int,
}
  claim @level.allows(@board)
  claim if @report is some(report) {
    report.board == @board and report.has_jams == @level.has_jams
  }
  claim every seesaw in @board.seesaws { seesaw.id < @next_id }

pub fn Attempt.new(level: Level, board: Board) -> Attempt {
  require level.allows(board)
  claim result.level == level and result.board == board and result.report is none

  Attempt { level, board, report: none, next_id: board.first_free_id() }
}

pub fn Attempt.change_board(edit self, changed: Board) {
  require @level.allows(changed)
  claim @level == old @level and @board == changed and @report is none

  // Undo doesn't wind it back, or a new seesaw could get the id of one that's gone, and its jam.
  claim @next_id >= old @next_id

  @board = changed
  @report = none
  @next_id = max(@next_id, changed.first_free_id())
}

pub fn Attempt.judge(edit self) -> Report {
  claim identical(self, Attempt { ..old self, report: result })

  found = Report(@board, @level.has_jams)
  @report = found
  found
}

pub fn Attempt.earned_score(self) -> Score? {
  claim (result is not none) == (@report is some(report) and report.passes())
  claim if result is some(earned) {
    earned.cost == cost_of(@board) and earned.par == cost_of(@level.par_board())
  }

  score.earned(@level, try @report)
}

// Nobody is told that their board passes while some marbles, or one of its level's jams, defeat it.
pub proof fn a_pass_is_deserved(attempt: Attempt, marbles: [Int]) {
  require marbles.size == attempt.level.lanes
  claim if attempt.report is some(report) and report.passes() {
    always_sorts(attempt.board, attempt.level.has_jams, marbles)
  }

  if attempt.report is some(report) and report.passes() {
    hunt.a_pass_sorts_anything(report, marbles)
  }
}

// Nobody is shown a defeat that comes out sorted on their board, or a jam on a level that has none.
pub proof fn a_defeat_is_deserved(attempt: Attempt) {
  claim if attempt.report is some(report) and report.defeat() returns some(trial) {
    trial.carried_to(attempt.board) == trial
      and not sorts(attempt.board, trial.jam, trial.marbles)
      and (attempt.level.has_jams or trial.jam is none)
  }
}
