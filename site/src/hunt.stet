// The hunt for an order that defeats a board. It tries every pattern, first with every seesaw
// working and then, if the level has jams, with each seesaw stuck in turn.
import ./board { Board, Seesaw }
import ./marbles { in_order, is_sorted, roll, rolled }
import ./patterns { binary, is_order, numbered, pattern, pattern_count }

// Marbles to roll, and the seesaw that's stuck while they do.
pub data Trial { marbles: List<Int>, jam: Seesaw? }

// The same trial on a board that has changed. The seesaw that was stuck is stuck wherever it now
// hangs, and no other one is.
pub fn Trial.carried_to(self, board: Board) -> Trial {
  claim result.marbles == @marbles
  claim every seesaw in board.seesaws { (result.jam == seesaw) == (@jam?.id == seesaw.id) }
  claim if result.jam is some(jam) { board.seesaws.has(jam) }

  Trial { ..self, jam: board.seesaws.first_where(seesaw => @jam?.id == seesaw.id) }
}

pub type Finding = sorted | unsorted | unsorted_by_jam(Seesaw)

pub fn Finding.jam(self) -> Seesaw? {
  if self is :unsorted_by_jam(seesaw) { seesaw } else { none }
}

pub spec fn sorts(board: Board, jam: Seesaw?, marbles: [Int]) -> Bool {
  in_order(rolled(board.seesaws, jam, marbles))
}

pub spec fn always_sorts(board: Board, has_jams: Bool, marbles: [Int]) -> Bool {
  sorts(board, none, marbles)
    and (not has_jams or every jam in board.seesaws { sorts(board, jam, marbles) })
}

pub spec fn is_true(finding: Finding, board: Board, has_jams: Bool, marbles: [Int]) -> Bool {
  match finding {
    :sorted => always_sorts(board, has_jams, marbles)
    :unsorted => not sorts(board, none, marbles)
    :unsorted_by_jam(jam) => has_jams
      and board.seesaws.has(jam)
      and sorts(board, none, marbles)
      and not sorts(board, jam, marbles)
  }
}

fn examine(board: Board, has_jams: Bool, marbles: [Int]) -> Finding {
  proved require marbles.size == board.lanes
  claim is_true(result, board, has_jams, marbles)

  if not is_sorted(roll(board.seesaws, none, marbles)) { return :unsorted }
  if not has_jams { return :sorted }
  for jam in board.seesaws {
    if not is_sorted(roll(board.seesaws, jam, marbles)) { return :unsorted_by_jam(jam) }
  }

  :sorted
}

// A report has a true finding for every pattern, in the order of their codes.
pub type Report {
  pub readonly board: Board,
  pub readonly has_jams: Bool,
  pub readonly findings: List<Finding>,
}
  claim @findings.size == pattern_count(@board.lanes)
  claim every code, finding in @findings {
    is_true(finding, @board, @has_jams, binary(@board.lanes, code))
  }

pub fn Report.new(board: Board, has_jams: Bool) -> Report {
  claim result.board == board and result.has_jams == has_jams

  // The only recursion is in `pattern`, which goes one call deeper for each lane.
  claim never panics except ["deep recursion"]

  var findings = List<Finding>()
  for code in 0..pattern_count(board.lanes) {
    findings.push(examine(board, has_jams, pattern(board.lanes, code)))
  }

  Report { board, has_jams, findings }
}

pub fn Report.passes(self) -> Bool { @findings.all(finding => finding == :sorted) }

// Returns an order of numbered marbles that the board gets wrong, or none if it passes.
pub fn Report.defeat(self) -> Trial? {
  claim (result is none) == @passes()
  claim if result is some(trial) {
    trial.marbles.size == @board.lanes
      and is_order(trial.marbles)
      and not sorts(@board, trial.jam, trial.marbles)
  }

  // A board is only ever blamed for a jam that could happen to it.
  claim if result is some(trial) and trial.jam is some(jam) {
    @has_jams and @board.seesaws.has(jam)
  }

  claim never panics except ["deep recursion"]

  // A failure that needs no jam is easier to learn from, so it comes first.
  code = @findings.find(:unsorted) else try @findings.find_where(finding => finding != :sorted)
  weights = pattern(@board.lanes, code)
  trial = Trial { marbles: numbered(weights), jam: @findings[code].jam() }
  proof patterns.split_stays_in_order(
    @board.seesaws,
    trial.jam,
    trial.marbles,
    weights.size - weights.sum(),
  )
  trial
}

// A board that passes never lets anyone down, whatever their marbles weigh, and even if some tie.
pub proof fn a_pass_sorts_anything(report: Report, marbles: [Int]) {
  require report.passes() and marbles.size == report.board.lanes
  claim always_sorts(report.board, report.has_jams, marbles)

  board = report.board
  patterns.zero_one_principle(board.lanes, board.seesaws, none, marbles)
  if report.has_jams {
    prove every jam in board.seesaws { sorts(board, jam, marbles) } by {
      patterns.zero_one_principle(board.lanes, board.seesaws, jam, marbles)
    }
  }
}
