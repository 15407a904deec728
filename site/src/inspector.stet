// What Inspect shows. Its figures are derived from the board on the bench, so they're never out of
// date.
import ./board { Seesaw }
import ./census { Counts, counts_by_row, preview }
import ./cursor
import ./hands
import ./layout { Peg }
import ./marks { Mark, marks_of, next_spoiled }
import ./pruning { pruned }
import ./replay
import ./workshop

pub var is_on = false

// How many seesaws came down, if the latest change was Prune's.
pub var pruned_count: Int? = none

pub live counts: List<Counts> = if @is_on {
  counts_by_row(workshop.board, workshop.level.has_jams)
} else {
  []
}

// A seesaw that has no mark is left out.
pub live marks: Map<Seesaw, Mark> = if @is_on { marks_by_seesaw() } else { Map() }

pub live can_prune = @marks.any((_, mark) => mark is :idle | :spare)

// There's one for each peg that the chosen one can be joined to.
pub live previews: Map<Peg, Counts> = if @is_on and hands.chosen_peg is some(chosen) {
  previews_from(chosen)
} else {
  Map()
}

fn marks_by_seesaw() -> Map<Seesaw, Mark> {
  var found = Map<Seesaw, Mark>()
  for at, mark in marks_of(workshop.board, workshop.level.has_jams) {
    found[workshop.board.seesaws[at]] = mark else continue
  }

  found
}

fn previews_from(chosen: Peg) -> Map<Peg, Counts> {
  var found = Map<Peg, Counts>()
  for lane in 0..workshop.board.lanes {
    seesaw = hands.bridge(chosen, lane) else continue
    found[Peg { ..chosen, lane }] = preview(workshop.level, workshop.board, seesaw) else continue
  }

  found
}

pub fn toggle() {
  @is_on = not @is_on
  forget_pruning()
}

pub fn prune() {
  if not @can_prune { return }
  rest = pruned(workshop.board, workshop.level.has_jams)
  count = workshop.board.seesaws.size - rest.seesaws.size
  cursor.keep_in_sight(() => workshop.replace_board(rest))

  // The change may have given way to another tab's.
  if workshop.board == rest { @pruned_count = count }
}

pub fn forget_pruning() { @pruned_count = none }

pub fn pick_weak_mark(seesaw: Seesaw) {
  last = if replay.is_from_mark { replay.descent.trial } else { none }
  if next_spoiled(workshop.board, seesaw, last) is some(trial) {
    replay.roll(trial, replay.pace, from_mark: true)
  }
}
