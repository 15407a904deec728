// What the player is in the middle of doing to the board.
import ./board { Lane, Seesaw }
import ./layout { Peg }
import ./workshop

// The first end of a seesaw that's being hung.
pub var anchor: Peg? = none

pub fn tap_peg(peg: Peg) {
  workshop.dismiss_refusal()
  if @anchor is some(anchor) and anchor.row == peg.row {
    finish_seesaw(anchor, peg.lane)
  } else {
    @anchor = peg
  }
}

pub fn let_go() { @anchor = none }

fn finish_seesaw(from: Peg, lane: Lane) {
  let_go()
  if bridge(from, lane) is some(seesaw) { workshop.hang(seesaw) }
}

fn bridge(from: Peg, lane: Lane) -> Seesaw? {
  if from.lane == lane { return none }
  Seesaw { row: from.row, left: min(from.lane, lane), right: max(from.lane, lane) }
}
