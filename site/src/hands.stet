// What the player is in the middle of doing to the board. presses.stet decides what's a drag.
import page
import ./board { Lane, Row, Seesaw }
import ./edges { Track }
import ./frames { FrameClock }
import ./layout { Peg }
import ./workshop

// It has nowhere to go until the press has strayed.
pub type Drag = drawing(from: Peg, to: Lane?) | sliding(seesaw: Seesaw, to: Row?)

// The first end of a seesaw that's being hung by two taps.
pub var anchor: Peg? = none
var drag: Drag? = none

// Where the finger is, if one has picked this drag's seesaw up.
var finger: Track? = none

pub live has_piece = @drag is not none

// The seesaw that a finger has picked up.
pub live held: Seesaw? = match @drag {
  some(:sliding(seesaw, _)) if @finger is not none => seesaw
  else => none
}

// The peg that a seesaw is being hung from, by a drag or by two taps.
pub live chosen_peg: Peg? = match @drag {
  some(:drawing(from, some(_))) => from
  else => @anchor
}

// The seesaw that would be hung if the drag ended now.
pub live ghost: Seesaw? = match @drag {
  some(:drawing(from, some(lane))) => bridge(from, lane)
  some(:sliding(seesaw, some(row))) if row != seesaw.row => Seesaw { ..seesaw, row }
  else => none
}

pub fn tap_peg(peg: Peg) {
  workshop.dismiss_notice()
  if @anchor is some(anchor) and anchor.row == peg.row {
    finish_seesaw(anchor, peg.lane)
  } else {
    @anchor = peg
  }
}

pub fn begin_drag(drag: Drag) {
  @drag = drag
  @finger = none
}

pub fn pick_up(y: F64) { @finger = Track(y) }

// The point is in pixels from the top left corner of the window.
pub fn drag_to(x: F64, y: F64) {
  if edit @finger is some(finger) { finger.move_to(y) }
  layout = workshop.layout
  field = page.rect(".field") else panic("the board is always drawn")
  scale = layout.width() / field.width
  @drag = match @drag {
    some(:drawing(from, _)) => :drawing(from, layout.lane_nearest((x - field.x) * scale))
    some(:sliding(seesaw, _)) => :sliding(seesaw, layout.row_nearest((y - field.y) * scale))
    none => none
  }
}

task scroll_at_edges {
  run while @held is not none and @drag is some(:sliding(_, some(_)))

  var clock = FrameClock(await Window.next_frame())
  loop {
    seconds = clock.tick(await Window.next_frame())
    edges.scroll_toward(@finger else return, seconds)
  }
}

pub fn finish_drag() {
  match @drag.take() {
    some(:drawing(from, some(lane))) => finish_seesaw(from, lane)
    some(:sliding(seesaw, some(row))) => workshop.move_seesaw(seesaw, row)
    else => panic("only a drag that has gone somewhere is finished")
  }
}

// The anchor stays, so that a finger can scroll the page between its two taps.
pub fn cancel_drag() { @drag = none }

pub fn let_go() {
  @anchor = none
  cancel_drag()
}

fn finish_seesaw(from: Peg, lane: Lane) {
  let_go()
  if bridge(from, lane) is some(seesaw) { workshop.hang(seesaw) }
}

pub fn bridge(from: Peg, lane: Lane) -> Seesaw? {
  if from.lane == lane { return none }
  Seesaw {
    id: workshop.attempt.next_id,
    row: from.row,
    left: min(from.lane, lane),
    right: max(from.lane, lane),
  }
}
