// What the player is in the middle of doing to the board.
import ./board { Lane, Row, Seesaw }
import ./layout { Peg }
import ./workshop

// A press that strays by no more than this many pixels is still a tap.
const tap_slack = 8.0

pub type Drag = drawing(from: Peg, to: Lane) | sliding(seesaw: Seesaw, to: Row)

// The first end of a seesaw that's being hung by two taps.
pub var anchor: Peg? = none
var drag: Drag? = none
var pointer_id = 0
var pressed_at = (0.0, 0.0)

// Whether the latest press can still end as a tap. It can't once it has strayed, or been called
// off.
var may_be_tap = true

// The seesaw that would be hung if the drag ended now.
pub live ghost: Seesaw? = match @drag {
  some(:drawing(from, lane)) => bridge(from, lane)
  some(:sliding(seesaw, row)) if row != seesaw.row => Seesaw { ..seesaw, row }
  else => none
}

pub fn tap_peg(peg: Peg) {
  workshop.dismiss_refusal()
  if @anchor is some(anchor) and anchor.row == peg.row {
    finish_seesaw(anchor, peg.lane)
  } else {
    @anchor = peg
  }
}

// A browser sends a click at the end of a drag too. A click from the keyboard has a count of 0.
pub fn is_tap(click: PointerEvent) -> Bool { click.click_count == 0 or @may_be_tap }

pub fn begin_drag(drag: Drag, press: PointerEvent) {
  if press.button != 0 { return }
  @drag = drag
  @pointer_id = press.id
  @pressed_at = (press.client_x, press.client_y)
  @may_be_tap = true
}

// The event has to come from an element that the drawing fills exactly.
pub fn follow_drag(event: PointerEvent) {
  if @drag is none or event.id != @pointer_id { return }
  if (event.client_x - @pressed_at.0).hypot(event.client_y - @pressed_at.1) > tap_slack {
    @may_be_tap = false
  }

  if @may_be_tap { return }
  layout = workshop.layout
  scale = layout.width() / event.width
  @drag = match @drag {
    some(:drawing(from, _)) => :drawing(from, layout.lane_nearest(event.x * scale))
    some(:sliding(seesaw, _)) => :sliding(seesaw, layout.row_nearest(event.y * scale))
    none => none
  }
}

pub fn end_drag(release: PointerEvent) {
  if release.id != @pointer_id { return }
  finished = @drag.take() else return
  if @may_be_tap { return }
  match finished {
    :drawing(from, lane) => finish_seesaw(from, lane)
    :sliding(seesaw, row) => workshop.move_seesaw(seesaw, row)
  }
}

// The anchor stays, so that a finger can scroll the page between its two taps.
pub fn cancel_drag() {
  if @drag.take() is not none { @may_be_tap = false }
}

pub fn let_go() {
  @anchor = none
  cancel_drag()
}

fn finish_seesaw(from: Peg, lane: Lane) {
  let_go()
  if bridge(from, lane) is some(seesaw) { workshop.hang(seesaw) }
}

fn bridge(from: Peg, lane: Lane) -> Seesaw? {
  if from.lane == lane { return none }
  Seesaw {
    id: workshop.attempt.next_id,
    row: from.row,
    left: min(from.lane, lane),
    right: max(from.lane, lane),
  }
}
