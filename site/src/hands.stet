// What the player is in the middle of doing to the board.
import page
import ./board { Lane, Row, Seesaw }
import ./edges { Track }
import ./layout { Peg }
import ./presses { tap_slack }
import ./workshop

// A finger picks a seesaw up by resting on it for this long. Until then it may be starting a swipe.
const hold_time = 350ms

pub type Drag = drawing(from: Peg, to: Lane) | resting(Seesaw) | sliding(seesaw: Seesaw, to: Row)

// The first end of a seesaw that's being hung by two taps.
pub var anchor: Peg? = none
var drag: Drag? = none
var pointer_id = 0
var is_finger = false
var pressed_at = (0.0, 0.0)
var pointer = (0.0, 0.0)
var track = Track(0.0)
var has_strayed = false

// Whether the latest press can still end as a tap. It can't once it has strayed, picked a seesaw
// up, or been called off.
var may_be_tap = true

// The seesaw that a finger has picked up.
pub live held: Seesaw? = match @drag {
  some(:sliding(seesaw, _)) if @is_finger => seesaw
  else => none
}

// The peg that a seesaw is being hung from, by a drag or by two taps.
pub live chosen_peg: Peg? = match @drag {
  some(:drawing(from, _)) if @has_strayed => from
  else => @anchor
}

// The seesaw that would be hung if the drag ended now.
pub live ghost: Seesaw? = match @drag {
  some(:drawing(from, lane)) => bridge(from, lane)
  some(:sliding(seesaw, row)) if row != seesaw.row => Seesaw { ..seesaw, row }
  else => none
}

pub fn tap_peg(peg: Peg) {
  workshop.dismiss_refusal()
  if @anchor is some(anchor) and anchor.row == peg.row {
    finish_seesaw(anchor, peg.lane)
  } else {
    @anchor = peg
  }
}

// A browser sends a click at the end of a drag too. A click from the keyboard has a count of 0.
pub fn is_tap(click: PointerEvent) -> Bool { click.click_count == 0 or @may_be_tap }

pub fn press_peg(peg: Peg, press: PointerEvent) { begin_drag(:drawing(peg, peg.lane), press) }

pub fn press_seesaw(seesaw: Seesaw, press: PointerEvent) {
  begin_drag(if press.touch { :resting(seesaw) } else { :sliding(seesaw, seesaw.row) }, press)
}

fn begin_drag(drag: Drag, press: PointerEvent) {
  if press.button != 0 { return }
  @drag = drag
  @pointer_id = press.id
  @is_finger = press.touch
  @pressed_at = (press.client_x, press.client_y)
  @pointer = @pressed_at
  @track = Track(press.client_y)
  @has_strayed = false
  @may_be_tap = true
}

task pick_up {
  run while @drag is some(:resting(_))
  restart on @pointer_id

  await sleep(hold_time)
  some(:resting(seesaw)) = @drag else return
  presses.heed()
  @may_be_tap = false
  @drag = :sliding(seesaw, seesaw.row)
}

task scroll_at_edges {
  run while @held is not none and @has_strayed

  var last_frame = await Window.next_frame()
  loop {
    now = await Window.next_frame()
    edges.scroll_toward(@track, min(now - last_frame, 100.0) / 1000.0)
    last_frame = now
  }
}

// The outline keeps up with the row that's under the pointer.
task follow_scrolling {
  run while @drag is not none

  loop {
    await Window.wait_for(["scroll"])
    follow_pointer()
  }
}

pub fn follow_drag(event: PointerEvent) {
  if @drag is none or event.id != @pointer_id { return }
  @pointer = (event.client_x, event.client_y)
  follow_pointer()
}

fn follow_pointer() {
  (x, y) = @pointer

  // A scroll carries a mouse over the board, as a move does. A finger's drag is always its own.
  is_carried = not @is_finger and presses.is_carried()
  if is_carried or (x - @pressed_at.0).hypot(y - @pressed_at.1) > tap_slack {
    @has_strayed = true
    @may_be_tap = false
  }

  if not @has_strayed { return }
  @track.move_to(y)
  layout = workshop.layout
  field = page.rect(".field") else panic("the board is always drawn")
  scale = layout.width() / field.width
  @drag = match @drag {
    some(:drawing(from, _)) => :drawing(from, layout.lane_nearest((x - field.x) * scale))
    some(:sliding(seesaw, _)) => :sliding(seesaw, layout.row_nearest((y - field.y) * scale))
    some(:resting(_)) | none => none
  }
}

pub fn end_drag(release: PointerEvent) {
  if release.id != @pointer_id { return }

  // The latest scroll may not have been heard yet. After a pinch, one only shows as a move.
  if presses.is_carried() or release.client_y != @pointer.1 { follow_drag(release) }
  finished = @drag.take() else return
  if not @has_strayed { return }
  match finished {
    :drawing(from, lane) => finish_seesaw(from, lane)
    :resting(_) => {}
    :sliding(seesaw, row) => workshop.move_seesaw(seesaw, row)
  }
}

// The anchor stays, so that a finger can scroll the page between its two taps.
pub fn cancel_drag() {
  if @drag.take() is not none { @may_be_tap = false }
}

pub fn let_go() {
  @anchor = none
  cancel_drag()
}

fn finish_seesaw(from: Peg, lane: Lane) {
  let_go()
  if bridge(from, lane) is some(seesaw) { workshop.hang(seesaw) }
}

pub fn bridge(from: Peg, lane: Lane) -> Seesaw? {
  if from.lane == lane { return none }
  Seesaw {
    id: workshop.attempt.next_id,
    row: from.row,
    left: min(from.lane, lane),
    right: max(from.lane, lane),
  }
}
