// Whether a press is a tap, a drag or ignored is decided here. This hears each press before any
// control does. It lets a click through only if it ends a tap, and tells hands.stet of each drag.
import browser
import ./board { Seesaw }
import ./following
import ./hands { Drag }
import ./layout { Peg }
import ./second_taps

const controls = "button, label, input"

// A press that moves by no more than this many pixels hasn't strayed.
const tap_slack = 8.0

// A smooth scroll that's stopped runs on for a frame, which mustn't spoil a click.
const run_on = 20.0

// A finger picks a seesaw up by resting on it for this long. Until then it may be starting a swipe.
const hold_time = 350ms

// A press starts as a tap or as overlooked, and never goes back to either.
type Meaning =
  // It stays a tap unless it strays with a piece, picks one up, or is called off.
  | tap
  // It's a second tap that has been misled. The page takes no notice of it, unless it does more.
  | overlooked
  // A finger has picked a seesaw up, and hasn't strayed yet.
  | hold
  // It has strayed with a piece, which it will drop as it lifts.
  | drag
  // It gets no click, though it can still become a hold or a drag if it has a piece.
  | ignored

type Press {
  start: browser.PointerEvent,
  control: Element?,
  scroll_y: F64,
  is_among_results: Bool,
  is_misled: Bool,
  meaning: Meaning,
}

// A press that's on a piece, which is a peg or a seesaw, and where it has got to.
type Grip { press: Press, pointer: PointerEvent, needs_hold: Bool, scroll_slack: F64 = run_on }

// A press waits for its click in `latest`. One that's on a piece moves to `grip` until it lifts, so
// that a finger keeps its seesaw when another comes down elsewhere.
var latest: Press? = none
var grip: Grip? = none

fn newest() -> Press? {
  if @latest is none { @grip?.press } else { @latest }
}

live is_overlooking = newest()?.meaning == :overlooked

// The id of a finger that's on a seesaw, and has yet to pick it up.
live resting_finger: Int? = match @grip {
  some(on_piece) if hands.has_piece and on_piece.needs_hold => on_piece.pointer.id
  else => none
}

pub fn listen() {
  window.on_pointerdown(event => begin(event), capture: true)
  window.on_pointermove(event => watch_overlooked(event), capture: true)
  window.on_pointerup(_ => if edit @latest is some(press) { press.lift() }, capture: true)
  window.on_pointercancel(_ => heed(), capture: true)
  window.on_touchmove(_ => if not @is_overlooking { following.notice_swipe() }, passive: true)
  window.on_wheel(_ => notice_wheel(), passive: true)
  window.on_click(event => screen_click(event), capture: true)

  // These would move the focus and the slider, without waiting for a click.
  window.on_mousedown(event => if newest()?.is_misled == true { drop(event) }, capture: true)
  window.on_input(event => if @is_overlooking { drop(event) }, capture: true)
}

fn begin(start: browser.PointerEvent) {
  if not hands.has_piece { @grip = none }
  control = closest(start, controls)
  is_misled = second_taps.is_misled(control, start)
  is_among_results = closest(start, ".results") is not none
  meaning: Meaning = if is_misled { :overlooked } else { :tap }
  @latest = Press {
    start,
    control,
    scroll_y: window.scroll_y,
    is_among_results,
    is_misled,
    meaning,
  }

  if is_misled { return }
  following.notice_press(is_among_results)

  // A smooth scroll that's under way would turn a click on the board into a drag.
  if closest(start, ".field") is not none {
    window.scroll_to(top: window.scroll_y, behavior: :instant)
  }
}

// A finger's click goes to whatever is under it as it lifts. A key's has a count of 0.
fn screen_click(click: browser.PointerEvent) {
  press = @latest.take() else return
  if click.detail == 0 { return }
  clicked = closest(click, controls)
  has_slipped = window.scroll_y != press.scroll_y and clicked != press.control
  if press.meaning != :tap or has_slipped {
    drop(click)
  } else if clicked is some(control) {
    second_taps.notice(control, press.start, controls)
  }
}

fn Press.has_strayed(self, x: F64, y: F64) -> Bool {
  (x - @start.client_x).hypot(y - @start.client_y) > tap_slack
}

fn Press.lift(edit self) {
  if @meaning == :overlooked { @meaning = :ignored }
}

// An overlooked press is heeded once it strays, picks a seesaw up, or scrolls the page.
fn heed() {
  if edit @latest is some(press) { press.heed() }
  if edit @grip is some(on_piece) { on_piece.press.heed() }
}

fn Press.heed(edit self) {
  if @meaning != :overlooked { return }
  @meaning = :ignored
  following.notice_press(@is_among_results)
}

fn watch_overlooked(move: browser.PointerEvent) {
  if @is_overlooking and newest()?.has_strayed(move.client_x, move.client_y) == true { heed() }
}

fn notice_wheel() {
  heed()
  if edit @grip is some(on_piece) { on_piece.scroll_slack = 0.0 }
}

pub fn grip_peg(peg: Peg, down: PointerEvent) { grip_piece(:drawing(peg, none), down) }

pub fn grip_seesaw(seesaw: Seesaw, down: PointerEvent) {
  grip_piece(:sliding(seesaw, none), down, needs_hold: down.touch)
}

fn grip_piece(drag: Drag, down: PointerEvent, needs_hold: Bool = false) {
  if down.button != 0 { return }
  press = @latest.take() else panic("the window hears each press first")
  @grip = Grip { press, pointer: down, needs_hold }
  hands.begin_drag(drag)
}

task pick_up {
  run while @resting_finger is not none
  restart on @resting_finger

  await sleep(hold_time)
  heed()
  edit resting = @grip else return
  resting.needs_hold = false
  resting.press.meaning = :hold
  hands.pick_up(resting.press.start.client_y)
}

pub fn notice_move(move: PointerEvent) {
  if not hands.has_piece or @grip?.pointer.id != move.id { return }
  if edit @grip is some(on_piece) { on_piece.move_to(move) }
}

// The outline keeps up with the row that's under the pointer.
task notice_scrolling {
  run while hands.has_piece

  loop {
    await Window.wait_for(["scroll"])
    if @grip is some(on_piece) { notice_move(copy on_piece.pointer) }
  }
}

fn Grip.move_to(edit self, pointer: PointerEvent) {
  @pointer = pointer
  (x, y) = (pointer.client_x, pointer.client_y)

  // A scroll carries a mouse over the board, as a move does. A finger's drag is always its own.
  is_carried = not pointer.touch and @has_scrolled()
  if @press.meaning != :drag and not is_carried and not @press.has_strayed(x, y) { return }

  // A finger that strays before it has picked its seesaw up is a swipe.
  if @needs_hold { return hands.cancel_drag() }
  @press.meaning = :drag
  hands.drag_to(x, y)
}

fn Grip.has_scrolled(self) -> Bool {
  @press.meaning != :overlooked and (window.scroll_y - @press.scroll_y).abs() > @scroll_slack
}

pub fn notice_lift(lift: PointerEvent) {
  if @grip?.pointer.id != lift.id { return }
  var lifted = @grip.take() else return

  // The latest scroll may not have been heard yet. After a pinch, one only shows as a move.
  if hands.has_piece and (lifted.has_scrolled() or lift.client_y != lifted.pointer.client_y) {
    lifted.move_to(lift)
  }

  // A swipe, Escape or a change to the board takes the piece away, and calls the press off.
  if not hands.has_piece { lifted.press.meaning = :ignored }
  lifted.press.lift()
  @latest = lifted.press
  if lifted.press.meaning == :drag { hands.finish_drag() } else { hands.cancel_drag() }
}

fn drop(event: Event) {
  event.prevent_default()
  event.stop_immediate_propagation()
}

fn closest(event: Event, selector: Str) -> Element? { event.target_element?.closest(selector) }
