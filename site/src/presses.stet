// The page may scroll under a pointer, and bring it to something that the player wasn't aiming at.
// This hears each press before any control does, and drops a click that has gone astray.
import browser
import ./replay
import ./second_taps

pub const controls = "button, label, input"

// A press that strays by no more than this many pixels is still a tap.
pub const tap_slack = 8.0

// A smooth scroll that's stopped runs on for a frame, which mustn't spoil a click.
const run_on = 20.0

type Press {
  start: browser.PointerEvent,
  control: Element?,
  scroll_y: F64,
  is_among_results: Bool,
  // A second tap that has been misled is overlooked, unless it turns out to be more than a tap.
  is_misled: Bool,
  is_heeded: Bool = false,
  is_down: Bool = true,
  has_turned_wheel: Bool = false,
}

// The latest press, until its click.
var press: Press? = none

live is_overlooking = @press is some(latest) and latest.is_down and not latest.is_heeded

pub fn listen() {
  window.on_pointerdown(event => begin(event), capture: true)
  window.on_pointermove(event => notice_move(event), capture: true)
  window.on_pointercancel(_ => heed(), capture: true)
  window.on_pointerup(_ => if edit @press is some(latest) { latest.is_down = false }, capture: true)
  window.on_touchmove(_ => if not @is_overlooking { replay.stop_following() }, passive: true)
  window.on_wheel(_ => notice_wheel(), passive: true)
  window.on_click(event => screen_click(event), capture: true)

  // These would move the focus and the slider, without waiting for a click.
  window.on_mousedown(event => if @press?.is_misled == true { drop(event) }, capture: true)
  window.on_input(event => if @is_overlooking { drop(event) }, capture: true)
}

// Whether the page has scrolled enough, since the pointer went down, to have carried it elsewhere.
pub fn is_carried() -> Bool {
  latest = @press else return false
  slack = if latest.has_turned_wheel { 0.0 } else { run_on }
  latest.is_heeded and (window.scroll_y - latest.scroll_y).abs() > slack
}

// The page has to keep still between the two taps that hang a seesaw. A press among the results is
// about the roll, so that doesn't count.
pub fn heed() {
  edit latest = @press else return
  if not (latest.is_heeded or latest.is_among_results) { replay.stop_following() }
  latest.is_heeded = true
}

fn begin(event: browser.PointerEvent) {
  control = closest(event, controls)
  is_misled = second_taps.is_misled(control, event)
  is_among_results = closest(event, ".results") is not none
  @press = Press { start: event, control, scroll_y: window.scroll_y, is_among_results, is_misled }
  if is_misled { return }
  heed()

  // A smooth scroll that's under way would turn a click on the board into a drag.
  if closest(event, ".field") is not none {
    window.scroll_to(top: window.scroll_y, behavior: :instant)
  }
}

fn notice_move(event: browser.PointerEvent) {
  if not @is_overlooking { return }
  start = @press?.start else return
  if (event.client_x - start.client_x).hypot(event.client_y - start.client_y) > tap_slack { heed() }
}

fn notice_wheel() {
  replay.stop_following()
  heed()
  if edit @press is some(latest) { latest.has_turned_wheel = true }
}

// A finger's click goes to whatever is under it as it lifts. A key's has a count of 0.
fn screen_click(click: browser.PointerEvent) {
  latest = @press.take() else return
  if click.detail == 0 { return }
  clicked = closest(click, controls)
  has_slipped = window.scroll_y != latest.scroll_y and clicked != latest.control
  if latest.is_misled or has_slipped {
    drop(click)
  } else if clicked is some(control) {
    second_taps.notice(control, latest.start)
  }
}

fn drop(event: Event) {
  event.prevent_default()
  event.stop_immediate_propagation()
}

fn closest(event: Event, selector: Str) -> Element? { event.target_element?.closest(selector) }
