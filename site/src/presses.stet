// The page may scroll under a pointer, and bring it to something that the player wasn't aiming at.
// This hears each press before any control does, and drops a click that has gone astray.
import browser

const controls = "button, label, input"

// A smooth scroll that's stopped runs on for a frame, which mustn't spoil a click.
const run_on = 20.0

type Press { control: Element?, scroll_y: F64, has_turned_wheel: Bool = false }

// The latest press, until its click.
var press: Press? = none

pub fn listen() {
  window.on_pointerdown(event => begin(event), capture: true)
  window.on_wheel(_ => notice_wheel(), passive: true)
  window.on_click(event => screen_click(event), capture: true)
}

// Whether the page has scrolled enough, since the pointer went down, to have carried it elsewhere.
pub fn is_carried() -> Bool {
  latest = @press else return false
  (window.scroll_y - latest.scroll_y).abs() > if latest.has_turned_wheel { 0.0 } else { run_on }
}

fn begin(event: browser.PointerEvent) {
  @press = Press { control: closest(event, controls), scroll_y: window.scroll_y }

  // A smooth scroll that's under way would turn a click on the board into a drag.
  if closest(event, ".field") is not none {
    window.scroll_to(top: window.scroll_y, behavior: :instant)
  }
}

fn notice_wheel() {
  if edit @press is some(latest) { latest.has_turned_wheel = true }
}

// A finger's click goes to whatever is under it as it lifts. A key's has a count of 0.
fn screen_click(click: browser.PointerEvent) {
  latest = @press.take() else return
  is_astray = window.scroll_y != latest.scroll_y and closest(click, controls) != latest.control
  if click.detail > 0 and is_astray {
    click.prevent_default()
    click.stop_immediate_propagation()
  }
}

fn closest(event: Event, selector: Str) -> Element? { event.target_element?.closest(selector) }
