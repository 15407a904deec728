// The page scrolls after the marbles, until the player scrolls it or turns to something else. All
// that starts and stops that is here, and so is where the page goes.
import browser
import ./motion
import ./replay

// These scroll the page, or move the focus and take the page with it.
const scrolling_keys: List<Text> = [
  "ArrowUp", "ArrowDown", "ArrowLeft", "ArrowRight", "PageUp", "PageDown", "Home", "End", " ",
  "Tab",
]

var is_on = true

// The page keeps still for a weak mark's roll, or a second tap on the mark might land on a seesaw
// and take it down.
pub fn notice_roll(is_from_mark: Bool) { @is_on = not is_from_mark }

pub fn notice_play() { @is_on = true }

pub fn listen() {
  window.on_keydown(event => if scrolling_keys.has(event.key) { @is_on = false })
  window.on_wheel(_ => @is_on = false, passive: true)
}

// presses.stet reports the next two, leaving out a second tap that it's overlooking.
pub fn notice_swipe() { @is_on = false }

// The page has to keep still between the two taps that hang a seesaw. A press among the results is
// about the roll, so that doesn't count.
pub fn notice_press(is_among_results: Bool) {
  if not is_among_results { @is_on = false }
}

live is_falling = motion.is_falling(replay.descent, replay.time)

// The page keeps the marbles' row in sight, and then the line where they'll land, since their last
// fall may not fit the window. views/playfield.stet marks both places.
task keep_in_sight {
  run while replay.is_playing and @is_on
  restart on replay.row, @is_falling

  await next_draw()
  Window.scroll_into_view(if @is_falling { "landing" } else { "follower" })
}

// The roll has played to its end. A smooth scroll may not have got there yet, so this one is
// instant.
pub fn notice_landing() {
  if not @is_on { return }
  landing = document.get_element_by_id("landing") else panic("the board is always drawn")
  landing.scroll_into_view(block: :nearest, behavior: :instant)
}
