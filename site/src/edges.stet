// What can be seen of the page. It scrolls when a finger carries a seesaw to the top or the bottom.
// Everything here is in pixels, and heights are measured from the top of the window.
import browser
import page

const edge_depth = 48.0
const pixels_per_second = 500.0

// A finger has to come this far toward an edge, or picking up a seesaw there would scroll the page.
const least_approach = 8.0

// Where the finger is, and the furthest that it's been each way.
pub type Track { y: F64, highest: F64, lowest: F64 }

pub fn Track.new(y: F64) -> Track { Track { y, highest: y, lowest: y } }

pub fn Track.move_to(edit self, y: F64) {
  self = Track { y, highest: min(@highest, y), lowest: max(@lowest, y) }
}

// It stops once that end of the board is in sight.
pub fn scroll_toward(finger: Track, seconds: F64) {
  board = page.rect(".frame") else panic("the board is always drawn")
  (top, bottom) = in_sight(board)
  step = pixels_per_second * seconds
  if finger.y < min(top + edge_depth, finger.lowest - least_approach) and board.y < top {
    window.scroll_by(top: -min(step, top - board.y), behavior: :instant)
  }

  hidden_below = board.y + board.height - bottom
  if finger.y > max(bottom - edge_depth, finger.highest + least_approach) and hidden_below > 0.0 {
    window.scroll_by(top: min(step, hidden_below), behavior: :instant)
  }
}

// A smooth scroll may not have got there yet, so this one is instant.
pub fn show_landing() {
  landing = document.get_element_by_id("landing") else panic("the board is always drawn")
  landing.scroll_into_view(block: :nearest, behavior: :instant)
}

// Whether one of the board's buttons has the focus, and some of it can be seen.
pub fn shows_focus() -> Bool {
  focused = page.rect(".field :focus") else return false
  (top, bottom) = in_sight(focused)
  top < focused.y + focused.height and focused.y < bottom
}

// A pinch may have zoomed in on part of the window, and on a phone Go's bar lies over the bottom.
fn in_sight(board: page.Rect) -> (F64, F64) {
  viewport = window.visual_viewport else panic("a page that's being used is on show")
  bottom = viewport.offset_top + viewport.height
  bar = page.rect(".launch") else panic("Go is always drawn")
  is_beside = bar.x >= board.x + board.width
  (viewport.offset_top, if is_beside { bottom } else { min(bottom, bar.y) })
}
