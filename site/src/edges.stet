// The page scrolls when a finger carries a seesaw to the top or the bottom of what can be seen.
// Everything here is in pixels, and heights are measured from the top of the window.
import browser
import page
import ./sight

const edge_depth = 48.0
const pixels_per_second = 500.0

// A finger has to come this far toward an edge, or picking up a seesaw there would scroll the page.
const least_approach = 8.0

// Where the finger is, and the furthest that it's been each way.
pub type Track { y: F64, highest: F64, lowest: F64 }

pub fn Track.new(y: F64) -> Track { Track { y, highest: y, lowest: y } }

pub fn Track.move_to(edit self, y: F64) {
  self = Track { y, highest: min(@highest, y), lowest: max(@lowest, y) }
}

// It stops once that end of the board is in sight.
pub fn scroll_toward(finger: Track, seconds: F64) {
  board = page.rect(".frame") else panic("the board is always drawn")
  (top, bottom) = sight.limits_at(board)
  step = pixels_per_second * seconds
  if finger.y < min(top + edge_depth, finger.lowest - least_approach) and board.y < top {
    window.scroll_by(top: -min(step, top - board.y), behavior: :instant)
  }

  hidden_below = board.y + board.height - bottom
  if finger.y > max(bottom - edge_depth, finger.highest + least_approach) and hidden_below > 0.0 {
    window.scroll_by(top: min(step, hidden_below), behavior: :instant)
  }
}
