// The board is one stop for the Tab key, and the arrow keys move among its buttons.
import page
import ./inspector
import ./layout { Band }
import ./sight
import ./workshop

// A seesaw's spot is at its left end, and its weak mark comes just after it. A row's number comes
// before its first lane.
pub data Spot { row: Int, lane: Int, is_mark: Bool = false }
Spot is Ordered

pub const number_lane = -1

var wanted = Spot { row: 0, lane: 0 }

// A change to the board may take away the button that the cursor was on.
pub live spot = spot_nearest(@wanted)

pub fn element_id(of: Spot) -> HtmlName {
  if of.is_mark { "mark-{of.row}-{of.lane}" } else { "spot-{of.row}-{of.lane}" }
}

pub fn note_focus(focused: Spot) { @wanted = focused }

pub fn move_to(target: Spot) {
  @wanted = target
  Window.focus(element_id(@spot))
}

// Makes a change that stretches or shrinks the board. If the focus is on the board and in
// sight, it stays so.
pub fn keep_in_sight(change: fn()) {
  was_in_sight = shows_focus()
  change()
  if not was_in_sight { return }
  move_to(@spot)
  Window.scroll_into_view(element_id(@spot))
}

// Whether one of the board's buttons has the focus, and some of it can be seen.
fn shows_focus() -> Bool {
  focused = page.rect(".field :focus") else return false
  (top, bottom) = sight.limits_at(focused)
  top < focused.y + focused.height and focused.y < bottom
}

pub fn press(event: KeyEvent) {
  here = @spot
  spots = spots_in(workshop.layout.bands[here.row])
  move_to(match event.key {
    "ArrowUp" => Spot { ..here, row: here.row - 1 }
    "ArrowDown" => Spot { ..here, row: here.row + 1 }
    "ArrowLeft" => spots.last_where(other => other < here) else here
    "ArrowRight" => spots.first_where(other => other > here) else here
    else => return
  })

  event.prevent_default()
}

fn spot_nearest(target: Spot) -> Spot {
  bands = workshop.layout.bands
  row = target.row.clamp(0, bands.size - 1)
  nearest = spots_in(bands[row]).min_by(
    other => ((other.lane - target.lane).abs(), -other.lane, other.is_mark != target.is_mark)
  )
  nearest else panic("every row has a seesaw or some pegs")
}

fn spots_in(band: Band) -> List<Spot> {
  row = band.row
  var spots = List<Spot>()
  if row < workshop.board.length() { spots.push(Spot { row, lane: number_lane }) }
  for peg in band.pegs { spots.push(Spot { row, lane: peg.lane }) }
  for plank in band.planks {
    lane = plank.seesaw.left
    spots.push(Spot { row, lane })
    if inspector.marks.get(plank.seesaw) is some(:weak(_)) {
      spots.push(Spot { row, lane, is_mark: true })
    }
  }

  spots.sorted()
}
