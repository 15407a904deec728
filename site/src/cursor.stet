// The board is one stop for the Tab key, and the arrow keys move among its buttons.
import ./layout { Band }
import ./workshop

// A seesaw's spot is at its left end, and a row's number comes before its first lane.
pub data Spot { row: Int, lane: Int }

pub const number_lane = -1

var wanted = Spot { row: 0, lane: 0 }

// A change to the board may take away the button that the cursor was on.
pub live spot = spot_nearest(@wanted)

pub fn element_id(of: Spot) -> HtmlName { "spot-{of.row}-{of.lane}" }

pub fn note_focus(focused: Spot) { @wanted = focused }

pub fn move_to(target: Spot) {
  @wanted = target
  Window.focus(element_id(@spot))
}

pub fn press(event: KeyEvent) {
  Spot { row, lane } = @spot
  lanes = lanes_with_buttons(workshop.layout.bands[row])
  move_to(match event.key {
    "ArrowUp" => Spot { row: row - 1, lane }
    "ArrowDown" => Spot { row: row + 1, lane }
    "ArrowLeft" => Spot { row, lane: lanes.last_where(other => other < lane) else lane }
    "ArrowRight" => Spot { row, lane: lanes.first_where(other => other > lane) else lane }
    else => return
  })

  event.prevent_default()
}

fn spot_nearest(target: Spot) -> Spot {
  bands = workshop.layout.bands
  row = target.row.clamp(0, bands.size - 1)
  lane = lanes_with_buttons(bands[row]).min_by(other => ((other - target.lane).abs(), -other))
  Spot { row, lane: lane else panic("every row has a seesaw or some pegs") }
}

fn lanes_with_buttons(band: Band) -> List<Int> {
  var lanes = List<Int>()
  if band.row < workshop.board.length() { lanes.push(number_lane) }
  for peg in band.pegs { lanes.push(peg.lane) }
  for plank in band.planks { lanes.push(plank.seesaw.left) }
  lanes.sorted()
}
