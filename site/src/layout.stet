// Where each part of a board is drawn, in the units of the drawing.
import ./board { Board, Lane, LaneCount, Row, Seesaw, max_rows }

pub const lane_gap = 64.0
pub const side_margin = 36.0
pub const hopper_height = 76.0
pub const tray_height = 76.0
pub const tier_gap = 34.0
const row_headroom = 40.0
const row_footroom = 24.0

// Inspect leaves this much room under each tier, for its marks and previews.
pub const note_height = 40.0

pub data Peg { row: Row, lane: Lane }
pub data Plank { seesaw: Seesaw, y: F64 }

// One row of the board. Seesaws that would overlap are drawn in tiers, one below another, and the
// free pegs go in a tier where nothing covers them.
pub data Band {
  key row: Row,
  top: F64,
  bottom: F64,
  planks: List<Plank>,
  pegs: List<Peg>,
  peg_y: F64,
}

pub data Layout { lanes: LaneCount, bands: List<Band>, tray_top: F64 }

pub fn lane_x(lane: Int) -> F64 { side_margin + (F64(lane) + 0.5) * lane_gap }

// There's an empty row below the lowest seesaw, until the board is as long as it can be.
pub fn Layout.new(board: Board, least_rows: Int, has_notes: Bool = false) -> Layout {
  room = if has_notes { note_height } else { 0.0 }
  var bands = List<Band>(), top = hopper_height
  for row in 0..min(max(board.length() + 1, least_rows), max_rows) {
    band = lay_out_row(board, row, top, room)
    top = band.bottom
    bands.push(band)
  }

  // The last row's counts hang below it, and the marbles mustn't land on them.
  Layout { lanes: board.lanes, bands, tray_top: top + room / 2.0 }
}

fn lay_out_row(board: Board, row: Row, top: F64, room: F64) -> Band {
  tiers = stack_in_tiers(board.seesaws.filter(seesaw => seesaw.row == row))
  var planks = List<Plank>()
  for tier, seesaws in tiers {
    for seesaw in seesaws { planks.push(Plank { seesaw, y: tier_y(top, tier, room) }) }
  }

  pegs = free_pegs(board, row)
  peg_tier = tiers.find_where(seesaws => not covers_any(seesaws, pegs)) else tiers.size
  bottom = tier_y(top, max(peg_tier, tiers.size - 1), room) + room + row_footroom
  Band { row, top, bottom, planks, pegs, peg_y: tier_y(top, peg_tier, room) }
}

fn tier_y(top: F64, tier: Int, room: F64) -> F64 {
  top + row_headroom + F64(tier) * (tier_gap + room)
}

// The seesaws come from left to right, so first fit uses as few tiers as there can be.
fn stack_in_tiers(seesaws: [Seesaw]) -> List<List<Seesaw>> {
  var tiers = List<List<Seesaw>>()
  for seesaw in seesaws {
    match tiers.find_where(tier => tier.all(other => other.right < seesaw.left)) {
      some(tier) => tiers[tier].push(seesaw)
      none => tiers.push([seesaw])
    }
  }

  tiers
}

fn covers_any(seesaws: [Seesaw], pegs: [Peg]) -> Bool {
  seesaws.any(seesaw => pegs.any(peg => seesaw.left < peg.lane < seesaw.right))
}

// A lone peg is left out, since there's nothing to join it to.
fn free_pegs(board: Board, row: Row) -> List<Peg> {
  var pegs = List<Peg>()
  for lane in 0..board.lanes {
    if not board.is_taken(row, lane) { pegs.push(Peg { row, lane }) }
  }

  if pegs.size < 2 { [] } else { pegs }
}

pub fn width_for(lanes: LaneCount) -> F64 { F64(lanes) * lane_gap + 2.0 * side_margin }

pub fn Layout.width(self) -> F64 { width_for(@lanes) }

pub fn Layout.height(self) -> F64 { @tray_top + tray_height }

pub fn Layout.lane_nearest(self, x: F64) -> Lane {
  ((x - side_margin) / lane_gap).floor().to_int_clamped(0, @lanes - 1)
}

pub fn Layout.row_nearest(self, y: F64) -> Row {
  @bands.find_where(band => y < band.bottom) else (@bands.size - 1)
}

// The middle of the mark that hangs under a seesaw, just clear of the seesaw's own button.
pub fn Plank.mark_center(self) -> (F64, F64) {
  ((lane_x(@seesaw.left) + lane_x(@seesaw.right)) / 2.0, @y + (tier_gap + note_height) / 2.0)
}

pub fn Layout.plank_y(self, seesaw: Seesaw) -> F64 {
  plank = @bands[seesaw.row].planks.first_where(it => it.seesaw == seesaw)
  plank?.y else panic("the seesaw isn't on the board that was laid out")
}
