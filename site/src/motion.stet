// Where the marbles and the seesaws are at each moment of a descent. Time is counted in rows, so at
// 2.5 the marbles are halfway through the third. After the last row, they take one more to land.
import math { pi }
import ./board { Seesaw }
import ./descent { Descent, Leg, Swing }
import ./layout { Layout, hopper_height, lane_x, tray_height }

// In each row the marbles drop onto a seesaw, tip it, may cross over, and then leave. These say how
// far through the row each of the first three is done.
const touch_down = 0.22
pub const tipped = 0.4
const crossed = 0.8

// This far into their landing, they're well on their way to the tray.
const under_way = 0.15

const greatest_dip = 9.0
const height_above_plank = 20.0

pub data Point { x: F64, y: F64 }

pub fn duration(descent: Descent) -> F64 { F64(descent.board.length() + 1) }

pub fn is_falling(descent: Descent, time: F64) -> Bool {
  time >= F64(descent.board.length()) + under_way
}

// How far a seesaw's right end is below its pivot.
pub fn dip(descent: Descent, seesaw: Seesaw, time: F64) -> F64 {
  greatest_dip * lean(descent.swing(seesaw), time - F64(seesaw.row))
}

fn lean(swing: Swing, phase: F64) -> F64 {
  loaded = ease(part_of(phase, touch_down, tipped)) - ease(part_of(phase, crossed, 1.0))
  match swing {
    :balanced => 0.0
    :stuck => 0.15 * loaded * (phase * 60.0).sin()
    :keeps => loaded
    :swaps => loaded * mix(-1.0, 1.0, ease(part_of(phase, tipped, tipped + 0.2)))
  }
}

pub fn position(descent: Descent, layout: Layout, start: Int, time: F64) -> Point {
  legs = descent.route(start)
  row = time.floor().to_int_clamped(0, legs.size)
  phase = min(time - F64(row), 1.0)
  if legs.get(row) is some(leg) { return position_in_row(descent, layout, leg, phase) }
  Point {
    x: lane_x(legs.last()?.to else start),
    y: mix(entry_y(layout, row), resting_y(layout), bounce(phase)),
  }
}

fn position_in_row(descent: Descent, layout: Layout, leg: Leg, phase: F64) -> Point {
  (top, bottom) = (entry_y(layout, leg.row), entry_y(layout, leg.row + 1))
  seesaw = leg.seesaw else return Point { x: lane_x(leg.from), y: mix(top, bottom, phase) }
  crossing = ease(part_of(phase, tipped, crossed))
  x = mix(lane_x(leg.from), lane_x(leg.to), crossing)
  along = mix(-1.0, 1.0, part_of(x, lane_x(seesaw.left), lane_x(seesaw.right)))
  seat = layout.plank_y(seesaw)
    - height_above_plank
    + along * greatest_dip * lean(descent.swing(seesaw), phase)

  if phase < touch_down { return Point { x, y: mix(top, seat, phase / touch_down) } }
  if phase > crossed {
    return Point { x, y: mix(seat, bottom, part_of(phase, crossed, 1.0)) }
  }

  // The heavier marble rolls along the plank, and the lighter one is tossed over it.
  toss = if leg.to < leg.from { 34.0 + 4.0 * F64(leg.from - leg.to) } else { 0.0 }
  Point { x, y: seat - toss * (pi * crossing).sin() }
}

// Where the marbles are as they begin a row.
pub fn entry_y(layout: Layout, row: Int) -> F64 {
  if row == 0 { hopper_height / 2.0 } else { layout.bands[row - 1].bottom }
}

pub fn resting_y(layout: Layout) -> F64 { layout.tray_top + tray_height * 0.42 }

// How far a value is through a range, from 0 to 1.
fn part_of(value: F64, from: F64, to: F64) -> F64 { ((value - from) / (to - from)).clamp(0.0, 1.0) }

fn mix(from: F64, to: F64, part: F64) -> F64 { from + (to - from) * part }

fn ease(part: F64) -> F64 { part * part * (3.0 - 2.0 * part) }

fn bounce(part: F64) -> F64 {
  fall = part_of(part, 0.0, 0.6)
  fall * (0.5 + 0.5 * fall) - 0.08 * (pi * part_of(part, 0.6, 1.0)).sin()
}
