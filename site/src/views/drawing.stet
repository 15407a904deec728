// The parts of the board that are drawn in SVG.
import math { pi }
import ../hands
import ../layout { Layout, Plank, hopper_height, lane_x, side_margin, tray_height }
import ../motion
import ../replay

pub view Backboard(layout: Layout) {
  for band in layout.bands {
    <rect
      class="band"
      class.odd={band.row % 2 == 1}
      y={band.top}
      width={layout.width()}
      height={band.bottom - band.top}
    />
  }
  for lane in 0..layout.lanes {
    <path
      class="groove"
      d="M{lane_x(lane)} {hopper_height / 2.0} V{layout.tray_top + tray_height / 2.0}"
    />
    <text class="lane-number" x={lane_x(lane)} y={layout.height() - 6.0}>"{lane + 1}"</text>
  }
  <text class="legend" x={side_margin - 18.0} y={layout.height() - 6.0}>"light"</text>
  <text
    class="legend"
    text-anchor="end"
    x={layout.width() - side_margin + 18.0}
    y={layout.height() - 6.0}
  >
    "heavy"
  </text>
}

pub view SeesawShape(plank: Plank) {
  live dip = motion.dip(replay.descent, plank.seesaw, replay.time)
  live is_stuck = replay.descent.trial.jam == plank.seesaw
  live is_held = hands.held == plank.seesaw

  (left, right) = (lane_x(plank.seesaw.left), lane_x(plank.seesaw.right))
  arm = (right - left) / 2.0

  <g
    class="seesaw"
    class.stuck={@is_stuck}
    class.held={@is_held}
    transform="translate({left + arm} {plank.y})"
  >
    // It's wide enough to show round the finger.
    if @is_held {
      <rect class="glow" x={-arm - 26.0} y="-24" width={2.0 * arm + 52.0} height="48" rx="24"/>
    }
    <path class="stand" d="M0 -1 L10 16 H-10 Z"/>
    <g transform="rotate({((@dip / arm).atan() * 180.0 / pi).to_fixed(2)})">
      <rect class="plank" x={-arm} y="-4" width={2.0 * arm} height="8" rx="4"/>
      <path class="pan" d="M{-arm - 14.0} -6 h28 q-2 12 -14 12 t-14 -12 Z"/>
      <path class="pan" d="M{arm - 14.0} -6 h28 q-2 12 -14 12 t-14 -12 Z"/>
    </g>
    <circle class="pivot" r="3"/>
    if @is_stuck {
      <path
        class="blob"
        d="M-15 0 C-16 -13 15 -14 15 0 V9 a3.5 3.5 0 0 1 -7 0 a2 2 0 0 0 -4 0 V18 a4 4 0 0 1 -8 0 V8 a2 2 0 0 0 -4 0 V12 a3.5 3.5 0 0 1 -7 0 Z"
      />
      <path class="glint" d="M-9 -3 q3 -4 8 -4"/>
    }
  </g>
}

pub view Ghost(plank: Plank, fits: Bool) {
  <path
    class="outline"
    class.blocked={not fits}
    d="M{lane_x(plank.seesaw.left)} {plank.y} H{lane_x(plank.seesaw.right)}"
  />
}
