// The marbles, and the trails that they leave.
import ../descent { Descent, Leg }
import ../layout { Layout, lane_x }
import ../motion { entry_y, position, resting_y }
import ../patterns { are_light_and_heavy }
import ../replay
import ../wording { marble_label }
import ../workshop

data Look { hue: F64, lightness: Int = 68, radius: F64, label: Text }

// Numbered marbles make a rainbow when they're sorted, and grow with their weight.
fn look_of(descent: Descent, start: Int) -> Look {
  weight = descent.trial.marbles[start]
  label = marble_label(descent.trial.marbles, weight)
  if are_light_and_heavy(descent.trial.marbles) {
    if weight == 0 {
      return Look { hue: 45.0, lightness: 93, radius: 13.5, label }
    }

    return Look { hue: 230.0, radius: 17.5, label }
  }

  rank = F64(weight - 1) / F64(descent.board.lanes - 1)
  Look { hue: 230.0 - 230.0 * rank, radius: 13.5 + 4.0 * rank, label }
}

pub view Marbles() {
  <radialGradient id="gloss" cx="0.35" cy="0.28" r="0.8">
    <stop offset="0" stop-color="white" stop-opacity="0.85"/>
    <stop offset="0.35" stop-color="white" stop-opacity="0.1"/>
    <stop offset="1" stop-color="black" stop-opacity="0.35"/>
  </radialGradient>
  <g class="marbles">
    for start in 0..workshop.board.lanes {
      look = look_of(replay.descent, start)
      point = position(replay.descent, workshop.layout, start, replay.time)
      <g
        class="marble"
        class.astray={replay.has_landed and replay.descent.goes_astray(start)}
        transform="translate({point.x.to_fixed(1)} {point.y.to_fixed(1)})"
      >
        <circle class="halo" r="23"/>
        <circle class="shadow" cx="1.5" cy="3" r={look.radius}/>
        <circle r={look.radius} fill="hsl({look.hue} 82% {look.lightness}%)"/>
        <circle r={look.radius} fill="url(#gloss)"/>
        <text y="5.5">{look.label}</text>
      </g>
    }
  </g>
}

pub view Trail(start: Int) {
  live legs = replay.descent.route(start)

  layout = workshop.layout
  look = look_of(replay.descent, start)

  <g
    class="trail"
    class.astray={replay.has_landed and replay.descent.goes_astray(start)}
    stroke="hsl({look.hue} 82% {look.lightness}%)"
  >
    // A ring marks where the marble began.
    if replay.time > 0.0 {
      <circle cx={lane_x(start)} cy={entry_y(layout, 0) - 11.0} r="11"/>
      <text x={lane_x(start)} y={entry_y(layout, 0) - 6.5}>{look.label}</text>
    }
    for leg in @legs {
      if replay.time >= F64(leg.row + 1) { <path d={leg_path(layout, leg)}/> }
    }
    if replay.has_landed {
      <path d="M{lane_x(@legs.last()?.to else start)} {entry_y(layout, @legs.size)} V{resting_y(layout)}"/>
    }
  </g>
}

fn leg_path(layout: Layout, leg: Leg) -> Text {
  (from, to) = (lane_x(leg.from), lane_x(leg.to))
  var path = "M{from} {entry_y(layout, leg.row)}"
  if leg.seesaw is some(seesaw) {
    y = layout.plank_y(seesaw)
    path += " V{y - 28.0} C{from} {y - 8.0} {to} {y - 22.0} {to} {y - 4.0}"
  }

  "{path} V{entry_y(layout, leg.row + 1)}"
}
