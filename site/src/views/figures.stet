// The figures that Inspect draws on the board. They lie under the marbles, and take no presses.
import ../board { max_lanes }
import ../census { Counts, goal }
import ../inspector
import ../layout { Layout, hopper_height, lane_x, width_for }
import ../wording { counts_in_words, goal_in_words, mark_label }
import ../workshop

const line_height = 22.0

// The figures are full size on the widest board, and never less than this share of that.
const widest = width_for(max_lanes)
const least_scale = 0.7

// A wide board is shrunk the most to fit a phone, so its figures are drawn the largest.
fn scale_on(layout: Layout) -> F64 { max(layout.width() / widest, least_scale) }

// Each count is in the right margin, on the line between two rows.
pub view RowCounts(layout: Layout) {
  for rows, counts in inspector.counts key rows {
    y = if rows == 0 { hopper_height } else { layout.bands[rows - 1].bottom }
    <g class="count" transform="translate({layout.width() - 24.0} {y}) scale({scale_on(layout)})">
      <Pair counts={counts}/>
      if rows == workshop.board.length() {
        is_met = counts.meet_goal(layout.lanes)
        <g class="goal" class.met={is_met} transform="translate(-70 {drop_of_last(counts)})">
          <rect x="-44" y="-11" width="88" height="22" rx="5"/>
          <text>"goal {goal(layout.lanes)}{if is_met { " ✓" } else { "" }}"</text>
        </g>
      }
    </g>
  }
}

pub view Marks(layout: Layout) {
  for band in layout.bands {
    for plank in band.planks key plank.seesaw.left {
      mark = inspector.marks.get(plank.seesaw) else continue
      (x, y) = plank.mark_center()
      half_width = if mark is :weak(_) { 48.0 } else { 36.0 }
      <g
        class="mark"
        class.idle={mark is :idle}
        class.spare={mark is :spare}
        class.weak={mark is :weak(_)}
        transform="translate({x} {y}) scale({scale_on(layout)})"
      >
        <rect
          x={-half_width}
          y="-14"
          width={2.0 * half_width}
          height="28"
          rx={if mark is :weak(_) { 4 } else { 14 }}
        />
        <text>{mark_label(mark)}</text>
      </g>
    }
  }
}

// Each preview hangs under its peg.
pub view Previews(layout: Layout) {
  for peg, counts in inspector.previews key peg.lane {
    y = layout.bands[peg.row].peg_y + 11.0 + scale_on(layout) * (11.0 + drop_of_last(counts))
    <g class="preview" transform="translate({lane_x(peg.lane)} {y}) scale({scale_on(layout)})">
      <Pair counts={counts}/>
    </g>
  }
}

fn drop_of_last(counts: Counts) -> F64 {
  if counts.sticky is none { 0.0 } else { line_height / 2.0 }
}

// Two counts make a domino, with the second on its lower half.
view Pair(counts: Counts) {
  drop = drop_of_last(counts)

  <rect
    class="backing"
    x="-21"
    y={-11.0 - drop}
    width="42"
    height={line_height + 2.0 * drop}
    rx="7"
  />
  <text class="clean" y={-drop}>"{counts.clean}"</text>
  if counts.sticky is some(sticky) {
    <g class="sticky">
      <rect x="-21" width="42" height={line_height} rx="7"/>
      <text y={line_height / 2.0}>"{sticky}"</text>
    </g>
  }
}

// A screen reader takes the drawing for one picture, so it's given the counts in words.
pub view SpokenCounts() {
  <ul class="sr-only" aria-label="Counts">
    for rows, counts in inspector.counts key rows {
      <li>
        if rows == 0 { "At the top: " } else { "After row {rows}: " }
        "{counts_in_words(counts)}."
        if rows == workshop.board.length() { " {goal_in_words(counts, workshop.board.lanes)}" }
      </li>
    }
  </ul>
}

pub view CountsKey() {
  <p class="key">
    if workshop.level.has_jams {
      "Patterns left with " <b>"nothing stuck"</b> " and " <b class="jam">"at most one stuck"</b>
    } else {
      "On the right are the patterns left after each row."
    }
  </p>
}
