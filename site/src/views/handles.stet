// The buttons that lie over the drawing, for its pegs, seesaws, weak marks and rows. An empty
// on.pointermove makes one follow a drag beyond its edges, and the playfield then hears the moves.
// presses.stet lets a click reach them only if it ends a tap.
import ../cursor { Spot }
import ../hands
import ../inspector
import ../layout { Band, Peg, Plank, lane_gap, lane_x, note_height, side_margin, tier_gap }
import ../presses
import ../rearrange { Direction }
import ../wording { mark_label, peg_name, preview_in_words, seesaw_name }
import ../workshop

pub view Handles(band: Band) {
  <RowHandle band={band}/>
  for plank in band.planks key plank.seesaw.left {
    <SeesawHandle plank={plank}/>
    if inspector.marks.get(plank.seesaw) is some(:weak(spoiled)) {
      <WeakHandle plank={plank} count={spoiled.size}/>
    }
  }
  for peg in band.pegs key peg.lane { <PegHandle peg={peg} y={band.peg_y}/> }
}

view PegHandle(peg: Peg, y: F64) {
  fn tap() {
    // If this hangs a seesaw, the seesaw's button takes the place of both pegs.
    var lane = peg.lane
    if hands.anchor is some(anchor) and anchor.row == peg.row { lane = min(lane, anchor.lane) }
    hands.tap_peg(peg)
    cursor.move_to(Spot { row: peg.row, lane })
  }

  <Handle
    class="peg"
    spot={Spot { row: peg.row, lane: peg.lane }}
    x={lane_x(peg.lane)}
    y={y}
    span={lane_gap}
    aria-label={peg_name(peg)}
    note={inspector.previews.get(peg).map(preview_in_words)}
    aria-pressed={hands.anchor == peg}
    on.click={tap()}
    on.pointerdown={presses.grip_peg(peg, event)}
    on.pointermove={}
  />
}

view SeesawHandle(plank: Plank) {
  live spot = Spot { row: plank.seesaw.row, lane: plank.seesaw.left }

  fn tap() {
    workshop.take_down(plank.seesaw)
    cursor.move_to(@spot)
  }

  fn press(key: KeyEvent) {
    if not key.shift { return }
    direction: Direction = match key.key {
      "ArrowUp" => :up
      "ArrowDown" => :down
      else => return
    }

    key.prevent_default()
    key.stop_propagation()
    row = workshop.nudge_seesaw(plank.seesaw, direction)
    cursor.move_to(Spot { row, lane: plank.seesaw.left })
  }

  seesaw = plank.seesaw
  (left, right) = (lane_x(seesaw.left), lane_x(seesaw.right))

  <Handle
    class="grip"
    spot={@spot}
    x={(left + right) / 2.0}
    y={plank.y}
    span={right - left + 44.0}
    aria-label="Take down {seesaw_name(seesaw)}"
    note={inspector.marks.get(seesaw).map(mark_label)}
    on.click={tap()}
    on.keydown={press(event)}
    // Some browsers open their menu when a finger rests.
    on.contextmenu={if event.touch { event.prevent_default() }}
    on.pointerdown={presses.grip_seesaw(seesaw, event)}
    on.pointermove={}
  />
}

view WeakHandle(plank: Plank, count: Int) {
  seesaw = plank.seesaw
  (x, y) = plank.mark_center()

  <Handle
    class="pick"
    spot={Spot { row: seesaw.row, lane: seesaw.left, is_mark: true }}
    x={x}
    y={y}
    span={lane_gap + 40.0}
    depth={note_height}
    aria-label="Weak {count}: roll a pattern with {seesaw_name(seesaw)}, stuck"
    on.click={inspector.pick_weak_mark(seesaw)}
  />
}

view RowHandle(band: Band) {
  <Handle
    class="row-number"
    spot={Spot { row: band.row, lane: cursor.number_lane }}
    x={side_margin / 2.0 + 4.0}
    y={(band.top + band.bottom) / 2.0}
    span={tier_gap}
    data-number={band.row + 1}
    aria-label="Insert a row above row {band.row + 1}"
    data-tip="Insert a row here"
    disabled={band.row >= workshop.board.length()}
    on.click={workshop.open_row(band.row)}
  />
}

// A button that's centered on a point of the drawing, and scales with it. A screen reader reads
// its note after its name.
view Handle(
  spot: Spot,
  x: F64,
  y: F64,
  span: F64,
  depth: F64 = tier_gap,
  note: Text? = none,
  ...button,
) {
  note_id: HtmlName = "{cursor.element_id(spot)}-note"
  (across, down) = (100.0 / workshop.layout.width(), 100.0 / workshop.layout.height())
  <button
    id={cursor.element_id(spot)}
    tabindex={if cursor.spot == spot { 0 } else { -1 }}
    aria-describedby={if note is none { none } else { note_id }}
    on.focus={cursor.note_focus(spot)}
    style.left="{x * across}%"
    style.top="{y * down}%"
    style.width="{span * across}%"
    style.height="{depth * down}%"
    ...
  ></button>
  if note is some(words) {
    <span id={note_id} class="sr-only" aria-hidden="true">{words}</span>
  }
}
