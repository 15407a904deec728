import ../cursor
import ../hands
import ../inspector
import ../layout { Plank }
import ../motion { entry_y, resting_y }
import ../presses
import ../replay
import ../workshop
import ./drawing { Backboard, Ghost, SeesawShape }
import ./figures { Marks, Previews, RowCounts, SpokenCounts }
import ./handles { Handles }
import ./rolling { Marbles, Trail }

pub view Playfield() {
  layout = workshop.layout

  // A narrow board is drawn larger, since there's room for it.
  scale = if layout.lanes <= 4 { 1.3 } else { 1.0 }

  <div class="frame" style.max-width="{layout.width() * scale}px">
    <div
      class="field"
      on.keydown={cursor.press(event)}
      on.pointermove={presses.notice_move(event)}
      on.pointerup={presses.notice_lift(event)}
      on.pointercancel={hands.cancel_drag()}
      // Otherwise the browser would take the finger that's holding a seesaw, and scroll with it.
      on.touchmove={if hands.held is not none { event.prevent_default() }}
    >
      <svg viewBox="0 0 {layout.width()} {layout.height()}" role="img" aria-label="The board">
        <Backboard layout={layout}/>
        for start in 0..layout.lanes { <Trail start={start}/> }
        for band in layout.bands {
          for plank in band.planks key plank.seesaw.left { <SeesawShape plank={plank}/> }
        }
        <RowCounts layout={layout}/>
        <Marks layout={layout}/>
        <Previews layout={layout}/>
        <Marbles/>
        if hands.ghost is some(seesaw) {
          fits = workshop.level.can_reach(seesaw) and workshop.board.has_room_for(seesaw)
          <Ghost plank={Plank { seesaw, y: layout.bands[seesaw.row].peg_y }} fits={fits}/>
        }
      </svg>
      if inspector.is_on { <SpokenCounts/> }
      <Landmarks/>
      for band in layout.bands { <Handles band={band}/> }
    </div>
  </div>
}

// The places that following.stet scrolls to: an unseen box round the row that the marbles are in,
// and a line where they'll land.
view Landmarks() {
  layout = workshop.layout
  top = entry_y(layout, replay.row)
  bottom = if replay.row < workshop.board.length() {
    entry_y(layout, replay.row + 1)
  } else {
    resting_y(layout)
  }

  <div
    id="follower"
    style.top="{100.0 * top / layout.height()}%"
    style.height="{100.0 * (bottom - top) / layout.height()}%"
  ></div>
  <div id="landing" style.top="{100.0 * resting_y(layout) / layout.height()}%"></div>
}
