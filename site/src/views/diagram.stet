import ../board { Board }
import ../layout { Layout, hopper_height, lane_x }

// A small line drawing of a board.
pub view Diagram(board: Board, ...svg) {
  layout = Layout(board, 3)
  bottom = layout.bands[max(board.length(), 3) - 1].bottom
  <svg viewBox="0 {hopper_height} {layout.width()} {bottom - hopper_height}" ...>
    for band in layout.bands {
      if band.top < bottom {
        <rect
          y={band.top + 8.0}
          width={layout.width()}
          height={band.bottom - band.top - 8.0}
          rx="10"
        />
      }
    }
    for lane in 0..board.lanes {
      <path class="lane" d="M{lane_x(lane)} {hopper_height} V{bottom}"/>
    }
    for band in layout.bands {
      for plank in band.planks key plank.seesaw.left {
        (left, right) = (lane_x(plank.seesaw.left), lane_x(plank.seesaw.right))
        <path class="bridge" d="M{left} {plank.y} H{right}"/>
        <circle cx={left} cy={plank.y} r="11"/>
        <circle cx={right} cy={plank.y} r="11"/>
      }
    }
  </svg>
}
