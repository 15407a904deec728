// The level's three stars, how near the board is to each, and the best board so far.
import icons { Icon }
import ../best_boards
import ../referee
import ../score { cost_of, stars_per_level }
import ../workshop

pub view Goals() {
  (cost, par, earned) = (cost_of(workshop.board), workshop.par, referee.earned_score)

  <div class="sheet">
    <ul class="goals">
      <Goal is_met={earned is not none}>"Sort every order"</Goal>
      <Goal is_met={earned?.is_thrifty() else false}>
        <Gauge noun="seesaws" used={cost.seesaws} par={par.seesaws}/>
      </Goal>
      <Goal is_met={earned?.is_short() else false}>
        <Gauge noun="rows" used={cost.rows} par={par.rows}/>
      </Goal>
    </ul>
    if best_boards.records[workshop.level_index] is some(best) {
      <div class="best">
        <span class="points">"Best: {best.score.points().with_commas()}"</span>
        <Stars count={best.score.stars()}/>
        <button
          class="ghost small"
          disabled={best.board.looks_like(workshop.board)}
          on.click={workshop.restore(best.board)}
        >
          "Restore"
        </button>
      </div>
    }
  </div>
}

view Goal(is_met: Bool, children: view()) {
  <li>
    <Icon name={icons.star} class={if is_met { "star won" } else { "star" }}/>
    children()
  </li>
}

view Gauge(noun: Str, used: Int, par: Int) {
  "At most {par} {noun} "
  <span class="used" class.over={used > par}>"{used} used"</span>
}

pub view Stars(count: Int) {
  <span class="stars" role="img" aria-label="{count} of {stars_per_level} stars">
    for place in 0..stars_per_level {
      <Icon name={icons.star} class={if place < count { "star won" } else { "star" }}/>
    }
  </span>
}
