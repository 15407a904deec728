// The Go button, and what the hunt found.
import icons { Icon }
import ../hunt { Report }
import ../progress
import ../referee
import ../score { Score }
import ../wording { against_par, marble_list, seesaw_name }
import ../workshop
import ./bench { CommandButton }
import ./goals { Stars }
import ./unsaved { UnsavedBadge }

pub view Verdict() {
  <section class="launch sheet" aria-label="Verdict">
    <div class="buttons">
      <CommandButton command={:go} icon={icons.search} class="primary go"/>
      <CommandButton command={:shuffle} icon={icons.shuffle}/>
      if not progress.is_all_saved { <UnsavedBadge/> }
    </div>
    <div class="verdict" role="status">
      match referee.report {
        some(report) => <Findings report={report}/>
        none => <p class="muted">"Go hunts for an order that defeats your board."</p>
      }
      if referee.earned_score is some(earned) { <Prize earned={earned}/> }
    </div>
  </section>
}

view Findings(report: Report) {
  if report.defeat() is some(trial) {
    <h2 class="defeated">"Defeated by {marble_list(trial.marbles)}"</h2>
    if trial.jam is some(jam) { <p>"It slips when {seesaw_name(jam)}, sticks."</p> }
  } else {
    <h2 class="passed">"It sorts every order!"</h2>
    if report.has_jams { <p>"It doesn't matter which seesaw sticks."</p> }
  }
}

view Prize(earned: Score) {
  <div class="prize">
    <span class="medal"><Stars count={earned.stars()}/></span>
    <strong>"{earned.points().with_commas()} points"</strong>
    <p class="muted">{against_par(earned)}</p>
    if not workshop.is_last_level {
      <button class="scrolls-page" on.click={open_next_level()}>
        "Next level"
        <Icon name={icons.arrow_right}/>
      </button>
    }
  </div>
}

// The button is about to go, and the new level's story may be off the top of the screen.
fn open_next_level() {
  workshop.open_level(workshop.level_index + 1)
  Window.focus("level-title")
  Window.scroll_to("top")
}
