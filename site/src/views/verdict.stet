// The Go button, and what the hunt found.
import icons
import ../hunt { Report }
import ../referee
import ../wording { number_list, seesaw_name }
import ./bench { CommandButton }

pub view Verdict() {
  <section class="launch sheet" aria-label="Verdict">
    <div class="buttons">
      <CommandButton command={:go} icon={icons.search} class="primary go"/>
      <CommandButton command={:shuffle} icon={icons.shuffle}/>
    </div>
    <div class="verdict" role="status">
      match referee.report {
        some(report) => <Findings report={report}/>
        none => <p class="muted">"Go hunts for an order that defeats your board."</p>
      }
    </div>
  </section>
}

view Findings(report: Report) {
  if report.defeat() is some(trial) {
    <h2 class="defeated">"Defeated by {number_list(trial.marbles)}"</h2>
    if trial.jam is some(jam) { <p>"It slips when {seesaw_name(jam)}, sticks."</p> }
  } else {
    <h2 class="passed">"It sorts every order!"</h2>
    if report.has_jams { <p>"It doesn't matter which seesaw sticks."</p> }
  }
}
