import widgets/shortcuts
import widgets/tooltips
import ./commands
import ./referee
import ./replay
import ./views/bench { Bench }
import ./views/brief { Brief }
import ./views/masthead { Masthead }
import ./views/pattern_grid { PatternGrid }
import ./views/transport { Transport }
import ./views/verdict { Verdict }

view Page() {
  var listener = shortcuts.Listener()

  <div
    class="game"
    on.keydown={
      if @listener.press(event, commands.with_keys) is some(command) { commands.run(command) }
    }
  >
    <Masthead/>
    <main>
      <Brief/>
      <Bench/>
      <div class="results">
        <Verdict/>
        if replay.has_begun { <Transport/> }
        if referee.report is some(report) { <PatternGrid report={report}/> }
      </div>
    </main>
    <tooltips.Tooltips/>
  </div>
}
