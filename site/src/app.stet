import widgets/shortcuts
import widgets/tooltips
import ./commands
import ./views/bench { Bench }
import ./workshop

view Page() {
  var listener = shortcuts.Listener()

  <div
    class="game"
    on.keydown={
      if @listener.press(event, commands.with_keys) is some(command) { commands.run(command) }
    }
  >
    <header class="masthead"><h1>"Seesaws " <em>"that sort"</em> " Marbles"</h1></header>
    <main>
      <section class="brief"><h2>{workshop.level.title}</h2><p>{workshop.level.story}</p></section>
      <Bench/>
    </main>
    <tooltips.Tooltips/>
  </div>
}
