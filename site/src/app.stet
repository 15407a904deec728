import ./views/playfield { Playfield }
import ./workshop

view Page() {
  <div class="game">
    <header class="masthead"><h1>"Seesaws " <em>"that sort"</em> " Marbles"</h1></header>
    <main>
      <section class="brief"><h2>{workshop.level.title}</h2><p>{workshop.level.story}</p></section>
      <section class="bench" aria-label="Workbench"><Playfield/></section>
    </main>
  </div>
}
