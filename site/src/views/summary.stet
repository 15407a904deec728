// How many seesaws have each of Inspect's marks.
import ../inspector
import ../wording { counts_in_words, goal_in_words }
import ../workshop

pub view Summary() {
  marks = inspector.marks.values()
  spares = marks.count(mark => mark is :spare)

  <section class="summary sheet" aria-label="Inspection">
    <h3>"Inspection"</h3>
    <div role="status">
      if inspector.counts.last() is some(bottom) {
        <p>
          "This board leaves {counts_in_words(bottom)}. {goal_in_words(bottom, workshop.board.lanes)}"
        </p>
      }
      <dl>
        <dt>"{marks.count(mark => mark is :idle)} idle"</dt>
        <dd>"It never swaps its marbles."</dd>
        <dt>"{spares} spare"</dt>
        <dd>"The board passes without it."</dd>
        if workshop.level.has_jams {
          <dt>"{marks.count(mark => mark is :weak(_))} weak"</dt>
          <dd>"Its jam spoils that many patterns."</dd>
        }
      </dl>
      if marks.any(mark => mark is :weak(_)) {
        <p class="muted">"Pick a weak mark to roll its patterns."</p>
      }
      if spares > 1 {
        <p class="alert warning">"Taking one spare seesaw down may make the others needed."</p>
      }
    </div>
  </section>
}
