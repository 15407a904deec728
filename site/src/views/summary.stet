// How many seesaws have each of Inspect's marks, and the button that prunes them.
import icons
import ../inspector
import ../wording { counts_in_words, goal_in_words }
import ../workshop
import ./bench { CommandButton }

pub view Summary() {
  marks = inspector.marks.values()
  spares = marks.count(mark => mark is :spare)

  <section class="summary sheet" aria-label="Inspection">
    <div id="pruning">
      <header>
        <h3>"Inspection"</h3>
        <CommandButton
          command={:prune}
          icon={icons.scissors}
          class="small scrolls-page"
          // On a phone this is under the board, which may be about to shrink by several screens.
          on.click={Window.scroll_into_view("pruning")}
        />
      </header>
      <p class="pruned" role="status">
        if inspector.pruned_count is some(count) {
          "Pruned {count.with_noun("seesaw", "seesaws")}."
        }
      </p>
    </div>
    <div role="status">
      if inspector.counts.last() is some(bottom) {
        <p>
          "This board leaves {counts_in_words(bottom)}. {goal_in_words(bottom, workshop.board.lanes)}"
        </p>
      }
      <dl>
        <dt>"{marks.count(mark => mark is :idle)} idle"</dt>
        <dd>"It never swaps its marbles."</dd>
        <dt>"{spares} spare"</dt>
        <dd>"The board passes without it."</dd>
        if workshop.level.has_jams {
          <dt>"{marks.count(mark => mark is :weak(_))} weak"</dt>
          <dd>"Its jam spoils that many patterns."</dd>
        }
      </dl>
      if marks.any(mark => mark is :weak(_)) {
        <p class="muted">"Pick a weak mark to roll its patterns."</p>
      }
      if spares > 1 {
        <p class="alert warning">"Taking one spare seesaw down may make the others needed."</p>
      }
    </div>
  </section>
}
