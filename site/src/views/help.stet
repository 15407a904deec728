import widgets/shortcuts
import ../commands
import ../notation { written }
import ../score { points_at_par, points_per_row, points_per_seesaw }
import ../wording { seesaw_name }
import ../workshop
import ./diagram { Diagram }
import ./popup { Popup }

pub view Help(on.close) {
  <Popup title="How to play" on.close={on.close()}>
    <p>
      "Hang seesaws so that the marbles land in order, with the lightest on the left, however they "
      "start. Each seesaw weighs the marbles at its two ends, and sends the heavier to the right."
    </p>
    <h3>"Building"</h3>
    <p>
      "Drag from one peg to another in its row, or tap them both. Tap a seesaw to take it down, or "
      "drag it to another row. With a finger, hold it until it lights up, and then slide it. Tap "
      "a row's number to make room above it. With a keyboard, Tab to the board and use the arrows "
      "and Enter. Shift with the up or down arrow moves a seesaw."
    </p>
    <h3>"The hunt"</h3>
    <p>
      "Go tries every pattern of light (L) and heavy (H) marbles. That's enough! If a 5 could land "
      "left of a 4, call everything from 5 up heavy, and that pattern goes wrong too. On sticky "
      "days, each pattern must also come out right with each seesaw stuck in turn. Pick a "
      "pattern's tile to roll it, or Tab to the tiles and use the arrows and Enter."
    </p>
    <h3>"Inspect"</h3>
    <p>
      "Switch on Inspect to count the different patterns that can come out of each row. The board "
      "passes when only the sorted ones are left, and there's one more of those than there are "
      "lanes. On sticky days it's the second count, in purple, that has to get there, and it "
      "takes in any one jam. Choose a peg, and the others show the bottom count that joining them "
      "would give."
    </p>
    <div class="example">
      <Diagram
        board={written(3, "12 / 23")}
        role="img"
        aria-label="Three lanes, with a seesaw on lanes 1 and 2, and below it one on lanes 2 and 3"
      />
      <p>
        "Here 8 patterns go in, 6 leave the first row and 5 leave the second. The goal is 4. A third "
        "seesaw on lanes 1 and 2 gets there, but one on lanes 1 and 3 leaves 5, and is idle."
      </p>
    </div>
    <p>
      "An " <b>"idle"</b> " seesaw never swaps its marbles. The board would still pass without a "
      <b>"spare"</b> " one, though taking it down may make other spares needed. One that's "
      <b>"weak 2"</b>
      " spoils two patterns if it sticks. Pick that mark to roll one, and again for "
      "the next. With a keyboard, the mark is to the right of its seesaw."
    </p>
    <p>
      <b>"Prune"</b>
      ", in Inspect's summary, takes down every idle seesaw, and goes on until none is "
      "idle or spare. The rows that it empties stay until you press Tidy. One Undo brings it all back."
    </p>
    <h3>"Scoring"</h3>
    <p>
      "A board at par scores {points_at_par.with_commas()}. Each extra seesaw costs "
      "{points_per_seesaw}, and each extra row {points_per_row}. A board ends at its lowest "
      "seesaw, so Tidy can save some. Par is the best board that we know of."
    </p>
    <h3>"Keys"</h3>
    <shortcuts.Sheet commands={commands.with_keys}/>
  </Popup>
}

pub view ParBoard(on.close) {
  board = workshop.level.par_board()

  <Popup title="One way to make par" on.close={on.close()}>
    <p>
      "It has {workshop.par.seesaws} seesaws in {workshop.par.rows} rows. Each stripe is a row."
    </p>
    <Diagram
      board={board}
      style.height="min(60vh, 28rem)"
      role="img"
      aria-label={board.seesaws.map(seesaw_name).join("; ")}
    />
  </Popup>
}
