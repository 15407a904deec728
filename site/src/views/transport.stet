// The controls for the marbles that are on the board, and an account of their trip.
import icons { Icon }
import ../marbles { is_sorted }
import ../replay
import ../wording { marble_list, seesaw_place }
import ../workshop

pub view Transport() {
  (label, icon) = if replay.is_playing {
    ("Pause", icons.pause)
  } else if replay.has_landed {
    ("Roll again", icons.rotate_ccw)
  } else {
    ("Play", icons.play)
  }

  <section class="sheet" aria-label="This roll">
    <header>
      <h3>"This roll"</h3>
      <label>
        <input
          type="checkbox"
          role="switch"
          checked={replay.pace == :slow}
          on.change={replay.set_pace(if checked { :slow } else { :brisk })}
        />
        "Slow motion"
      </label>
    </header>
    <div class="controls">
      <button
        class="icon"
        class.scrolls-page={not replay.is_playing}
        aria-label={label}
        on.click={replay.play_or_pause()}
      >
        <Icon name={icon}/>
      </button>
      <input
        type="range"
        aria-label="Rows rolled"
        min="0"
        max={replay.duration}
        step="0.05"
        value={replay.time}
        on.input={replay.seek(value)}
      />
    </div>
    <Account/>
  </section>
}

// It keeps room for the most that it may have to say, so that the buttons below it never move.
view Account() {
  trial = replay.descent.trial
  landing = replay.descent.landing()

  // An H is the widest label.
  longest = "{marble_list(landing.map(_ => 1))}, not sorted"

  <dl class="account" class.room-for-jam={workshop.level.has_jams and trial.jam is none}>
    <dt>"In"</dt>
    <dd>{marble_list(trial.marbles)}</dd>
    if trial.jam is some(jam) {
      <dt>"Stuck"</dt>
      <dd class="jam">{seesaw_place(jam)}</dd>
    }
    <dt>"Out"</dt>
    <dd class="out" data-longest={longest}>
      if not replay.has_landed {
        <span>"…"</span>
      } else if is_sorted(landing) {
        <span class="sorted">"{marble_list(landing)}, sorted"</span>
      } else {
        <span class="unsorted">"{marble_list(landing)}, not sorted"</span>
      }
    </dd>
  </dl>
}
