// A tile for each pattern that the hunt tried.
import ../hunt { Finding, Report }
import ../patterns { pattern }
import ../referee
import ../replay
import ../wording { marble_list, tally }

// Beyond this, there are too many tiles for each to show its marbles.
const most_lanes_pictured = 5

table outcome(finding: Finding) -> Str {
  :sorted             => "sorted"
  :unsorted           => "not sorted"
  :unsorted_by_jam(_) => "spoiled by a jam"
}

pub view PatternGrid(report: Report) {
  // The tiles are one stop for the Tab key, and the arrow keys move among them.
  var current = 0

  live columns = if report.board.lanes <= most_lanes_pictured { 4 } else { 16 }

  fn press(key: KeyEvent) {
    target = match key.key {
      "ArrowLeft" => @current - 1
      "ArrowRight" => @current + 1
      "ArrowUp" => @current - @columns
      "ArrowDown" => @current + @columns
      else => return
    }

    key.prevent_default()
    if 0 <= target < report.findings.size { Window.focus("tile-{target}") }
  }

  lanes = report.board.lanes

  <section class="sheet" aria-label="Patterns">
    <header>
      <h3>"Light and heavy"</h3>
      if not report.passes() {
        <button class="small scrolls-page" on.click={referee.roll_next_failure()}>
          "Next failure"
        </button>
      }
    </header>
    <p class="tally">{tally(report)}</p>
    <div
      class="tiles"
      class.pictured={lanes <= most_lanes_pictured}
      style.--columns={@columns}
      on.keydown={press(event)}
    >
      for code, finding in report.findings key code {
        weights = pattern(lanes, code)
        label = "{marble_list(weights)}: {outcome(finding)}"
        <button
          id="tile-{code}"
          class="tile scrolls-page"
          class.unsorted={finding is :unsorted}
          class.jammed={finding is :unsorted_by_jam(_)}
          tabindex={if code == @current { 0 } else { -1 }}
          aria-label={label}
          data-tip={label}
          aria-pressed={replay.descent.trial.marbles == weights}
          style.animation-delay="{700 * code / report.findings.size}ms"
          on.focus={@current = code}
          on.click={referee.roll_pattern(code)}
        >
          if lanes <= most_lanes_pictured {
            for lane, weight in weights key lane { <i class.heavy={weight == 1}></i> }
          }
        </button>
      }
    </div>
    <p class="muted">"Pick a tile to roll its pattern."</p>
  </section>
}
