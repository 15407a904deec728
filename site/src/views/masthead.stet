import icons { Icon }
import ../best_boards
import ../levels { all_levels }
import ../score { stars_per_level }
import ../sound
import ./help { Help }
import ./level_picker { LevelPicker }

pub view Masthead() {
  var shows_levels = false
  var shows_help = false

  <header id="top" class="masthead">
    <h1>"Seesaws " <em>"that sort"</em> " Marbles"</h1>
    <span class="total">
      <Icon name={icons.star} class="gold"/>
      "{best_boards.total_stars} / {all_levels.size * stars_per_level}"
      <span class="sr-only">" stars"</span>
    </span>
    <button class="ghost" on.click={@shows_levels = true}>
      <Icon name={icons.layout_grid}/>"Levels"
    </button>
    <button
      class="ghost icon"
      aria-label="Sound"
      data-tip="Sound"
      aria-pressed={sound.is_on}
      on.click={sound.toggle()}
    >
      <Icon name={if sound.is_on { icons.volume_2 } else { icons.volume_x }}/>
    </button>
    <button
      class="ghost icon"
      aria-label="How to play"
      data-tip="How to play"
      on.click={@shows_help = true}
    >
      <Icon name={icons.circle_question_mark}/>
    </button>
  </header>
  if @shows_help { <Help on.close={@shows_help = false}/> }
  if @shows_levels { <LevelPicker on.close={@shows_levels = false}/> }
}
