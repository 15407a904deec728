// What the open level asks for.
import icons { Icon }
import ../levels { all_levels }
import ../wording { level_tags }
import ../workshop
import ./goals { Goals }
import ./help { ParBoard }

pub view Brief() {
  var shows_par = false

  (level, index) = (workshop.level, workshop.level_index)

  <section class="brief" aria-label="Level">
    <nav aria-label="Nearby levels">
      <span class="place">"Level {index + 1} of {all_levels.size}"</span>
      <button
        class="ghost icon small"
        aria-label="Back a level"
        disabled={index == 0}
        on.click={workshop.open_level(index - 1)}
      >
        <Icon name={icons.chevron_left}/>
      </button>
      <button
        class="ghost icon small"
        aria-label="Forward a level"
        disabled={workshop.is_last_level}
        on.click={workshop.open_level(index + 1)}
      >
        <Icon name={icons.chevron_right}/>
      </button>
    </nav>
    <h2 id="level-title" tabindex="-1">{level.title}</h2>
    <ul class="tags">
      for tag in level_tags(level) { <li>{tag}</li> }
      if level.has_jams { <li class="jam">"Any one seesaw may stick"</li> }
    </ul>
    <p>{level.story}</p>
    <div class="aims">
      <Goals/>
      <button class="link peek" on.click={@shows_par = true}>"Stumped? Peek at a par board"</button>
    </div>
  </section>
  if @shows_par { <ParBoard on.close={@shows_par = false}/> }
}
