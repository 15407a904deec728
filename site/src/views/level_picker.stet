import ../best_boards
import ../drafts
import ../levels { Level, all_levels }
import ../workshop
import ./diagram { Diagram }
import ./goals { Stars }
import ./popup { Popup }

pub view LevelPicker(on.close) {
  <Popup title="Levels" is_wide={true} on.close={on.close()}>
    for has_jams in [false, true] {
      <h3>
        if has_jams { "Sticky days" } else { "Fair days" }
      </h3>
      <div class="cards">
        for index, level in all_levels {
          if level.has_jams != has_jams { continue }
          <LevelCard
            index={index}
            level={level}
            on.choose={
              workshop.open_level(index)
              on.close()
            }
          />
        }
      </div>
    }
  </Popup>
}

view LevelCard(index: Int, level: Level, on.choose) {
  record = best_boards.records[index]
  is_open = index == workshop.level_index

  <button class="plain level" aria-current={is_open} autofocus={is_open} on.click={on.choose()}>
    <Diagram
      class="thumbnail"
      board={record?.board else drafts.board_for(level)}
      aria-hidden="true"
    />
    <span class="name">"{index + 1}. {level.title}"</span>
    <span class="standing">
      <Stars count={record?.score.stars() else 0}/>
      if record is some(best) { {best.score.points().with_commas()} }
    </span>
  </button>
}
