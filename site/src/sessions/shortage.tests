// Two tabs work on three levels while storage fills and empties, and are compared with a plain
// model. Rows and lanes count from 1.
import json
import random
import test_tabs { BrowserTab, css }
import ../audit { stars_and_points }
import ../levels { all_levels }
import ../player { open_level }
import ../readout { Place, places_in, places_shown, warns }
import ../setup { open_two_tabs }

with test_tabs

type Step = insert | tidy | undo | go | open_level | reload | fill_or_empty

// What's known of one level.
data Work { draft: List<Place>, best: List<Place> = [] }

data Visitor {
  tab: BrowserTab,
  level_at: Int = 0,
  // The player's own work in this tab, and what was in storage when it was last in step with that.
  own: List<Work>,
  in_step: List<List<Place>>,
  is_level_saved: Bool = true,
}

data World {
  saved: List<Work>,
  saved_level: Int = 0,
  visitors: List<Visitor>,
  is_full: Bool = false,
  clashes: Int = 0,
  rescues: Int = 0,
}

const played = all_levels.filter(level => level.lanes == 4 and level.reach is none)

// It passes on each of the levels, and has a row to spare.
const first_board = "14 23 / 12 34 / / 23 / 12 34 / 23"

test "no board or star is lost unannounced, however storage fills and two tabs take turns" {
  set_time_limit(5m)
  var rng = random.new(each(1, 2, 3)), world = new_world()
  for _ in 0..14 {
    var steps: List<Step> = Step.all.filter(step => step != :reload or rng.below(3) == 0)
    steps += [:insert, :insert, :open_level]
    rng.shuffle(edit steps)
    for step in steps {
      world.play(rng.below(2), step, rng.below(played.size))
      world.compare()
    }
  }

  expect world.clashes > 0 and world.rescues > 0
}

fn new_world() -> World {
  tabs = open_two_tabs(played.map(level => level.id), first_board)
  saved = List.filled(played.size, Work { draft: places_in(first_board) })
  World { saved, visitors: tabs.map(tab => arrival(tab, saved, 0)) }
}

fn arrival(tab: BrowserTab, saved: [Work], level_at: Int) -> Visitor {
  Visitor { tab, level_at, own: saved, in_step: saved.map(work => work.draft) }
}

fn World.play(edit self, who: Int, step: Step, pick: Int) {
  (tab, at) = (copy @visitors[who].tab, copy @visitors[who].level_at)
  match step {
    :insert | :tidy | :undo => {
      button = match step {
        :insert => "Insert a row above row {pick + 1}"
        :tidy => "Tidy"
        else => "Undo"
      }

      if tab.is_disabled(button) or audit.length(places_shown(tab)) == 20 { return }
      tab.click(button)
      @visitors[who].own[at].draft = places_shown(tab)
      @save(who)
    }
    :go => {
      tab.click("Go")
      edit work = @visitors[who].own[at]
      work.best = better(at, work.best, work.draft)
      @save(who)
    }
    :open_level => {
      if pick == at { return }
      open_level(tab, played[pick].title)
      if not @is_full { @saved_level = pick }
      @visitors[who].level_at = pick
      @visitors[who].is_level_saved = @saved_level == pick
      @give_way(who)
    }
    :reload => {
      (is_safe, shown) = (not warns(tab), copy @visitors[who].own)
      tab.reload()
      @visitors[who] = arrival(tab, @saved, @saved_level)
      if is_safe { expect @visitors[who].own == shown }
    }
    :fill_or_empty => {
      @is_full = not @is_full
      for visitor in @visitors { visitor.tab.set_storage_full(@is_full) }
    }
  }

  for other in 0..2 { @take_news(other) }
}

fn World.save(edit self, who: Int) {
  @give_way(who)
  visitor = copy @visitors[who]
  if not @is_full {
    for at, work in visitor.own {
      if at != visitor.level_at and work != @saved[at] { @rescues += 1 }
    }

    @saved = visitor.own
    if not visitor.is_level_saved { @saved_level = visitor.level_at }
  }

  if @saved_level == visitor.level_at { @visitors[who].is_level_saved = true }
}

// A tab follows storage on each level where it has no unsaved board.
fn World.take_news(edit self, who: Int) {
  edit visitor = @visitors[who]
  before = copy visitor.own[visitor.level_at].draft
  for at, saved in @saved {
    edit work = visitor.own[at]
    work.best = better(at, saved.best, work.best)
    if work.draft == visitor.in_step[at] or work.draft == saved.draft {
      work.draft = saved.draft
      visitor.in_step[at] = saved.draft
    }
  }

  at = copy visitor.level_at
  if visitor.own[at].draft != before or visitor.in_step[at] != @saved[at].draft { @give_way(who) }
}

// The tab gives up each unsaved board that another tab's has replaced, and has to say so.
fn World.give_way(edit self, who: Int) {
  edit visitor = @visitors[who]
  var lost = 0
  for at, saved in @saved {
    if visitor.in_step[at] == saved.draft { continue }
    visitor.own[at].draft = saved.draft
    visitor.in_step[at] = saved.draft
    lost += 1
  }

  if lost > 0 {
    expect visitor.tab.has_text(css(".hint"), "Another tab has just changed")
  }

  @clashes += lost
}

fn World.compare(self) {
  for at, level in played {
    tab = @visitors[0].tab
    expect stored(tab, "seesaws.drafts", level.id) == @saved[at].draft
    expect stored(tab, "seesaws.best", level.id) == @saved[at].best
  }

  for visitor in @visitors {
    (tab, at) = (visitor.tab, visitor.level_at)
    expect tab.is_visible(played[at].title) and places_shown(tab) == visitor.own[at].draft
    stars = List.filled_by(played.size, it => rank(it, visitor.own[it].best).0).sum()
    expect tab.texts(css(".total")) == ["{stars} / 51 stars"]
    expect warns(tab) == (visitor.own != @saved or not visitor.is_level_saved)
  }
}

fn stored(tab: BrowserTab, key: Str, level_id: Str) -> List<Place> {
  shelf = json.parse(tab.stored(:local, key) else return [])
  places_in(shelf.at("boards").at(level_id).opt_text() else "")
}

// The first stays on a tie.
fn better(at: Int, first: [Place], second: [Place]) -> List<Place> {
  if rank(at, second) > rank(at, first) { second } else { first }
}

fn rank(at: Int, board: [Place]) -> (Int, Int) {
  if board.is_empty() { (0, 0) } else { stars_and_points(played[at], board) }
}
