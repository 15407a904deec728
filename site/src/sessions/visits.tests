// Two tabs wander among the four-lane levels, and are compared with a plain model. Every level
// starts with the same board, so a verdict or a score from the wrong one would seem to fit.
import random
import test_tabs { BrowserTab, css }
import ../audit { audit_page, stars_and_points }
import ../levels { Level, all_levels }
import ../player { open_level }
import ../readout { Place, places_in, places_shown, seesaw }
import ../setup { open_two_tabs }

with test_tabs

type Step = go | open_level | reload | take_down | insert | tidy | undo | restore

data Kept { level: Level, draft: List<Place>, best: List<Place>? = none }
data Visitor { tab: BrowserTab, level_at: Int = 0, has_verdict: Bool = false }

// It passes on each of the levels. Without one of its seesaws, it passes only if nothing sticks.
const first_board = "23 / 12 34 / / 23 / 12 34 / 23 / 12 34"

test "a verdict lasts until its board or its level changes, and each level keeps its own best" {
  set_time_limit(5m)
  var rng = random.new(each(1, 2)), last_opened = 0, seen = Set<audit.Verdict>()
  var shelf = all_levels
    .filter(level => level.lanes == 4)
    .map(level => Kept { level, draft: places_in(first_board) })
  var visitors =
    open_two_tabs(shelf.map(kept => kept.level.id), first_board).map(tab => Visitor { tab })
  for _ in 0..10 {
    var steps: List<Step> = Step.all + [:go, :go, :go]
    rng.shuffle(edit steps)
    for step in steps {
      who = rng.below(2)
      if step == :open_level {
        chosen = rng.below(shelf.size)
        open_level(visitors[who].tab, shelf[chosen].level.title)
        if chosen != visitors[who].level_at {
          visitors[who] = Visitor { tab: visitors[who].tab, level_at: chosen }
          last_opened = chosen
        }
      } else if step == :reload {
        visitors[who].tab.reload()
        visitors[who] = Visitor { tab: visitors[who].tab, level_at: last_opened }
      } else {
        at = copy visitors[who].level_at
        before = copy shelf[at].draft
        shelf[at].work(visitors[who].tab, step, rng.below(1000))
        if step == :go { visitors[who].has_verdict = true }
        for edit visitor in visitors {
          if visitor.level_at == at and shelf[at].draft != before { visitor.has_verdict = false }
        }
      }

      for visitor in visitors { seen.add(visitor.compare_with(shelf)) }
    }
  }

  expect seen.has(:passed) and seen.has(:defeated)
}

// changes.tests checks what each change does, so here the changed board is read off the page.
fn Kept.work(edit self, tab: BrowserTab, step: Step, pick: Int) {
  match step {
    :go => {
      tab.click("Go")
      if audit.passes(@level, @draft) and stars_and_points(@level, @draft) > @record() {
        @best = @draft
      }
    }
    :take_down if not @draft.is_empty() => {
      (row, left, right) = @draft[pick % @draft.size]
      tab.click(seesaw(row, left, right))
    }
    :insert if not @draft.is_empty() => tab.click("Insert a row above row 1")
    :tidy if tab.is_enabled("Tidy") => tab.click("Tidy")
    :undo if tab.is_enabled("Undo") => tab.click("Undo")
    :restore if @best is some(best) and best != @draft => {
      tab.click("Restore")
      expect places_shown(tab) == best
    }
    else => return
  }

  @draft = places_shown(tab)
}

// The best board's stars and points.
fn Kept.record(self) -> (Int, Int) { stars_and_points(@level, @best else return (0, 0)) }

fn Visitor.compare_with(self, shelf: [Kept]) -> audit.Verdict {
  kept = shelf[@level_at]
  expect @tab.texts(css("#level-title")) == [kept.level.title] and places_shown(@tab) == kept.draft
  (stars, points) = kept.record()
  expect @tab.texts(css(".best .points"))
    == List.filled(min(stars, 1), "Best: {points.with_commas()}")
  expect @tab.count(css(".best .won")) == stars
  expect @tab.texts(css(".total")) == ["{shelf.sum(it => it.record().0)} / 51 stars"]
  verdict = audit_page(@tab)
  expect (verdict != :no_verdict) == @has_verdict
  verdict
}
