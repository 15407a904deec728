// The marbles that are on the board, and how far they've rolled.
import ./descent { Descent }
import ./following
import ./frames { FrameClock }
import ./hunt { Trial }
import ./motion
import ./sound
import ./workshop

pub table Pace | rows_per_second: F64 {
  slow         | 0.65
  brisk        | 1.6
}

// The marbles that wait in the hopper before anything has been rolled.
const opening_order = [6, 3, 8, 2, 5, 7, 1, 4]

// This stays as it was chosen, so a stuck seesaw that's taken down and brought back is stuck again.
var trial: Trial? = none
pub var time = 0.0
pub var pace = Pace.slow
pub var is_playing = false

// Whether this roll was chosen by picking a weak mark.
pub var is_from_mark = false

// Otherwise a new seesaw could be given the stuck one's id, and with it the jam.
tested claim if @trial is some(chosen) and chosen.jam is some(jam) {
  jam.id < workshop.attempt.next_id
}

pub live descent = Descent(
  workshop.board,
  @trial?.carried_to(workshop.board) else opening_trial(workshop.board.lanes),
)

pub live duration = motion.duration(@descent)
pub live row = @time.floor().to_int_clamped(0, workshop.board.length())
pub live has_begun = @trial is not none
pub live has_landed = @time >= @duration

fn opening_trial(lanes: Int) -> Trial {
  Trial { marbles: opening_order.filter(number => number <= lanes), jam: none }
}

pub fn roll(chosen: Trial, chosen_pace: Pace, from_mark: Bool = false) {
  @trial = chosen
  @pace = chosen_pace
  @time = 0.0
  @is_playing = true
  @is_from_mark = from_mark
  following.notice_roll(from_mark)
}

pub fn reset() {
  @trial = none
  seek(0.0)
}

pub fn play_or_pause() {
  if @has_landed { @time = 0.0 }
  @is_playing = @has_begun and not @is_playing
  following.notice_play()
}

pub fn seek(moment: F64) {
  @is_playing = false
  @time = moment
}

pub fn set_pace(chosen: Pace) { @pace = chosen }

// The same marbles stay on a board that's changed, so that the player sees at once what the change
// does to them.
pub fn follow_change() {
  if @has_begun { seek(@duration) }
}

task advance {
  run while @is_playing

  var clock = FrameClock(await Window.next_frame())
  while not @has_landed {
    seconds = clock.tick(await Window.next_frame())
    later = min(@time + seconds * @pace.rows_per_second, @duration)
    sound.accompany(@time, later)
    @time = later
  }

  following.notice_landing()
  @is_playing = false
}
