// The clock for whatever moves a little with each frame.

// A hidden tab gets no frames, so a gap counts for no more than this many milliseconds.
const longest_gap = 100.0

pub type FrameClock { last_frame: F64 }

pub fn FrameClock.new(now: F64) -> FrameClock { FrameClock { last_frame: now } }

// Takes a frame's time, as `Window.next_frame` gives it, and returns the seconds since the last.
pub fn FrameClock.tick(edit self, now: F64) -> F64 {
  gap = min(now - @last_frame, longest_gap)
  @last_frame = now
  gap / 1000.0
}
