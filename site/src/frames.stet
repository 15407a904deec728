// The clock for whatever moves a little with each frame.

// A hidden tab gets no frames, so a gap counts for no more than this many milliseconds.
const longest_gap = 100.0

pub type FrameClock { last_frame: F64 }

pub fn start_clock() -> FrameClock { FrameClock { last_frame: await Window.next_frame() } }

// Waits for the next frame, and returns the seconds since the last.
pub fn FrameClock.tick(edit self) -> F64 {
  now = await Window.next_frame()
  gap = min(now - @last_frame, longest_gap)
  @last_frame = now
  gap / 1000.0
}
