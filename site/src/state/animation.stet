// The loop that drives both the run and its replay.

// A hidden tab gets no frames, and nothing should make up for lost time when it's back.
const longest_gap_ms = 250.0

// Gives `advance` the seconds that have passed at each frame, until the caller's task is stopped.
pub fn on_every_frame(advance: fn(F64)) {
  var last = await Window.next_frame()
  loop {
    now = await Window.next_frame()
    advance(min(now - last, longest_gap_ms) / 1000)
    last = now
  }
}
