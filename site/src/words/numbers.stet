// Times and counts as they're written on the page.
import ../rules/scoring { Score }
import ../sim/ground { ticks_per_second }

pub fn clock_at(tick: Int) -> Text { clock(tick / ticks_per_second) }

pub fn clock(seconds: Int) -> Text { "{seconds / 60}:{(seconds % 60).zero_pad(2)}" }

// How many are in the right pen, as in "7 of 9".
pub fn right_of_flock(score: Score) -> Text { "{score.right} of {score.flock()}" }

expect clock(0) == "0:00" and clock(65) == "1:05" and clock(1200) == "20:00"
