// A mob's record: her best time for calmly putting every animal in the right pen.
import ./scoring { Score, stress_limit }

pub spec fn may_hold_record(score: Score) -> Bool {
  score.right == score.flock() and score.peak_stress <= stress_limit
}

fn is_calm_and_clean(score: Score) -> Bool { score.is_calm() and score.outcome() == :done }

// The run that holds the record.
pub fn holder(scores: [Score]) -> Score? {
  claim (result is none) == not scores.any(it => may_hold_record(it))
  claim if result is some(best) { scores.has(best) and may_hold_record(best) }
  claim every other in scores {
    if result is some(best) and may_hold_record(other) { best.seconds <= other.seconds }
  }

  scores.filter(is_calm_and_clean).min_by(it => it.seconds)
}

pub fn record_time(scores: [Score]) -> Int? { holder(scores)?.seconds }

// How a run did against the record, whose time until then was `was`.
pub type Showing = first | quicker(was: Int) | equal | slower(was: Int)

pub fn Showing.sets_record(self) -> Bool { self is :first | :quicker(_) }

// This is none for a run that isn't in the running.
pub fn against_record(score: Score, earlier: [Score]) -> Showing? {
  spec before = record_time(earlier)
  claim (result is none) == not may_hold_record(score)
  claim if result is some(showing) {
    match showing {
      :first => before is none
      :quicker(was) => before == was and score.seconds < was
      :equal => before == score.seconds
      :slower(was) => before == was and score.seconds > was
    }
  }

  if not is_calm_and_clean(score) { return none }
  best = holder(earlier) else return :first
  if score.seconds == best.seconds { return :equal }
  if score.seconds < best.seconds { :quicker(best.seconds) } else { :slower(best.seconds) }
}
