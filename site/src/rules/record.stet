// A mob's record: her best time for calmly putting every animal in the right pen.
import ./scoring { Score, stress_limit }

pub spec fn may_hold_record(score: Score) -> Bool {
  score.right == score.flock() and score.peak_stress <= stress_limit
}

fn is_calm_and_clean(score: Score) -> Bool { score.is_calm() and score.outcome() == :done }

// In seconds.
pub fn record_time(scores: [Score]) -> Int? {
  claim (result is none) == not scores.any(it => may_hold_record(it))
  claim if result is some(best) { scores.any(it => may_hold_record(it) and it.seconds == best) }
  claim every other in scores {
    if result is some(best) and may_hold_record(other) { best <= other.seconds }
  }

  scores.filter(is_calm_and_clean).min_by(it => it.seconds)?.seconds
}

// How a run did against the record, whose time until then was `was`.
pub type RecordComparison = first | quicker(was: Int) | equal | slower(was: Int)

pub fn RecordComparison.sets_record(self) -> Bool { self is :first | :quicker(_) }

// This is none for a run that isn't in the running.
pub fn against_record(score: Score, earlier: [Score]) -> RecordComparison? {
  spec before = record_time(earlier)
  claim (result is none) == not may_hold_record(score)
  claim if result is some(comparison) {
    match comparison {
      :first => before is none
      :quicker(was) => before == was and score.seconds < was
      :equal => before == score.seconds
      :slower(was) => before == was and score.seconds > was
    }
  }

  if not is_calm_and_clean(score) { return none }
  best = record_time(earlier) else return :first
  if score.seconds == best { return :equal }
  if score.seconds < best { :quicker(best) } else { :slower(best) }
}
