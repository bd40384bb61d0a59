// A mob's record: her best time for putting every animal in the right pen.
import ./scoring { Score, stress_limit }

fn is_all_right(score: Score) -> Bool { score.wrong == 0 and score.unsorted == 0 }

// The run that holds the record. As in the logbook, a calm run beats a quicker rough one.
pub fn holder(scores: [Score]) -> Score? {
  claim (result is none) == not scores.any(it => it.right == it.flock())
  claim if result is some(best) { scores.has(best) and best.right == best.flock() }
  claim every other in scores {
    if result is some(best) and other.right == other.flock() {
      if other.is_calm() == best.is_calm() { best.seconds <= other.seconds } else { best.is_calm() }
    }
  }

  // Frightening the sheep never wins the record from a run that sorted them all calmly.
  claim every other in scores {
    if other.right == other.flock() and other.peak_stress <= stress_limit {
      result is some(best) and best.peak_stress <= stress_limit
    }
  }

  scores.filter(is_all_right).min_by(it => (not it.is_calm(), it.seconds))
}

pub fn record_time(scores: [Score]) -> Int? { holder(scores)?.seconds }

// How a run did against the record, whose time until then was `was`. A `calmer` run is slower, and
// takes the record from a rough one.
pub type Showing = first | quicker(was: Int) | calmer(was: Int) | equal | slower(was: Int)

pub fn Showing.sets_record(self) -> Bool { self is :first | :quicker(_) | :calmer(_) }

// This is none for a run that isn't in the running.
pub fn against_record(score: Score, earlier: [Score]) -> Showing? {
  spec before = record_time(earlier)
  claim (result is none)
    == (score.right < score.flock()
      or (holder(earlier) is some(best)
        and best.is_calm()
        and not score.is_calm()
        and score.seconds < best.seconds))
  claim if result is some(showing) {
    match showing {
      :first => before is none
      :quicker(was) => before == was and score.seconds < was
      :equal => before == score.seconds
      :calmer(was) | :slower(was) => before == was and score.seconds > was
    }
  }

  if not is_all_right(score) { return none }
  best = holder(earlier) else return :first
  if score.seconds == best.seconds { return :equal }
  if score.seconds < best.seconds {
    return if best.is_calm() and not score.is_calm() { none } else { :quicker(best.seconds) }
  }

  if score.is_calm() and not best.is_calm() { :calmer(best.seconds) } else { :slower(best.seconds) }
}
