// A mob's record: her best time for putting every animal in the right pen.
import ./scoring { Score, stress_limit }

fn is_all_right(score: Score) -> Bool { score.wrong == 0 and score.unsorted == 0 }

// The run that holds the record. As in the logbook, a calm run beats a quicker rough one.
pub fn holder(scores: [Score]) -> Score? {
  claim (result is none) == not scores.any(it => it.right == it.flock())
  claim if result is some(best) { scores.has(best) and best.right == best.flock() }
  claim every other in scores {
    if result is some(best) and other.right == other.flock() {
      if other.is_calm() == best.is_calm() { best.seconds <= other.seconds } else { best.is_calm() }
    }
  }

  // Frightening the sheep never wins the record from a run that sorted them all calmly.
  claim every other in scores {
    if other.right == other.flock() and other.peak_stress <= stress_limit {
      result is some(best) and best.peak_stress <= stress_limit
    }
  }

  scores.filter(is_all_right).min_by(it => (not it.is_calm(), it.seconds))
}
