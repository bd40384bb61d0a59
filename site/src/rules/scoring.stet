// How a run is judged, and how runs are ranked.
import json { Json }
import ./plan { Pen, pen_at }
import ./yards { Animal }

pub type Percent = Int where 0 <= it <= 100

pub const stress_limit = 70

pub type Verdict = right | wrong | unsorted

// An animal is judged by where it stands, and not by the way that it came there.
pub fn judge(animal: Animal) -> Verdict {
  spec ended = (animal.kind, pen_at(animal.spot))
  claim (result == :right) == (ended is (:ewe, :ewes) | (:lamb, :lambs))
  claim (result == :wrong) == (ended is (:ewe, :lambs) | (:lamb, :ewes))

  match pen_at(animal.spot) {
    :holding | :forcing | :race => :unsorted
    pen => if pen == animal.kind.home { :right } else { :wrong }
  }
}

pub fn count_judged(animals: [Animal], verdict: Verdict) -> Int {
  animals.count(animal => judge(animal) == verdict)
}

pub data Score { right: Size, wrong: Size, unsorted: Size, seconds: Size, peak_stress: Percent }
pub Score is Json

pub fn score(animals: [Animal], seconds: Size, peak_stress: Percent) -> Score {
  claim result.right == animals.count(animal => judge(animal) == :right)
  claim result.wrong == animals.count(animal => judge(animal) == :wrong)
  claim result.right + result.wrong + result.unsorted == animals.size
  claim result.seconds == seconds and result.peak_stress == peak_stress

  Score {
    right: count_judged(animals, :right),
    wrong: count_judged(animals, :wrong),
    unsorted: count_judged(animals, :unsorted),
    seconds,
    peak_stress,
  }
}

pub fn Score.flock(self) -> Int { @right + @wrong + @unsorted }

pub fn Score.is_calm(self) -> Bool { @peak_stress <= stress_limit }

// How far the job has got: some are still to be sorted, all are sorted but some wrongly, or every
// animal is in the right pen.
pub type Outcome = unfinished | strays | done

pub fn Score.outcome(self) -> Outcome {
  claim (result == :done) == (@right == @flock())

  if @unsorted > 0 { return :unfinished }
  if @wrong > 0 { :strays } else { :done }
}

// Calm comes first, then the number in the right pen, and only then the time.
pub fn Score.outranks(self, other: Score) -> Bool {
  claim if @peak_stress <= stress_limit < other.peak_stress { result }
  claim if other.peak_stress <= stress_limit < @peak_stress { not result }

  if @is_calm() != other.is_calm() { return @is_calm() }
  if @right != other.right { return @right > other.right }
  @seconds < other.seconds
}

// The best comes first, and of two that tie, the one that was listed first.
pub fn ranked(scores: [Score]) -> List<Score> {
  claim is_permutation(result, scores)
  claim every lower in 0..result.size {
    every higher in 0..lower { not result[lower].outranks(result[higher]) }
  }

  // However fast it was, a run that went over the limit is never above one that didn't.
  claim every lower in 0..result.size {
    every higher in 0..lower {
      if result[higher].peak_stress > stress_limit { result[lower].peak_stress > stress_limit }
    }
  }

  scores.sorted_by(it => (not it.is_calm(), -it.right, it.seconds))
}
