// The player's finished runs, which are kept in this browser.
import json { Json }
import storage
import ../rules/record { holder }
import ../rules/scoring { Score, ranked }
import ../sim/attempt { Attempt }
import ../sim/jobs { Job }

data Entry { job: Job, score: Score }
Entry is Json

data Logbook { entries: List<Entry> = [] }
Logbook is Json

live logbook = storage.slot("logbook", Logbook {})

pub fn enter(attempt: Attempt) {
  // Neither a practice nor the old hand's run ever gets here.
  proved require attempt.origin is :fresh

  entry = Entry { job: attempt.run.job, score: attempt.run.score() }
  @logbook.change(it => it.entries.push(entry))
}

// A job's runs, best first.
pub fn standings(job: Job) -> List<Score> { best_first(@logbook.value.entries, job) }

fn best_first(entries: [Entry], job: Job) -> List<Score> {
  claim is_permutation(result, entries.filter(it => it.job == job).map(it => it.score))
  claim every lower in 0..result.size {
    every higher in 0..lower { result[higher].is_calm() or not result[lower].is_calm() }
  }

  ranked(scores_of(entries, job))
}

// A job's record, in seconds.
pub fn record(job: Job) -> Int? { record_in(@logbook.value.entries, job) }

fn record_in(entries: [Entry], job: Job) -> Int? {
  // A record is always the time of one of this job's runs that put every animal in the right pen.
  claim if result is some(seconds) {
    entries.any(it => it.job == job and it.score.right == it.score.flock() and it.score.seconds == seconds)
  }
  claim (result is none) == not entries.any(it => it.job == job and it.score.right == it.score.flock())

  holder(scores_of(entries, job))?.seconds
}

fn scores_of(entries: [Entry], job: Job) -> List<Score> {
  entries.filter(it => it.job == job).map(it => it.score)
}
