// The runs in a logbook, and what they come to: each job's ranking and its record.
import json { Json }
import ../rules/record { RecordComparison, against_record, may_hold_record, record_time }
import ../rules/scoring { Score, ranked, stress_limit }
import ../sim/jobs { Job }

pub data Entry { job: Job, score: Score }
pub Entry is Json

pub data Logbook { entries: List<Entry> = [] }
pub Logbook is Json

// Returns how the run did against the record, as it stood before.
pub fn Logbook.add(edit self, entry: Entry) -> RecordComparison? {
  claim @entries == old @entries + [entry]

  // She's told that she has set a record just when it changes, and then it's this run's time.
  spec is_told = result is some(comparison) and comparison.sets_record()
  claim is_told == (record_in(@entries, entry.job) != record_in(old @entries, entry.job))
  claim if is_told { record_in(@entries, entry.job) == entry.score.seconds }
  claim every job: Job {
    job == entry.job or record_in(@entries, job) == record_in(old @entries, job)
  }

  // Frightening the sheep never changes a record, or earns a word about one.
  claim if entry.score.peak_stress > stress_limit {
    result is none and record_in(@entries, entry.job) == record_in(old @entries, entry.job)
  }

  comparison = against_record(entry.score, scores_of(@entries, entry.job))
  @entries.push(entry)
  comparison
}

// The runs that she had, and then those that were rescued and aren't among them. Runs have no ids,
// so two that are exactly alike are taken for the same run, one for one.
pub fn with_rescued(had: [Entry], rescued: [Entry]) -> List<Entry> {
  claim had.is_prefix_of(result)
  claim every run: Entry {
    result.count_of(run) == max(had.count_of(run), rescued.count_of(run))
  }

  // No run is lost or made up, and rescuing runs that she already has changes nothing.
  claim every run: Entry { result.has(run) == (had.has(run) or rescued.has(run)) }
  claim if every run in rescued { rescued.count_of(run) <= had.count_of(run) } { result == had }

  if rescued.is_empty() { return had }
  var unmatched = Map<Entry, Int>()
  for at, run in had {
    invariant every other: Entry { (unmatched.get(other) else 0) == had[..at].count_of(other) }

    unmatched.get_or_insert(run, 0) += 1
  }

  var runs: List<Entry> = had
  for at, run in rescued {
    invariant every other: Entry {
      (before, seen) = (had.count_of(other), rescued[..at].count_of(other))
      runs.count_of(other) == max(before, seen)
        and (unmatched.get(other) else 0) == max(before - seen, 0)
    }

    if edit unmatched.get(run) is some(left) and left > 0 { left -= 1 } else { runs.push(run) }
  }

  runs
}

pub fn best_first(entries: [Entry], job: Job) -> List<Score> {
  claim is_permutation(result, entries.filter(it => it.job == job).map(it => it.score))
  claim every lower in 0..result.size {
    every higher in 0..lower { result[higher].is_calm() or not result[lower].is_calm() }
  }

  ranked(scores_of(entries, job))
}

// In seconds.
pub fn record_in(entries: [Entry], job: Job) -> Int? {
  // A record is always the time of the job's quickest calm run with every animal in the right pen.
  claim if result is some(seconds) {
    entries.any(it => it.job == job and may_hold_record(it.score) and it.score.seconds == seconds)
  }

  claim every entry in entries {
    if entry.job == job and may_hold_record(entry.score) {
      result is some(seconds) and seconds <= entry.score.seconds
    }
  }

  record_time(scores_of(entries, job))
}

fn scores_of(entries: [Entry], job: Job) -> List<Score> {
  entries.filter(it => it.job == job).map(it => it.score)
}
