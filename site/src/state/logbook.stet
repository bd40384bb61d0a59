// The player's finished runs, which are kept in this browser.
import json { Json }
import storage
import ../rules/record { Showing, against_record, may_hold_record, record_time }
import ../rules/scoring { Score, ranked, stress_limit }
import ../sim/attempt { Attempt }
import ../sim/jobs { Job }

data Entry { job: Job, score: Score }
Entry is Json

data Logbook { entries: List<Entry> = [] }
Logbook is Json

// This slot reads all of the logbook or none of it, and sets damaged text aside when it next saves.
live logbook = storage.slot("logbook", Logbook {}, from_text: read_whole)
pub live is_damaged = @logbook.is_unreadable

// Until then, her runs are whatever can be picked out of that text. Nothing is saved by this slot.
live saved_text = storage.slot("logbook", Text(""), from_text: as_it_is)
live rescued: List<Entry> = if @is_damaged { readable_entries(@saved_text.value) } else { [] }

live entries = @logbook.found?.entries else @rescued

fn as_it_is(text: Str) -> Text? { Text(text) }

fn read_whole(text: Str) -> Logbook? {
  whole = try json.try_decode<Logbook>(text)

  // If it's the name "entries" that's damaged, the JSON reads as an empty logbook.
  if whole.entries.is_empty() and not readable_entries(text).is_empty() { none } else { whole }
}

data Unread { entries: List<json.RawJson> }
Unread is Json

fn readable_entries(text: Str) -> List<Entry> {
  if json.try_decode<Unread>(text) is some(unread) {
    return unread.entries.filter_map(it => json.try_decode<Entry>(it.text()))
  }

  // The list itself is broken, so try whatever is between each pair of braces.
  var found = List<Entry>(), openings = List<Int>()
  for at, byte in text.bytes {
    if byte == '{' { openings.push(at) }
    if byte == '}' and openings.pop() is some(from) {
      if json.try_decode<Entry>(text[from..=at]) is some(entry) { found.push(entry) }
    }
  }

  found
}

// Returns how the run did against the record, as it stood in the newest saved logbook.
pub fn enter(attempt: Attempt) -> Showing? {
  // Neither a practice nor the old hand's run ever gets here.
  proved require attempt.origin is :fresh

  entry = Entry { job: attempt.run.job, score: attempt.run.score() }

  // A damaged logbook is changed as if it were empty, so its newest readable runs are put back.
  @logbook.read_again()
  @saved_text.read_again()
  earlier = @rescued
  @logbook.change(it => {
    if it.entries.is_empty() { it.entries = earlier }
    it.add(entry)
  })
}

fn Logbook.add(edit self, entry: Entry) -> Showing? {
  claim @entries == old @entries + [entry]

  // She's told that she has set a record just when it changes, and then it's this run's time.
  spec is_told = result is some(showing) and showing.sets_record()
  claim is_told == (record_in(@entries, entry.job) != record_in(old @entries, entry.job))
  claim if is_told { record_in(@entries, entry.job) == entry.score.seconds }
  claim every job: Job {
    job == entry.job or record_in(@entries, job) == record_in(old @entries, job)
  }

  // Frightening the sheep never changes a record, or earns a word about one.
  claim if entry.score.peak_stress > stress_limit {
    result is none and record_in(@entries, entry.job) == record_in(old @entries, entry.job)
  }

  showing = against_record(entry.score, scores_of(@entries, entry.job))
  @entries.push(entry)
  showing
}

// A job's runs, best first.
pub fn standings(job: Job) -> List<Score> { best_first(@entries, job) }

fn best_first(entries: [Entry], job: Job) -> List<Score> {
  claim is_permutation(result, entries.filter(it => it.job == job).map(it => it.score))
  claim every lower in 0..result.size {
    every higher in 0..lower { result[higher].is_calm() or not result[lower].is_calm() }
  }

  ranked(scores_of(entries, job))
}

// A job's record, in seconds.
pub fn record(job: Job) -> Int? { record_in(@entries, job) }

fn record_in(entries: [Entry], job: Job) -> Int? {
  // A record is always the time of the job's quickest calm run with every animal in the right pen.
  claim if result is some(seconds) {
    entries.any(it => it.job == job and may_hold_record(it.score) and it.score.seconds == seconds)
  }

  claim every entry in entries {
    if entry.job == job and may_hold_record(entry.score) {
      result is some(seconds) and seconds <= entry.score.seconds
    }
  }

  record_time(scores_of(entries, job))
}

fn scores_of(entries: [Entry], job: Job) -> List<Score> {
  entries.filter(it => it.job == job).map(it => it.score)
}
