// Keeps the player's finished runs in this browser.
import storage
import ../logbook/entries { Entry, Logbook, best_first, record_in, with_rescued }
import ../logbook/saved_text { read_whole, rescue }
import ../rules/record { RecordComparison }
import ../rules/scoring { Score }
import ../sim/attempt { Attempt }
import ../sim/jobs { Job }

const key = "logbook"

// While the saved text is damaged, the slot keeps whatever it had before. It sets that text aside
// as it saves.
live logbook = storage.slot(key, Logbook {}, from_text: read_whole)

pub live is_damaged = @logbook.is_unreadable

var saved_text = ""

// Once a save has failed, the slot stops reading, so it can't say whether the text is damaged now.
live needs_rescue = if @logbook.has_failed { read_whole(@saved_text) is none } else { @is_damaged }

live rescued: List<Entry> = if @needs_rescue { rescue(@saved_text).entries } else { [] }
live entries = with_rescued(@logbook.value.entries, @rescued)

// This is done as the page opens, when another tab saves, and just before this one does.
fn catch_up() {
  @logbook.read_again()
  @saved_text = Storage.get(:local, key) else ""
}

task catch_up_on_opening { catch_up() }

live other_tabs = storage.watch(key, on.outside_change: catch_up())

// Returns how the run did against the record, as it stood in the newest saved logbook.
pub fn enter(attempt: Attempt) -> RecordComparison? {
  // Neither a practice nor the old hand's run ever gets here.
  proved require attempt.origin is :fresh

  entry = Entry { job: attempt.run.job, score: attempt.run.score() }
  catch_up()
  readable = @rescued
  @logbook.change(it => {
    it.entries = with_rescued(it.entries, readable)
    it.add(entry)
  })
}

// A job's runs, best first.
pub fn standings(job: Job) -> List<Score> { best_first(@entries, job) }

// A job's record, in seconds.
pub fn record(job: Job) -> Int? { record_in(@entries, job) }
