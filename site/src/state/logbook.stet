// Keeps the player's finished runs in this browser.
import storage
import ../logbook/entries { Entry, best_first, record_in }
import ../logbook/saved_text { read_whole, rescue }
import ../rules/record { RecordComparison }
import ../rules/scoring { Score }
import ../sim/attempt { Attempt }
import ../sim/jobs { Job }

const key = "logbook"

// The saved text, if the slot can't read it. Otherwise this is empty.
var damaged_text = ""

// A slot's default stands in for text that it can't read, both to show and to change. The default
// here is the runs that are rescued from that text, so a new run is saved after all of them. The
// slot sets the damaged text aside as it saves.
live logbook = storage.slot(key, rescue(@damaged_text), from_text: read_whole)

pub live is_damaged = @logbook.is_unreadable

// This is done as the page opens, when another tab saves, and just before this one does.
fn catch_up() {
  @logbook.read_again()
  @damaged_text = if @is_damaged { Storage.get(:local, key) else "" } else { "" }
}

task catch_up_on_opening { catch_up() }

live other_tabs = storage.watch(key, on.outside_change: catch_up())

// Returns how the run did against the record, as it stood in the newest saved logbook.
pub fn enter(attempt: Attempt) -> RecordComparison? {
  // Neither a practice nor the old hand's run ever gets here.
  proved require attempt.origin is :fresh

  entry = Entry { job: attempt.run.job, score: attempt.run.score() }
  catch_up()
  @logbook.change(it => it.add(entry))
}

// A job's runs, best first.
pub fn standings(job: Job) -> List<Score> { best_first(@logbook.value.entries, job) }

// A job's record, in seconds.
pub fn record(job: Job) -> Int? { record_in(@logbook.value.entries, job) }
