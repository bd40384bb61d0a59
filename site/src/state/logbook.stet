// The player's finished runs, which are kept in this browser.
import json { Json }
import storage
import ../rules/scoring { Score, ranked }
import ../sim/jobs { Job }

data Entry { job: Job, score: Score }
Entry is Json

data Logbook { entries: List<Entry> = [] }
Logbook is Json

live logbook = storage.slot("logbook", Logbook {})

pub fn enter(job: Job, score: Score) {
  @logbook.change(it => it.entries.push(Entry { job, score }))
}

// A job's runs, best first.
pub fn standings(job: Job) -> List<Score> {
  ranked(@logbook.value.entries.filter(it => it.job == job).map(it => it.score))
}
