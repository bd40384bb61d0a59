test "a logbook that's sound is read whole" (entries: List<Entry>) {
  text = json.encode(Logbook { entries })
  expect read_whole(text) == Logbook { entries } and rescue(text) == Logbook { entries }
}

// Where it's damaged, how many bytes are lost there, and what's in their place.
data Damage { at: u16, lost: u8, put: Text }

test "wherever the text is damaged, each run that the damage missed is read, in order" (
  entries: List<Entry>,
  damage: Damage,
) {
  text = json.encode(Logbook { entries })
  from = Int(damage.at) % text.size
  to = min(from + damage.lost, text.size)
  var missed = List<Entry>(), start = `{"entries":[`.size
  for entry in entries {
    end = start + json.encode(entry).size
    if end <= from or to <= start { missed.push(entry) }
    start = end + 1
  }

  damaged = text[..from] + damage.put + text[to..]
  runs = rescue(damaged).entries

  // If the damage goes unnoticed, the page reads the text whole, and has to get the same runs.
  expect read_whole(damaged) is none or read_whole(damaged)?.entries == runs

  var matched = 0
  for run in runs {
    if missed.get(matched) == run { matched += 1 }
  }

  // No run is made up, though the damage could spell out one of its own.
  expect matched == missed.size
  expect runs.size <= entries.size + damage.put.bytes.count(it => it == '{')
}

test "runs are rescued from under a damaged name, and whatever else they hold" {
  run = `{"job":"hill","score":{"right":1,"wrong":2,"unsorted":23,"seconds":9,"peak_stress":4}}`
  noted = run.replace(`"job"`, `"note":"}","job"`)
  text = each("\{\"entrxes\":[{run}]}", "\{\"entries\":[{noted},7]}", "\{\"entries\":[{run},\{\"jo")
  expect read_whole(text) is none and rescue(text).entries.map(it => json.encode(it)) == [run]
}
