// Helpers that set up a scene and let it play.
import vectors { vec2 }
import ../rules/gates { Gate }
import ../rules/yards { Animal, Kind }
import ./ground { ticks_per_second, to_point }
import ./old_hand
import ./run { Run }
import ./sheep { Trouble }

pub const far_away = (25.0, 14.5)

pub fn ewes_at(spots: [(F64, F64)], hand: (F64, F64) = far_away) -> Run {
  sheep_at(:ewe, spots, hand)
}

pub fn sheep_at(kind: Kind, spots: [(F64, F64)], hand: (F64, F64)) -> Run {
  animals = spots.map(((x, y)) => Animal { kind, spot: to_point(vec2(x, y)) })
  Run.staged(:house, animals, vec2(hand.0, hand.1))
}

pub fn play(edit run: Run, seconds: Int) {
  for _ in 0..seconds * ticks_per_second { run.tick() }
}

pub fn open(edit run: Run, gates: [Gate]) {
  for gate in gates { run.latches.toggle(gate) }
}

// Plays on, and returns each kind of trouble that any sheep got into, in order.
pub fn troubles_within(edit run: Run, seconds: Int) -> List<Trouble> {
  var seen = List<Trouble>()
  for _ in 0..seconds * ticks_per_second {
    run.tick()
    for trouble in run.flock.filter_map(it => it.trouble) {
      if not seen.has(trouble) { seen.push(trouble) }
    }
  }

  seen
}

// Lets the old hand work for this long, or until the run is over.
pub fn hand_over(edit run: Run, seconds: Int) {
  for _ in 0..seconds * ticks_per_second {
    if run.is_over() { return }
    old_hand.work(edit run)
    run.tick()
  }
}
