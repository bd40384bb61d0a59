// Helpers that set up a scene and let it play.
import random
import vectors { vec2 }
import ../rules/gates { Gate }
import ../rules/geometry { Segment }
import ../rules/plan { Pen }
import ../rules/yards { Animal, Kind, Yards }
import ./film { Film }
import ./frame { Frame }
import ./ground { ticks_per_second, to_point, to_vec }
import ./old_hand
import ./run { Run }
import ./sheep { Trouble }

pub const far_away = (25.0, 14.5)

pub fn ewes_at(spots: [(F64, F64)], hand: (F64, F64) = far_away) -> Run {
  sheep_at(:ewe, spots, hand)
}

pub fn sheep_at(kind: Kind, spots: [(F64, F64)], hand: (F64, F64)) -> Run {
  animals = spots.map(((x, y)) => Animal { kind, spot: to_point(vec2(x, y)) })
  Run.staged(:house, animals, vec2(hand.0, hand.1))
}

pub fn play(edit run: Run, seconds: Int) {
  for _ in 0..seconds * ticks_per_second { run.tick() }
}

pub fn open(edit run: Run, gates: [Gate]) {
  for gate in gates { run.latches.toggle(gate) }
}

// Plays on, and returns each kind of trouble that any sheep got into, in order.
pub fn troubles_within(edit run: Run, seconds: Int) -> List<Trouble> {
  var seen = List<Trouble>()
  for _ in 0..seconds * ticks_per_second {
    run.tick()
    for trouble in run.flock.filter_map(it => it.trouble) {
      if not seen.has(trouble) { seen.push(trouble) }
    }
  }

  seen
}

// Lets the old hand work for this long, or until the run is over.
pub fn hand_over(edit run: Run, seconds: Int) {
  for _ in 0..seconds * ticks_per_second {
    if run.is_over() { return }
    old_hand.work(edit run)
    run.tick()
  }
}

// Says which moves the yards allow, without looking at their geometry.
fn may_pass(from: Pen, to: Pen, yards: Yards) -> Bool {
  match (from, to) {
    (:holding, :forcing) => yards.notch(:yard) > 0
    (:holding, :ewes) => yards.notch(:ewe_return) > 0
    (:holding, :lambs) => yards.notch(:lamb_return) > 0
    (:forcing, :race) => true
    (:race, :ewes) => yards.notch(:sorting) < gates.last_notch
    (:race, :lambs) => yards.notch(:sorting) > 0
    else => from == to
  }
}

// She charges at one sheep after another, and slams these gates on them. At every tick, this
// expects each sheep to be in the yards, and to have changed pens only by an open gate.
pub fn run_amok(edit run: Run, seed: u32, slammed: [Gate]) -> Film {
  var film = Film(run.frame())
  var rng = random.new(seed)
  for _ in 0..60 * ticks_per_second {
    if rng.chance(0.04) {
      run.order = :walk_to(run.flock[rng.below(run.flock.size)].at - vec2(1.0, 0.0))
    }

    if rng.chance(0.03) { run.latches.toggle(slammed[rng.below(slammed.size)]) }
    before = run.flock.map(it => it.pen)
    run.tick()
    for index, sheep in run.flock {
      expect may_pass(before[index], sheep.pen, run.yards)
        or may_pass(sheep.pen, before[index], run.yards)
      expect 1 < sheep.at.x < 26 and 1 < sheep.at.y < 14
      expect sheep.at == to_vec(run.yards.animals[index].spot)
    }

    frame = run.frame()
    expect Pen.all.sum(pen => frame.count(pen)) == run.job.flock()
    film.record(frame)
  }

  film
}

pub fn leaf_in(frame: Frame, gate: Gate) -> Segment {
  Segment { from: gate.leaf(0).from, to: to_point(frame.tip(gate)) }
}

// Plays on, and films it.
pub fn shoot(edit film: Film, edit run: Run, seconds: Int) {
  for _ in 0..seconds * ticks_per_second {
    run.tick()
    film.record(run.frame())
  }
}
