// The yards, the sheep and the hand as they are now, advanced a tick at a time. The same orders
// always give the same run. It has no past, which is kept by an Attempt.
import vectors { vec2 }
import ../rules/gates { Gate }
import ../rules/geometry { Segment }
import ../rules/plan { Pen, pen_at, race_end }
import ../rules/scoring { Score }
import ../rules/stress { Gauge }
import ../rules/yards { Animal, Yards, count_in }
import ./body
import ./frame { Frame }
import ./ground { Vec, meters, tick_seconds, ticks_per_second, to_point, to_vec }
import ./hand { Hand, Order }
import ./jobs { Job }
import ./latches { Latches }
import ./nerves
import ./pens
import ./race
import ./sheep { Intent, Sheep, Surroundings, matches }

// Every tick is kept for the replay, so a run can't go on for ever.
pub const longest_minutes = 20

pub type Run {
  pub readonly job: Job,
  pub readonly yards: Yards,
  pub readonly flock: List<Sheep>,
  pub readonly hand: Hand,
  pub latches: Latches = Latches(),
  pub order: Order = :stand,
  pub readonly stress: Gauge = Gauge(),
  pub readonly ticks: Size = 0,
}
  claim matches(@flock, @yards.animals)

pub fn Run.new(job: Job) -> Run { Run.staged(job, job.muster(), vec2(1.8, 2.0)) }

// A run that starts with everyone standing where you say.
pub fn Run.staged(job: Job, animals: [Animal], hand_at: Vec) -> Run {
  flock = List.filled_by(animals.size, i => {
    Animal { kind, spot } = animals[i]
    angle = if pen_at(spot) == :race { 0.0 } else { F64(i) * 1.7 }
    Sheep {
      tag: i + 1,
      kind,
      at: to_vec(spot),
      pen: pen_at(spot),
      heading: vec2(angle.cos(), angle.sin()),
    }
  })

  Run { job, yards: Yards(animals), flock, hand: Hand { at: hand_at } }
}

fn Run.surroundings(self) -> Surroundings {
  Surroundings {
    yards: @yards,
    latches: @latches,
    flock: @flock,
    hand: @hand.at,
    job: @job,
    seconds: F64(@ticks) * tick_seconds,
  }
}

pub fn Run.frame(self) -> Frame {
  claim result.figures.size == @yards.animals.size
  claim every i, animal in @yards.animals {
    result.figures[i].kind == animal.kind and identical(result.figures[i].at, to_vec(animal.spot))
  }

  claim every pen: Pen { result.count(pen) == count_in(@yards.animals, pen) }

  Frame(@yards, @flock, @hand, @stress.now)
}

spec fn may_become(before: Animal, after: Animal, yards: Yards) -> Bool {
  after == before
    or (after.kind == before.kind and yards.is_clear(Segment { from: before.spot, to: after.spot }))
}

pub fn Run.tick(edit self) {
  // Each animal stays put, or takes one straight step that's clear of every fence and gate.
  claim @yards.animals.size == old @yards.animals.size
  claim every i, before in old @yards.animals { may_become(before, @yards.animals[i], @yards) }

  // Fresh yards would have their gates shut without swinging, over any sheep that's in the way.
  claim Yards.new never called

  // The stress is that of the most frightened sheep, and its peak is never forgotten.
  claim every sheep in @flock { sheep.fright_percent() <= @stress.now }
  claim @stress.now == 0 or any sheep in @flock { sheep.fright_percent() == @stress.now }
  claim @stress.peak == max(old @stress.peak, @stress.now)

  // No sheep is terrified in a run that still counts as calm, whatever she is and wherever.
  claim every sheep in @flock {
    if sheep.fright >= 0.71 { not @score().is_calm() }
  }

  @latches.swing_gates(edit @yards)
  rails = @yards.rails()
  @hand.follow(@order, rails)
  @move_flock(rails)
  @stress.record(@flock.map(it => it.fright_percent()))
  @ticks += 1
}

fn decide(sheep: Sheep, around: Surroundings) -> Intent {
  if sheep.pen == :race { race.decide(sheep, around) } else { pens.decide(sheep, around) }
}

fn Run.move_flock(edit self, rails: [Segment]) {
  claim @yards.animals.size == old @yards.animals.size
  claim every i, before in old @yards.animals { may_become(before, @yards.animals[i], old @yards) }
  claim every gate: Gate { @yards.notch(gate) == (old @yards).notch(gate) }

  // They all make up their minds before any of them moves.
  around = @surroundings()
  intents = @flock.map(it => decide(it, around))
  reactions = List.filled_by(@flock.size, i => nerves.react(@flock[i], intents[i], around))
  for index, sheep in reactions {
    invariant every i, before in old @yards.animals {
      if i < index {
        may_become(before, @yards.animals[i], old @yards)
      } else {
        @yards.animals[i] == before
      }
    }

    // She freezes for a tick before she turns back, so the film shows just what she saw.
    is_startled = sheep.trouble == :turnback and @flock[index].trouble != :turnback
    @flock[index] = sheep
    if not is_startled { @move_sheep(index, intents[index], rails) }
  }
}

fn Run.move_sheep(edit self, index: Int, intent: Intent, rails: [Segment]) {
  step = body.next_step(@flock[index], intent.wish, @flock, rails)
  _ = @yards.walk(index, to_point(@flock[index].at + step))

  spot = @yards.animals[index].spot
  edit sheep = @flock[index]
  sheep.velocity = (to_vec(spot) - sheep.at) / tick_seconds
  sheep.at = to_vec(spot)
  sheep.pen = pen_at(spot)
  sheep.heading =
    body.turned(sheep.heading, intent.facing else intent.wish.mix(sheep.velocity, 0.6))
}

// The sheep in the race who have yet to pass the tip of the sorting gate, leader first.
pub fn Run.lined_up(self) -> List<Sheep> {
  @flock
    .filter(it => it.pen == :race and it.at.x < meters(race_end) + 0.2)
    .sorted_by(it => -it.at.x)
}

pub fn Run.seconds(self) -> Size { @ticks / ticks_per_second }

pub fn Run.score(self) -> Score {
  spec animals = @yards.animals
  claim result.right
    == animals.count(it => (it.kind, pen_at(it.spot)) is (:ewe, :ewes) | (:lamb, :lambs))
  claim result.wrong
    == animals.count(it => (it.kind, pen_at(it.spot)) is (:ewe, :lambs) | (:lamb, :ewes))
  claim result.flock() == animals.size
  claim result.peak_stress == @stress.peak and result.seconds == @ticks / ticks_per_second

  scoring.score(@yards.animals, @seconds(), @stress.peak)
}

pub spec fn Run.is_all_right(self) -> Bool {
  every animal in @yards.animals {
    (animal.kind, pen_at(animal.spot)) is (:ewe, :ewes) | (:lamb, :lambs)
  }
}

pub fn Run.is_over(self) -> Bool {
  claim result == (@is_all_right() or @ticks >= longest_minutes * 60 * ticks_per_second)

  @score().outcome() == :done or @seconds() >= longest_minutes * 60
}
