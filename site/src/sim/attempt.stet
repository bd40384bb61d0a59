// A run and its film, with all that it takes to go back to any tick of it and take over.
import ../rules/gates { Gate }
import ../rules/scoring { judge, stress_limit }
import ./film { Film }
import ./frame { Frame }
import ./ground { ticks_per_second }
import ./hand { Order }
import ./latches { Latches }
import ./moments { has_over_limit, has_wrong_pen }
import ./old_hand
import ./run { Run }

// A frame doesn't hold a sheep's mood, and a whole Run for each tick would be too much to keep. So
// one is kept this often, with the moves that followed it, and those are played again.
const stretch_ticks = 2 * ticks_per_second

// How the controls were set during one tick.
data Move { latches: Latches, order: Order }

data Stretch { start: Run, moves: List<Move> }

fn with_controls(take run: Run, latches: Latches, order: Order) -> Run {
  run.latches = latches
  run.order = order
  run
}

// A run has no clock and no dice, so this goes by nothing but the run and the move.
fn after(take run: Run, move: Move) -> Run {
  var next = with_controls(run, move.latches, move.order)
  next.tick()
  next
}

spec fn after_all(start: Run, moves: [Move]) -> Run {
  last = moves.last() else return start
  after(after_all(start, moves[..moves.size - 1]), last)
}

// She started it fresh, the old hand did, or she took over at this tick. However many practices
// came between, the original is the run that was started fresh.
pub type Origin = fresh | watched | practice(from: Int, original: Frozen<Attempt>)

pub type Attempt {
  pub readonly origin: Origin,
  pub readonly run: Run,
  pub readonly film: Film,
  stretches: List<Stretch>,
  // The old hand had the controls for this many ticks, from the start.
  old_hand_ticks: Int = 0,
}
  claim @film.frames.size == @run.ticks + 1 and is_filmed(@run, @film.frames)
  claim every stretch in @stretches { is_filmed(stretch.start, @film.frames) }
  claim every i, stretch in @stretches { stretch.start.ticks == i * stretch_ticks }
  claim @stretches.size == @run.ticks / stretch_ticks + 1
  claim not @film.frames[0].has_stray()
  claim identical(@run, with_controls(run_at(@stretches, @run.ticks), @run.latches, @run.order))
  claim every i, stretch in @stretches {
    stretch.moves.size == min(stretch_ticks, @run.ticks - i * stretch_ticks)
  }
  // No run goes on past the first instant at which every animal is in the right pen.
  claim every tick in 0..@run.ticks { not run_at(@stretches, tick).is_all_right() }
  // Nor does any go on past 20 minutes.
  claim @run.ticks <= 20 * 60 * ticks_per_second

// The whole run as it was just after this tick.
spec fn run_at(stretches: [Stretch], tick: Int) -> Run {
  require 0 <= tick and tick / stretch_ticks < stretches.size
  require tick % stretch_ticks <= stretches[tick / stretch_ticks].moves.size

  stretch = stretches[tick / stretch_ticks]
  after_all(stretch.start, stretch.moves[..tick % stretch_ticks])
}

// These frames have this run's strays at its tick, and by then they've shown it if it's rough.
spec fn is_filmed(run: Run, frames: [Frame]) -> Bool {
  run.ticks < frames.size
    and frames[run.ticks].figures.size == run.yards.animals.size
    and (every i, animal in run.yards.animals {
      frames[run.ticks].figures[i].is_stray() == (judge(animal) == :wrong)
    })
    and (run.stress.peak <= stress_limit
      or any tick in 1..=run.ticks { frames[tick].stress > stress_limit })
}

// Every rough run, and every sheep who's in the wrong pen, has a moment in the debrief.
pub proof fn no_mistake_is_missed(attempt: Attempt) {
  claim attempt.run.score().is_calm() or has_over_limit(attempt.film.moments)
  claim every i, animal in attempt.run.yards.animals {
    if judge(animal) == :wrong {
      has_wrong_pen(attempt.film.moments, attempt.run.flock[i].tag)
    }
  }
}

pub fn Attempt.new(run: Run, is_watched: Bool = false) -> Attempt {
  require run.ticks == 0 and run.score().is_calm() and run.score().wrong == 0

  Attempt {
    origin: if is_watched { :watched } else { :fresh },
    run,
    film: Film(run.frame()),
    stretches: [Stretch { start: run, moves: [] }],
  }
}

pub fn Attempt.give(edit self, order: Order) {
  claim identical(@origin, old @origin) and identical(@stretches, old @stretches)

  @run.order = order
}

pub fn Attempt.toggle(edit self, gate: Gate) {
  claim identical(@origin, old @origin) and identical(@stretches, old @stretches)

  @run.latches.toggle(gate)
}

pub fn Attempt.tick(edit self) {
  // A practice stays a practice, and the original that it holds isn't touched.
  claim identical(@origin, old @origin)

  // Once every animal is in the right pen or time is up, the score and the moments are final.
  claim if (old @run).is_over() { identical(self, old self) }

  // This tick is remembered just as it is, and so are all those before it.
  claim if not (old @run).is_over() { identical(run_at(@stretches, @run.ticks), @run) }
  claim every tick in 0..@run.ticks {
    identical(run_at(@stretches, tick), run_at(old @stretches, tick))
  }

  if @run.is_over() { return }
  if @origin == :watched {
    old_hand.work(edit @run)
    @old_hand_ticks += 1
  }

  @play(Move { latches: @run.latches, order: @run.order })
}

fn Attempt.play(edit self, move: Move) {
  proved require not @run.is_over()
  claim identical(@run, after(old @run, move)) and @run.ticks == old @run.ticks + 1
  claim identical(@origin, old @origin)
  claim identical(run_at(@stretches, @run.ticks), @run)
  claim every tick in 0..@run.ticks {
    identical(run_at(@stretches, tick), run_at(old @stretches, tick))
  }

  @stretches[@stretches.size - 1].moves.push(move)
  @run = after(@run, move)
  @film.record(@run.frame())
  if @run.ticks % stretch_ticks == 0 { @stretches.push(Stretch { start: @run, moves: [] }) }
}

pub fn Attempt.is_practice(self) -> Bool { @origin is :practice(_, _) }

pub fn Attempt.original(self) -> Attempt {
  claim match @origin {
    :fresh | :watched => identical(result, self)
    :practice(_, original) => identical(result, original.value)
  }

  if @origin is :practice(_, original) { original.value } else { self }
}

pub fn Attempt.is_old_hands(self, tick: Int) -> Bool { tick <= @old_hand_ticks }

// There's nothing left to do at the last instant of a run that ended by itself.
pub fn Attempt.can_take_over(self, tick: Int) -> Bool {
  0 <= tick < @run.ticks or (tick == @run.ticks and not @run.is_over())
}

// A practice that has all that happened up to this tick, and nothing that came after it.
pub fn Attempt.taken_over(self, tick: Int) -> Attempt {
  require @can_take_over(tick)
  claim result.origin is :practice(from, original)
    and from == tick
    and identical(original.value, @original())
  claim result.run.ticks == tick and result.run.order == :stand

  // Every sheep, gate and figure is just as it was then, and only the hand's order differs.
  spec then = run_at(@stretches, tick)
  claim identical(result.run, with_controls(then, then.latches, :stand))
  claim every earlier in 0..=tick {
    identical(run_at(result.stretches, earlier), run_at(@stretches, earlier))
  }

  index = tick / stretch_ticks
  (start, moves) = (@stretches[index].start, @stretches[index].moves)
  var practice = Attempt {
    origin: :practice(tick, Frozen.of(@original())),
    run: start,
    film: @film.up_to(start.ticks),
    stretches: @stretches[..index] + [Stretch { start, moves: [] }],
    old_hand_ticks: min(@old_hand_ticks, tick),
  }

  for done, move in moves[..tick % stretch_ticks] {
    invariant practice.run.ticks == start.ticks + done
    invariant identical(practice.run, after_all(start, moves[..done]))

    invariant every earlier in 0..=practice.run.ticks {
      identical(run_at(practice.stretches, earlier), run_at(@stretches, earlier))
    }

    practice.play(move)
  }

  practice.give(:stand)
  practice
}
