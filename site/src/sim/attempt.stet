// A run and its film, with all that it takes to go back to any tick of it and take over.
import ../rules/gates { Gate }
import ./film { Film }
import ./ground { ticks_per_second }
import ./hand { Order }
import ./latches { Latches }
import ./old_hand
import ./run { Run }

// A frame doesn't hold a sheep's mood, and a whole Run for each tick would be too much to keep. So
// one is kept this often, with the moves that followed it, and those are played again.
const stretch_ticks = 2 * ticks_per_second

// How the controls were set during one tick.
data Move { latches: Latches, order: Order }

data Stretch { start: Run, moves: List<Move> }

// She started it fresh, the old hand did, or she took over at this tick. However many practices
// came between, the original is the run that was started fresh.
pub type Origin = fresh | watched | practice(from: Int, original: Frozen<Attempt>)

pub type Attempt {
  pub readonly origin: Origin,
  pub readonly run: Run,
  pub readonly film: Film,
  stretches: List<Stretch>,
  // The old hand had the controls for this many ticks, from the start.
  old_hand_ticks: Int = 0,
}

pub fn Attempt.new(run: Run, is_watched: Bool = false) -> Attempt {
  Attempt {
    origin: if is_watched { :watched } else { :fresh },
    run,
    film: Film(run.frame()),
    stretches: [Stretch { start: run, moves: [] }],
  }
}

pub fn Attempt.give(edit self, order: Order) { @run.order = order }

pub fn Attempt.toggle(edit self, gate: Gate) { @run.latches.toggle(gate) }

pub fn Attempt.tick(edit self) {
  if @origin == :watched {
    old_hand.work(edit @run)
    @old_hand_ticks += 1
  }

  @stretches[@stretches.size - 1].moves.push(Move { latches: @run.latches, order: @run.order })
  @run.tick()
  @film.record(@run.frame())
  if @run.ticks % stretch_ticks == 0 { @stretches.push(Stretch { start: @run, moves: [] }) }
}

pub fn Attempt.is_practice(self) -> Bool { @origin is :practice(_, _) }

pub fn Attempt.original(self) -> Attempt {
  if @origin is :practice(_, original) { original.value } else { self }
}

pub fn Attempt.is_old_hands(self, tick: Int) -> Bool { tick <= @old_hand_ticks }

// There's nothing left to do at the last instant of a run that ended by itself.
pub fn Attempt.can_take_over(self, tick: Int) -> Bool {
  0 <= tick < @run.ticks or (tick == @run.ticks and not @run.is_over())
}

// A practice that has all that happened up to this tick, and nothing that came after it.
pub fn Attempt.taken_over(self, tick: Int) -> Attempt {
  require @can_take_over(tick)

  index = tick / stretch_ticks
  (start, moves) = (@stretches[index].start, @stretches[index].moves)
  var practice = Attempt {
    origin: :practice(tick, Frozen.of(@original())),
    run: start,
    film: @film.up_to(start.ticks),
    stretches: @stretches[..index] + [Stretch { start, moves: [] }],
    old_hand_ticks: min(@old_hand_ticks, tick),
  }

  for move in moves[..tick % stretch_ticks] {
    practice.run.latches = move.latches
    practice.give(move.order)
    practice.tick()
  }

  practice.give(:stand)
  practice
}
