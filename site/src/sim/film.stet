// The record of a run for its debrief: every frame, and the mistakes in them.
import ../rules/gates { Gate }
import ../rules/plan { Pen }
import ../rules/scoring { stress_limit }
import ./frame { Figure, Frame }
import ./ground { Vec, ticks_per_second }
import ./sheep { Obstacle }

// Trouble that comes back to the same pen or sheep this soon is part of the same moment, and so
// is stress that goes back over the limit, whichever sheep's it is, and a sheep's going back into
// the wrong pen.
const lull_ticks = 2 * ticks_per_second

pub type Mistake = turnback | jam(Obstacle) | wrong_pen(by: Gate) | over_limit

pub data Moment {
  mistake: Mistake,
  first_tick: Int,
  last_tick: Int,
  // The first sheep that it happened to, and where the hand stood just then.
  sheep: Figure,
  hand: Vec,
  // The tag of every sheep that it happened to.
  tags: Set<Int>,
}

pub type Film { pub readonly frames: List<Frame>, pub readonly moments: List<Moment> }
  claim @frames.size > 0
  // If the stress goes over the limit, or a sheep is ever in the wrong pen, there's a moment.
  claim every tick in 1..@frames.size {
    if @frames[tick].stress > stress_limit { has_over_limit(@moments) }
  }
  claim every frame in @frames {
    every i, sheep in frame.figures {
      if sheep.is_stray() and not @frames[0].has_stray() { has_wrong_pen(@moments, i + 1) }
    }
  }

pub spec fn has_over_limit(moments: [Moment]) -> Bool {
  any moment in moments { moment.mistake == :over_limit }
}

pub spec fn has_wrong_pen(moments: [Moment], tag: Int) -> Bool {
  any moment in moments { moment.mistake is :wrong_pen(_) and moment.sheep.tag == tag }
}

pub fn Film.new(take first: Frame) -> Film { Film { frames: [first], moments: [] } }

pub fn Film.last_tick(self) -> Int { @frames.size - 1 }

pub fn Film.record(edit self, take frame: Frame) {
  claim identical(@frames, old @frames + [old frame])

  (tick, hand) = (@frames.size, frame.hand.at)
  for index, sheep in frame.figures {
    invariant every tag: Int {
      if has_wrong_pen(old @moments, tag) { has_wrong_pen(@moments, tag) }
    }

    invariant every i, done in frame.figures[..index] {
      if done.is_stray() and not @frames[0].has_stray() { has_wrong_pen(@moments, i + 1) }
    }

    match sheep.trouble {
      some(:turnback) => note(edit @moments, :turnback, sheep, hand, tick)
      some(:jam(obstacle)) => note(edit @moments, :jam(obstacle), sheep, hand, tick)
      some(:balk) | none => {}
    }

    if sheep.is_stray() and not was_lately_astray(@frames, index) {
      before = @frames[tick - 1].figures[index]
      @moments.push(begun(:wrong_pen(way_in(before.pen, sheep.pen)), sheep, hand, tick))
    }
  }

  if frame.stress > stress_limit {
    sheep = frame.figures.max_by(it => it.fright) else panic("the stress is some sheep's fright")
    note(edit @moments, :over_limit, sheep, hand, tick)
  }

  @frames.push(frame)
}

fn was_lately_astray(frames: [Frame], index: Int) -> Bool {
  frames[max(0, frames.size - lull_ticks)..].any(frame => frame.figures[index].is_stray())
}

// The film as it was at this tick. It's shot again, so that no moment has any of what came later.
pub fn Film.up_to(self, tick: Int) -> Film {
  claim identical(result.frames[..], @frames[..=tick])

  var cut = Film(@frames[0])
  for frame in @frames[1..=tick] { cut.record(frame) }
  cut
}

// The ewe pen and the lamb pen have two gates each.
table way_in(from: Pen, to: Pen) -> Gate {
  :holding | :ewes  => :ewe_return
  :holding | :lambs => :lamb_return
  else              => :sorting
}

fn begun(mistake: Mistake, sheep: Figure, hand: Vec, tick: Int) -> Moment {
  Moment { mistake, first_tick: tick, last_tick: tick, sheep, hand, tags: Set.of([sheep.tag]) }
}

fn note(edit moments: List<Moment>, mistake: Mistake, sheep: Figure, hand: Vec, tick: Int) {
  ongoing = moments.find_last_where(it => {
    is_same_mob = mistake == :over_limit or it.sheep.pen == sheep.pen or it.tags.has(sheep.tag)
    it.mistake == mistake and is_same_mob and tick - it.last_tick <= lull_ticks
  })

  if ongoing is some(index) {
    moments[index].last_tick = tick
    _ = moments[index].tags.add(sheep.tag)
  } else {
    moments.push(begun(mistake, sheep, hand, tick))
  }
}

// Whether this was a sheep going into the wrong pen, and she ends the film in her own.
pub fn Film.is_put_right(self, moment: Moment) -> Bool {
  moment.mistake is :wrong_pen(_)
    and @frames[@last_tick()].figures.any(
      it => it.tag == moment.sheep.tag and it.pen == it.kind.home
    )
}

// The position is in ticks, and may fall between two.
pub fn Film.at(self, position: F64) -> Frame {
  next = position.ceil().to_int_clamped(0, @last_tick())
  @frames[max(next - 1, 0)].toward(@frames[next], 1 - (position.ceil() - position))
}

// The first tick at which the stress was at its highest.
pub fn Film.tensest_tick(self) -> Int {
  var tensest = 0
  for tick, frame in @frames {
    if frame.stress > @frames[tensest].stress { tensest = tick }
  }

  tensest
}

// The highest stress in each of at most this many equal spans, so a chart can't skip a spike.
pub fn Film.stress_outline(self, spans: Int) -> List<Int> {
  levels = @frames.map(frame => Int(frame.stress))
  levels.chunks(levels.size.ceil_div(spans)).map(span => span.max() else 0)
}
