// The record of a run for its debrief: every frame, and the jams and turnbacks in them.
import ./frame { Figure, Frame }
import ./ground { Vec, ticks_per_second }
import ./sheep { Trouble }

// Trouble that comes back to the same pen or sheep this soon is part of the same incident.
const lull_ticks = 2 * ticks_per_second

pub data Incident {
  trouble: Trouble,
  first_tick: Int,
  last_tick: Int,
  // The first sheep that it happened to, and where the hand stood at that moment.
  sheep: Figure,
  hand: Vec,
  // The tag of every sheep that it happened to.
  tags: Set<Int>,
}

pub type Film { pub readonly frames: List<Frame>, pub readonly incidents: List<Incident> }
  claim @frames.size > 0

pub fn Film.new(take first: Frame) -> Film { Film { frames: [first], incidents: [] } }

pub fn Film.last_tick(self) -> Int { @frames.size - 1 }

pub fn Film.record(edit self, take frame: Frame) {
  for figure in frame.figures {
    trouble = figure.trouble else continue
    if trouble != :balk {
      note(edit @incidents, trouble, figure, frame.hand.at, @frames.size)
    }
  }

  @frames.push(frame)
}

fn note(edit incidents: List<Incident>, trouble: Trouble, sheep: Figure, hand: Vec, tick: Int) {
  ongoing = incidents.find_last_where(it => {
    is_same_mob = it.sheep.pen == sheep.pen or it.tags.has(sheep.tag)
    it.trouble == trouble and is_same_mob and tick - it.last_tick <= lull_ticks
  })

  if ongoing is some(index) {
    incidents[index].last_tick = tick
    _ = incidents[index].tags.add(sheep.tag)
  } else {
    incidents.push(Incident {
      trouble,
      first_tick: tick,
      last_tick: tick,
      sheep,
      hand,
      tags: Set.of([sheep.tag]),
    })
  }
}

// The position is in ticks, and may fall between two.
pub fn Film.at(self, position: F64) -> Frame {
  next = position.ceil().to_int_clamped(0, @last_tick())
  @frames[max(next - 1, 0)].toward(@frames[next], 1 - (position.ceil() - position))
}

// The first tick at which the stress was at its highest.
pub fn Film.tensest_tick(self) -> Int {
  var tensest = 0
  for tick, frame in @frames {
    if frame.stress > @frames[tensest].stress { tensest = tick }
  }

  tensest
}

// The highest stress in each of at most this many equal spans, so a chart can't skip a spike.
pub fn Film.stress_outline(self, spans: Int) -> List<Int> {
  levels = @frames.map(frame => Int(frame.stress))
  levels.chunks(levels.size.ceil_div(spans)).map(span => span.max() else 0)
}
