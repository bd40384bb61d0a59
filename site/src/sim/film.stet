// The record of a run for its debrief: every frame, and the moments that were found in them.
import ../rules/scoring { stress_limit }
import ./frame { Frame }
import ./moments { Moment, has_over_limit, has_wrong_pen, note_mistakes }

pub type Film { pub readonly frames: List<Frame>, pub readonly moments: List<Moment> }
  claim @frames.size > 0
  // If the stress goes over the limit, or a sheep is ever in the wrong pen, there's a moment.
  claim every tick in 1..@frames.size {
    if @frames[tick].stress > stress_limit { has_over_limit(@moments) }
  }
  claim every frame in @frames {
    every i, sheep in frame.figures {
      if sheep.is_stray() and not @frames[0].has_stray() { has_wrong_pen(@moments, i + 1) }
    }
  }

pub fn Film.new(take first: Frame) -> Film { Film { frames: [first], moments: [] } }

pub fn Film.last_tick(self) -> Int { @frames.size - 1 }

pub fn Film.record(edit self, take frame: Frame) {
  claim identical(@frames, old @frames + [old frame])

  note_mistakes(edit @moments, frame, @frames[@last_tick()], @frames.size)
  @frames.push(frame)
}

// The film as it was at this tick. It's shot again, so that no moment has any of what came later.
pub fn Film.up_to(self, tick: Int) -> Film {
  claim identical(result.frames[..], @frames[..=tick])

  var cut = Film(@frames[0])
  for frame in @frames[1..=tick] { cut.record(frame) }
  cut
}

// Whether this was a sheep going into the wrong pen, and she ends the film in her own.
pub fn Film.is_put_right(self, moment: Moment) -> Bool {
  moment.mistake is :wrong_pen(_)
    and @frames[@last_tick()].figures.any(
      it => it.tag == moment.sheep.tag and it.pen == it.kind.home
    )
}

// The position is in ticks, and may fall between two.
pub fn Film.at(self, position: F64) -> Frame {
  next = position.ceil().to_int_clamped(0, @last_tick())
  @frames[max(next - 1, 0)].toward(@frames[next], 1 - (position.ceil() - position))
}

// The first tick at which the stress was at its highest.
pub fn Film.tensest_tick(self) -> Int {
  var tensest = 0
  for tick, frame in @frames {
    if frame.stress > @frames[tensest].stress { tensest = tick }
  }

  tensest
}

// The highest stress in each of at most this many equal spans, so a chart can't skip a spike.
pub fn Film.stress_outline(self, spans: Int) -> List<Int> {
  levels = @frames.map(frame => Int(frame.stress))
  levels.chunks(levels.size.ceil_div(spans)).map(span => span.max() else 0)
}
