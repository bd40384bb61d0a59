// Finds the mistakes in a run's frames. Each stretch of one is a moment in the debrief.
import ../rules/gates { Gate }
import ../rules/plan { Pen }
import ../rules/scoring { stress_limit }
import ./frame { Figure, Frame }
import ./ground { Vec, ticks_per_second }
import ./sheep { Obstacle }

// A mistake of any kind that's seen again this soon is part of the same moment.
const lull_ticks = 2 * ticks_per_second

pub type Mistake = turnback | jam(Obstacle) | wrong_pen(by: Gate) | over_limit

// It has the name that the page uses, and has nothing to do with the prelude's Moment.
pub data Moment {
  mistake: Mistake,
  first_tick: Int,
  // For a wrong pen, this is when she last went in or was about to come out.
  last_tick: Int,
  // The first sheep that it happened to, and where the hand stood just then.
  sheep: Figure,
  hand: Vec,
  // The tag of every sheep that it happened to.
  tags: Set<Int>,
}

pub spec fn has_over_limit(moments: [Moment]) -> Bool {
  any moment in moments { moment.mistake == :over_limit }
}

pub spec fn has_wrong_pen(moments: [Moment], tag: Int) -> Bool {
  any moment in moments { moment.mistake is :wrong_pen(_) and moment.sheep.tag == tag }
}

// Notes every mistake that shows in this tick's frame.
pub fn note_mistakes(edit moments: List<Moment>, frame: Frame, before: Frame, tick: Int) {
  require frame.figures.size == before.figures.size
  claim if frame.stress > stress_limit or has_over_limit(old moments) { has_over_limit(moments) }
  claim every i, sheep in frame.figures {
    if sheep.is_stray() and not before.figures[i].is_stray() { has_wrong_pen(moments, sheep.tag) }
  }

  claim every tag: Int {
    if has_wrong_pen(old moments, tag) { has_wrong_pen(moments, tag) }
  }

  hand = frame.hand.at
  for index, sheep in frame.figures {
    invariant every tag: Int {
      if has_wrong_pen(old moments, tag) { has_wrong_pen(moments, tag) }
    }

    invariant every i, done in frame.figures[..index] {
      if done.is_stray() and not before.figures[i].is_stray() { has_wrong_pen(moments, done.tag) }
    }

    match sheep.trouble {
      some(:turnback) => note(edit moments, :turnback, sheep, hand, tick)
      some(:jam(obstacle)) => note(edit moments, :jam(obstacle), sheep, hand, tick)
      some(:balk) | none => {}
    }

    // A stray may stand there for the rest of the run, so she's only noted going in and coming out.
    was = before.figures[index]
    if sheep.is_stray() == was.is_stray() { continue }
    if sheep.is_stray() {
      note(edit moments, :wrong_pen(way_in(was.pen, sheep.pen)), sheep, hand, tick)
    } else if moments.find_last_where(it => it.is_wrong_pen_of(sheep)) is some(hers) {
      moments[hers].last_tick = tick - 1
    }
  }

  if frame.stress > stress_limit {
    sheep = frame.figures.max_by(it => it.fright) else panic("the stress is some sheep's fright")
    note(edit moments, :over_limit, sheep, hand, tick)
  }
}

// A mistake either carries on a moment that it belongs to, or begins a new one.
fn note(edit moments: List<Moment>, mistake: Mistake, sheep: Figure, hand: Vec, tick: Int) {
  ongoing =
    moments.find_last_where(it => tick - it.last_tick <= lull_ticks and it.takes_in(mistake, sheep))
  if ongoing is some(index) {
    moments[index].last_tick = tick
    _ = moments[index].tags.add(sheep.tag)
  } else {
    tags = Set.of([sheep.tag])
    moments.push(Moment { mistake, first_tick: tick, last_tick: tick, sheep, hand, tags })
  }
}

// Whether this sheep's mistake is the moment's own, seen again.
fn Moment.takes_in(self, mistake: Mistake, sheep: Figure) -> Bool {
  match mistake {
    :turnback | :jam(_) => @mistake == mistake and (@sheep.pen == sheep.pen or @tags.has(sheep.tag))
    :wrong_pen(_) => @is_wrong_pen_of(sheep)
    :over_limit => @mistake == :over_limit
  }
}

fn Moment.is_wrong_pen_of(self, sheep: Figure) -> Bool {
  @mistake is :wrong_pen(_) and @sheep.tag == sheep.tag
}

// The ewe pen and the lamb pen have two gates each.
table way_in(from: Pen, to: Pen) -> Gate {
  :holding | :ewes  => :ewe_return
  :holding | :lambs => :lamb_return
  else              => :sorting
}
