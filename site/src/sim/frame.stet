// All that's needed to draw one instant of a run.
import ../rules/gates { Gate }
import ../rules/plan { Pen }
import ../rules/scoring { Percent }
import ../rules/yards { Kind, Yards, count_in }
import ./ground { Vec, is_on_the_ground, to_vec }
import ./hand { Hand }
import ./sheep { Sheep, Trouble }

pub data Figure {
  key tag: Int,
  kind: Kind,
  at: Vec,
  pen: Pen,
  heading: Vec,
  fright: F64,
  trouble: Trouble?,
}

// Whether she's in the other kind's pen.
pub fn Figure.is_stray(self) -> Bool { @pen is :ewes | :lambs and @pen != @kind.home }

pub type Frame {
  pub readonly figures: List<Figure>,
  pub readonly hand: Hand,
  pub readonly stress: Percent,
  tips: List<Vec>,
  counts: List<Int>,
}
  // In every frame, live or replayed, the pen counts add up to the sheep that are drawn.
  claim @counts.size == Pen.all.size and @counts.sum() == @figures.size
  claim @tips.size == Gate.all.size
  claim every i, figure in @figures { figure.tag == i + 1 }

pub fn Frame.new(yards: Yards, flock: [Sheep], hand: Hand, stress: Percent) -> Frame {
  proved require flock.size == yards.animals.size
  proved require every i, sheep in flock { sheep.tag == i + 1 }

  Frame {
    figures: flock.map(it => Figure {
      tag: it.tag,
      kind: it.kind,
      at: it.at,
      pen: it.pen,
      heading: it.heading,
      fright: it.fright,
      trouble: it.trouble,
    }),
    hand,
    stress,
    tips: Gate.all.map(gate => to_vec(yards.leaf(gate).to)),
    counts: Pen.all.map(pen => count_in(yards.animals, pen)),
  }
}

pub spec fn Frame.has_stray(self) -> Bool {
  any figure in @figures { figure.is_stray() }
}

pub fn Frame.tip(self, gate: Gate) -> Vec { @tips[Int(gate)] }

pub fn Frame.count(self, pen: Pen) -> Int { @counts[Int(pen)] }

// It's right to a millionth of a meter, for any two places that a Point can hold.
spec fn is_part_way(at: Vec, from: Vec, to: Vec, part: F64) -> Bool {
  is_near = (at.x - ((1 - part) * from.x + part * to.x)).abs() <= 1e-6
    and (at.y - ((1 - part) * from.y + part * to.y)).abs() <= 1e-6
  is_near or not (is_on_the_ground(from) and is_on_the_ground(to))
}

// A screen draws more often than the run ticks. In between, a sheep is drawn part of the way along
// the very step that the rules allowed.
pub fn Frame.toward(self, next: Frame, part: F64) -> Frame {
  require 0 <= part <= 1 and @figures.size == next.figures.size
  claim result.figures.size == next.figures.size
  claim every i, figure in result.figures {
    is_part_way(figure.at, @figures[i].at, next.figures[i].at, part)
  }

  claim every gate: Gate {
    is_part_way(result.tip(gate), @tip(gate), next.tip(gate), part)
  }

  claim every pen: Pen { result.count(pen) == next.count(pen) }

  var between = copy next
  for index, edit figure in between.figures {
    figure.at = @figures[index].at.mix(figure.at, part)
    figure.heading = @figures[index].heading.mix(figure.heading, part)
  }

  for index, edit tip in between.tips { tip = @tips[index].mix(tip, part) }
  between.hand.at = @hand.at.mix(next.hand.at, part)
  between
}
