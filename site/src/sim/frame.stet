// All that's needed to draw one moment of a run.
import ../rules/gates { Gate }
import ../rules/plan { Pen }
import ../rules/scoring { Percent }
import ../rules/yards { Kind, Yards, count_in }
import ./ground { Vec, to_vec }
import ./hand { Hand }
import ./sheep { Sheep, Trouble }

pub data Figure {
  key tag: Int,
  kind: Kind,
  at: Vec,
  pen: Pen,
  heading: Vec,
  fright: F64,
  trouble: Trouble?,
}

pub type Frame {
  pub readonly figures: List<Figure>,
  pub readonly hand: Hand,
  pub readonly stress: Percent,
  tips: List<Vec>,
  counts: List<Int>,
}
  // In every frame, live or replayed, the pen counts add up to the sheep that are drawn.
  claim @counts.size == Pen.all.size and @counts.sum() == @figures.size

pub fn Frame.new(yards: Yards, flock: [Sheep], hand: Hand, stress: Percent) -> Frame {
  proved require flock.size == yards.animals.size

  Frame {
    figures: flock.map(it => Figure {
      tag: it.tag,
      kind: it.kind,
      at: it.at,
      pen: it.pen,
      heading: it.heading,
      fright: it.fright,
      trouble: it.trouble,
    }),
    hand,
    stress,
    tips: Gate.all.map(gate => to_vec(yards.leaf(gate).to)),
    counts: Pen.all.map(pen => count_in(yards.animals, pen)),
  }
}

pub fn Frame.tip(self, gate: Gate) -> Vec { @tips[Int(gate)] }

pub fn Frame.count(self, pen: Pen) -> Int { @counts[Int(pen)] }

// A screen draws more often than the run ticks. In between, a sheep is drawn part of the way along
// the very step that the rules allowed.
pub fn Frame.toward(self, next: Frame, part: F64) -> Frame {
  var between = copy next
  for index, edit figure in between.figures {
    figure.at = @figures[index].at.mix(figure.at, part)
    figure.heading = @figures[index].heading.mix(figure.heading, part)
  }

  for index, edit tip in between.tips { tip = @tips[index].mix(tip, part) }
  between.hand.at = @hand.at.mix(next.hand.at, part)
  between
}
