// The five gates. A gate's leaf is a fence wherever it stands, and it swings a notch at a time.
import ./geometry { Point, Segment, farthest, point }
import ./plan { divide, middle, mirrored, north, race_half_width }

pub table Gate | title: Str {
  yard         | "Yard gate"
  race         | "Race gate"
  ewe_return   | "Ewe return"
  lamb_return  | "Lamb return"
  sorting      | "Sorting gate"
}

pub const last_notch = 16

// A gate is shut at notch 0, and wide open at the last. The sorting gate is never shut: it lets the
// race out to the ewe pen at notch 0, and to the lamb pen at the last.
pub type Notch = Int where 0 <= it <= last_notch

pub const race_gate_post = 19_000

pub fn Gate.leaf(self, notch: Notch) -> Segment { leaves[Int(self)][notch] }

// Yards.swing only looks at the ground that a leaf sweeps about a hinge that stays put.
claim every gate: Gate {
  every notch: Notch { gate.leaf(notch).from == gate.leaf(0).from }
}

const leaves: List<List<Segment>> = Gate.all.map(gate => {
  List.filled_by(last_notch + 1, notch => leaf_at(gate, F64(notch) / F64(last_notch)))
})

// An open gate folds back almost flat, so that there's no pocket behind it to trap a sheep.
fn leaf_at(gate: Gate, opened: F64) -> Segment {
  match gate {
    :yard =>
      hung(point(divide, middle - plan.yard_gate_width / 2), plan.yard_gate_width, 174 * opened)
    :race =>
      hung(point(race_gate_post, middle - race_half_width), 2 * race_half_width, -86 * opened)
    :ewe_return => return_leaf(opened)
    :lamb_return => {
      leaf = return_leaf(opened)
      Segment { from: mirrored(leaf.from), to: mirrored(leaf.to) }
    }
    :sorting => Segment {
      from: point(plan.sorting_post, middle),
      to: point(plan.race_end, middle + whole(F64(race_half_width) * (1 - 2 * opened))),
    }
  }
}

fn return_leaf(opened: F64) -> Segment {
  hung(point(divide, north), plan.return_gate_width, 84 * opened)
}

// A leaf that's turned clockwise from due south.
fn hung(post: Point, width: Int, degrees: F64) -> Segment {
  (angle, length) = (degrees.to_radians(), F64(width))
  tip = point(post.x - whole(length * angle.sin()), post.y + whole(length * angle.cos()))
  Segment { from: post, to: tip }
}

fn whole(length: F64) -> Int { length.round().to_int_clamped(-farthest, farthest) }
