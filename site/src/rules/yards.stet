// Where every animal and gate stands. No other file can write these fields, so however the sheep
// behave, `walk` and `swing` are the only ways that anything moves.
import ./enclosures { Enclosure, shut_at }
import ./gates { Gate, Notch, last_notch }
import ./geometry { Point, Segment }
import ./plan { Pen, pen_at }

pub table Kind | home: Pen {
  ewe          | :ewes
  lamb         | :lambs
}

pub data Animal { kind: Kind, spot: Point }

pub type Yards { pub readonly animals: List<Animal>, notches: List<Notch> }
  claim @notches.size == Gate.all.size

pub fn Yards.new(take animals: List<Animal>) -> Yards {
  claim result.animals == old animals

  Yards { animals, notches: List.filled(Gate.all.size, Notch(0)) }
}

pub fn Yards.notch(self, gate: Gate) -> Notch { @notches[Int(gate)] }

pub fn Yards.leaf(self, gate: Gate) -> Segment { gate.leaf(@notch(gate)) }

// All that an animal can't walk through: the fences, and each gate as it stands now.
pub fn Yards.rails(self) -> List<Segment> { plan.fences + Gate.all.map(gate => @leaf(gate)) }

pub spec fn Yards.is_clear(self, path: Segment) -> Bool {
  (every fence in plan.fences { path.is_clear_of(fence) })
    and (every gate: Gate { path.is_clear_of(@leaf(gate)) })
}

spec fn Yards.is_shut(self, enclosure: Enclosure) -> Bool {
  every gate: Gate {
    if shut_at(enclosure, gate) is some(notch) { @notch(gate) == notch }
  }
}

// No clear step leaves the yards, or gets into or out of a pen whose gates are shut.
pub proof fn shut_gates_hold(yards: Yards, step: Segment, enclosure: Enclosure) {
  require yards.is_clear(step) and yards.is_shut(enclosure)
  claim enclosure.holds(step.to) == enclosure.holds(step.from)

  enclosures.has_no_gaps(enclosure, step)
}

// Moves one animal in a straight line, or returns false if something is in the way.
pub fn Yards.walk(edit self, index: Int, to: Point) -> Bool {
  require 0 <= index < @animals.size
  claim result == (old self).is_clear(Segment { from: old @animals[index].spot, to })
  claim if result {
    @animals[index] == Animal { kind: old @animals[index].kind, spot: to }
  } else {
    identical(self, old self)
  }

  // Nothing else moves, and no animal is lost or gained.
  claim @animals.size == old @animals.size and @notches == old @notches
  claim every other in 0..@animals.size {
    other == index or @animals[other] == (old @animals)[other]
  }

  step = Segment { from: @animals[index].spot, to }
  if not plan.fences.all(fence => step.is_clear_of(fence)) { return false }
  if not Gate.all.all(gate => step.is_clear_of(@leaf(gate))) { return false }
  @animals[index].spot = to
  true
}

// Swings a gate by one notch. It returns false at the end of its travel, or if it would pass over
// an animal, which would put that animal through it just as surely as a step would.
pub fn Yards.swing(edit self, gate: Gate, is_opening: Bool) -> Bool {
  spec wanted = old @notch(gate) + (if is_opening { 1 } else { -1 })
  claim if result { @notch(gate) == wanted } else { identical(self, old self) }
  claim if result {
    every animal in @animals { not (old @leaf(gate)).sweeps(@leaf(gate).to, animal.spot) }
  }

  claim if not result and Notch.of(wanted) is some(notch) {
    any animal in @animals { @leaf(gate).sweeps(gate.leaf(notch).to, animal.spot) }
  }

  claim @animals == old @animals
  claim every other: Gate { other == gate or @notch(other) == (old self).notch(other) }

  next = Notch.of(@notch(gate) + (if is_opening { 1 } else { -1 })) else return false
  (leaf, new_tip) = (@leaf(gate), gate.leaf(next).to)
  if @animals.any(animal => leaf.sweeps(new_tip, animal.spot)) { return false }
  @notches[Int(gate)] = next
  true
}

pub fn count_in(animals: [Animal], pen: Pen) -> Int {
  animals.count(animal => pen_at(animal.spot) == pen)
}

pub proof fn counts_add_up(animals: [Animal]) {
  claim Pen.all.sum(pen => count_in(animals, pen)) == animals.size
}
