// How the hand has set each gate. A leaf takes a while to get there, and waits if a sheep is in
// its way.
import ../rules/gates { Gate, Notch, last_notch }
import ../rules/yards { Kind, Yards }
import ./ground { distance_to, to_vec }

// A leaf stops this far from a sheep's spine, which is well into her wool, so it nudges her aside.
const nudging_distance = 0.2

pub type Latches { open: List<Gate> }

pub fn Latches.new() -> Latches { Latches { open: [] } }

pub fn Latches.is_open(self, gate: Gate) -> Bool { @open.has(gate) }

pub fn Latches.sorting_for(self) -> Kind {
  if @is_open(:sorting) { :lamb } else { :ewe }
}

pub fn Latches.toggle(edit self, gate: Gate) {
  if @is_open(gate) { @open.retain(other => other != gate) } else { @open.push(gate) }
}

pub fn Latches.is_swinging(self, gate: Gate, yards: Yards) -> Bool {
  yards.notch(gate) != (if @is_open(gate) { last_notch } else { 0 })
}

table notches_per_tick(gate: Gate) -> Int {
  :sorting => 5
  :race    => 3
  else     => 1
}

pub fn Latches.swing_gates(self, edit yards: Yards) {
  for gate in Gate.all {
    for _ in 0..notches_per_tick(gate) {
      if has_room(yards, gate, @is_open(gate)) { _ = yards.swing(gate, @is_open(gate)) }
    }
  }
}

fn has_room(yards: Yards, gate: Gate, is_opening: Bool) -> Bool {
  next = Notch.of(yards.notch(gate) + (if is_opening { 1 } else { -1 })) else return false
  yards.animals.all(animal => {
    at = to_vec(animal.spot)
    distance_to(gate.leaf(next), at) >= min(nudging_distance, distance_to(yards.leaf(gate), at))
  })
}
