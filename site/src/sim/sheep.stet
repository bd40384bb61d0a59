// One sheep, and what she knows of the world.
import ../rules/plan { Pen }
import ../rules/yards { Kind, Yards }
import ./ground { Vec, direction, distance, ramp, still }
import ./latches { Latches }

pub data Sheep {
  tag: Int,
  kind: Kind,
  // These two follow her spot in the Yards, which has the last word on where she is.
  at: Vec,
  pen: Pen,
  heading: Vec,
  velocity: Vec = still,
}

pub table girth(kind: Kind) -> F64 {
  :ewe  => 0.43
  :lamb => 0.34
}

pub data Surroundings {
  yards: read Yards,
  latches: read Latches,
  flock: [Sheep],
  hand: Vec,
  flight_zone: F64,
  seconds: F64,
}

// How hard the hand presses on her, from 0 at the edge of her flight zone to 1 on top of her.
pub fn Sheep.pressure(self, around: Surroundings) -> F64 {
  ramp(distance(@at, around.hand), around.flight_zone, 0.0)
}

pub fn Sheep.away_from_hand(self, around: Surroundings) -> Vec { direction(around.hand, @at) }
