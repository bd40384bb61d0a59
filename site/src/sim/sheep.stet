// One sheep, and what she knows of the world.
import ../rules/plan { Pen, pen_at }
import ../rules/scoring { Percent }
import ../rules/yards { Animal, Kind, Yards }
import ./ground { Vec, direction, distance, ramp, still, tick_seconds, to_vec }
import ./jobs { Job }
import ./latches { Latches }

pub type Obstacle = shut_gate | queue | fence
pub type Trouble = balk | turnback | jam(Obstacle)

pub data Sheep {
  tag: Int,
  kind: Kind,
  // These two follow her spot in the Yards, which has the last word on where she is.
  at: Vec,
  pen: Pen,
  heading: Vec,
  velocity: Vec = still,
  // How much she wants to go on through the yards, from 0 to 1.
  urge: F64 = 0.0,
  // How many seconds she has stood in the race with the hand ahead of her.
  doubt: F64 = 0.0,
  // How many seconds she has been pressed with nowhere to go.
  pinned: F64 = 0.0,
  // This is 0 when she's settled, and 1 in a panic.
  fright: F64 = 0.0,
  trouble: Trouble? = none,
}

// Each sheep is the animal that the rules know, and stands where they've put her.
pub spec fn matches(flock: [Sheep], animals: [Animal]) -> Bool {
  flock.size == animals.size and every i, animal in animals {
    flock[i].tag == i + 1
      and flock[i].kind == animal.kind
      and identical(flock[i].at, to_vec(animal.spot))
      and flock[i].pen == pen_at(animal.spot)
  }
}

pub fn Sheep.fright_percent(self) -> Percent {
  claim if 0 <= @fright <= 1 { (F64(result) - @fright * 100).abs() <= 0.501 }
  claim if @fright >= 0.71 { result >= 71 }

  (@fright * 100).round().to_int_clamped(0, 100)
}

// What she has decided for this tick. She faces the way that she's going, unless `facing` says.
pub data Intent {
  wish: Vec,
  facing: Vec? = none,
  urge: F64 = 0.0,
  doubt: F64 = 0.0,
  trouble: Trouble? = none,
}

pub table girth(kind: Kind) -> F64 {
  :ewe  => 0.43
  :lamb => 0.34
}

pub data Surroundings {
  yards: read Yards,
  latches: read Latches,
  flock: [Sheep],
  hand: Vec,
  job: Job,
  seconds: F64,
}

// How hard the hand presses on her, from 0 at the edge of her flight zone to 1 on top of her.
pub fn Sheep.pressure(self, around: Surroundings) -> F64 {
  ramp(distance(@at, around.hand), around.job.flight_zone, 0.0)
}

pub fn Sheep.away_from_hand(self, around: Surroundings) -> Vec { direction(around.hand, @at) }

pub fn Sheep.is_pressed(self, around: Surroundings) -> Bool { @pressure(around) > 0.25 }

// Her shoulder is her point of balance. Someone behind it sends her on, and someone ahead of it
// sends her back.
pub fn shoulder(at: Vec, heading: Vec) -> Vec { at + heading * 0.25 }

pub fn Sheep.has_ahead_of_shoulder(self, hand: Vec) -> Bool {
  (hand - shoulder(@at, @heading)).dot(@heading) > 0
}

// The urge to go on comes from the hand behind her, a sheep in front who's going, or a nose at her
// tail. It fades with time, and a little with each sheep that passes it along.
pub fn Sheep.urge_to_go(self, ahead: Vec, around: Surroundings) -> F64 {
  is_behind = ramp(@away_from_hand(around).dot(ahead), -0.3, 0.1)
  var urge = max(@urge - 0.13 * tick_seconds, ramp(@pressure(around), 0.0, 0.2) * is_behind)
  for other in around.flock {
    if other.urge <= urge { continue }
    if @is_led_by(other, ahead) { urge = max(urge, 0.86 * other.urge) }
    if @is_nudged_by(other, ahead) { urge = max(urge, 0.95 * other.urge) }
  }

  urge
}

fn Sheep.is_led_by(self, other: Sheep, ahead: Vec) -> Bool {
  can_follow(@pen, other.pen)
    and distance(@at, other.at) < 2.6
    and direction(@at, other.at).dot(ahead) > 0.4
    and other.velocity.dot(ahead) > 0.3
}

fn Sheep.is_nudged_by(self, other: Sheep, ahead: Vec) -> Bool {
  is_behind = direction(other.at, @at).dot(ahead) > 0.4
  can_follow(other.pen, @pen) and distance(@at, other.at) < 1.25 and is_behind
}

pub table can_follow(from: Pen, into: Pen) -> Bool {
  :holding | :forcing => true
  :forcing | :race    => true
  else                => from == into
}
