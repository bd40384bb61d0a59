// The station hand. Unlike the sheep she can climb a fence, though it slows her down.
import vectors { vec2 }
import ../rules/geometry { Segment }
import ../rules/plan
import ./ground { Vec, distance_to, eastward, limited, meters, still, tick_seconds }

const walking_speed = 2.6
const climbing_speed = 1.3

// She can go this far outside the yards, to get behind a sheep that's on the fence.
const verge = 0.6

pub type Order = stand | walk_to(Vec) | walk_along(Vec)

pub data Hand { at: Vec, facing: Vec = eastward }

pub fn within_reach(at: Vec) -> Vec {
  vec2(
    at.x.clamp(meters(plan.west) - verge, meters(plan.east) + verge),
    at.y.clamp(meters(plan.north) - verge, meters(plan.south) + verge),
  )
}

pub fn Hand.follow(edit self, order: Order, rails: [Segment]) {
  is_climbing = rails.any(rail => distance_to(rail, @at) < 0.2)
  stride = (if is_climbing { climbing_speed } else { walking_speed }) * tick_seconds
  step = match order {
    :stand => still
    :walk_to(goal) => limited(goal - @at, stride)
    :walk_along(way) => way.normalize_or_zero() * stride
  }

  if step.length() > 0.01 {
    @facing = ground.turned_toward(@facing, step, 0.5 * step.length() / stride)
  }

  @at = within_reach(@at + step)
}
