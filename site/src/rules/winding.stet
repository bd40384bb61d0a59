// Proofs only: a step that's clear of a ring of rails can't get into it or out of it.
//
// Look due north from a spot, and count 1 for each rail that runs east and -1 for each that runs
// west. Round a ring, that comes to 0 only for a spot outside it. A clear step changes a rail's
// count only by passing south of one of its posts, and the next rail on that post undoes it.
import ./geometry { Point, Segment }

spec fn is_past(spot: Point, post: Point) -> Int {
  if post.x <= spot.x { 1 } else { 0 }
}

pub spec fn crossing(rail: Segment, spot: Point) -> Int {
  way = is_past(spot, rail.from) - is_past(spot, rail.to)
  if (way > 0 and rail.side(spot) > 0) or (way < 0 and rail.side(spot) < 0) { way } else { 0 }
}

pub spec fn passing(step: Segment, post: Point) -> Int {
  way = is_past(step.to, post) - is_past(step.from, post)
  if (way > 0 and step.side(post) < 0) or (way < 0 and step.side(post) > 0) { way } else { 0 }
}

pub spec fn is_joined(rails: [Segment]) -> Bool {
  rails.size > 0 and every i in 1..rails.size { rails[i - 1].to == rails[i].from }
}

pub proof fn changes_only_at_the_ends(step: Segment, rails: [Segment]) {
  require is_joined(rails) and every rail in rails { step.is_clear_of(rail) }
  claim rails.sum(rail => crossing(rail, step.to)) - rails.sum(rail => crossing(rail, step.from))
    == passing(step, rails[0].from) - passing(step, rails[rails.size - 1].to)

  changes_only_at_posts(step, rails[rails.size - 1])
  if rails.size > 1 { changes_only_at_the_ends(step, rails[..rails.size - 1]) }
}

proof fn changes_only_at_posts(step: Segment, rail: Segment) {
  require step.is_clear_of(rail)
  claim crossing(rail, step.to) - crossing(rail, step.from)
    == passing(step, rail.from) - passing(step, rail.to)

  sides_agree(step, rail, rail.from)
  sides_agree(step, rail, rail.to)
  sides_agree(rail, step, step.from)
  sides_agree(rail, step, step.to)
}

pub spec fn is_off(spot: Point, rail: Segment) -> Bool {
  Segment { from: spot, to: spot }.is_clear_of(rail)
}

pub proof fn end_is_off(step: Segment, end: Point, rail: Segment) {
  require step.is_clear_of(rail) and (end == step.from or end == step.to)
  claim is_off(end, rail)

  sides_agree(rail, step, end)

  // That says nothing of a rail that runs due north, so look at it with the axes swapped too.
  sides_agree(
    Segment { from: swapped(rail.from), to: swapped(rail.to) },
    Segment { from: swapped(step.from), to: swapped(step.to) },
    swapped(end),
  )
}

spec fn swapped(spot: Point) -> Point { Point { x: spot.y, y: spot.x } }

spec fn is_south(spot: Point, line: Segment) -> Bool {
  (line.from.x < line.to.x and line.side(spot) > 0)
    or (line.from.x > line.to.x and line.side(spot) < 0)
}

spec fn is_north(spot: Point, line: Segment) -> Bool {
  (line.from.x < line.to.x and line.side(spot) < 0)
    or (line.from.x > line.to.x and line.side(spot) > 0)
}

spec fn spans(line: Segment, spot: Point) -> Bool {
  line.from.x != line.to.x and min(line.from.x, line.to.x) <= spot.x <= max(line.from.x, line.to.x)
}

// Where an end of `b` is due north or south of some part of `a`, this says which.
proof fn sides_agree(a: Segment, b: Segment, end: Point) {
  require end == b.from or end == b.to
  claim if spans(a, end) and end.y < min(a.from.y, a.to.y) { is_north(end, a) }
  claim if spans(a, end) and end.y > max(a.from.y, a.to.y) { is_south(end, a) }
  claim if spans(a, end) and b.side(a.from) > 0 and b.side(a.to) > 0 {
    (b.from.x < b.to.x and is_north(end, a)) or (b.from.x > b.to.x and is_south(end, a))
  }

  claim if spans(a, end) and b.side(a.from) < 0 and b.side(a.to) < 0 {
    (b.from.x < b.to.x and is_south(end, a)) or (b.from.x > b.to.x and is_north(end, a))
  }
}
