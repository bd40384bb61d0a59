// Proofs only: the fences have no gaps, and the pens' borders lie on them.
import ./gates { Gate, Notch, last_notch, race_gate_post }
import ./geometry { Point, Segment, point }
import ./plan { divide, east, middle, mirrored, north, pen_at, west }
import ./winding { crossing, is_off }

// Ground that can be shut off. The forcing pen and the race have no gate between them, so they
// count as one, as far as the race gate.
pub type Enclosure = whole_yards | holding | up_to_race_gate | ewes | lambs

// The outer fence is a rectangle with its corners cut off by this much.
const west_corner = 2_500
const east_corner = 1_500

spec fn is_in_yards(spot: Point) -> Bool {
  from_long_side = min(spot.y - north, plan.south - spot.y)
  west < spot.x < east
    and from_long_side > 0
    and spot.x - west + from_long_side > west_corner
    and east - spot.x + from_long_side > east_corner
}

pub spec fn Enclosure.holds(self, spot: Point) -> Bool {
  is_in_yards(spot) and match self {
    :whole_yards => true
    :holding => pen_at(spot) == :holding
    :up_to_race_gate => pen_at(spot) is :forcing | :race and spot.x < race_gate_post
    :ewes => pen_at(spot) == :ewes
    :lambs => pen_at(spot) == :lambs
  }
}

// The notch at which a gate shuts this enclosure, if it's one of its gates.
pub table shut_at(enclosure: Enclosure, gate: Gate) -> Notch? {
  :holding         | :yard or :ewe_return or :lamb_return => 0
  :up_to_race_gate | :yard or :race           => 0
  :ewes            | :ewe_return              => 0
  :ewes            | :sorting                 => last_notch
  :lambs           | :lamb_return or :sorting => 0
  else                                        => none
}

// A gateway is the line that a gate stands on when it's shut.
spec fn Enclosure.is_clear_of_gateways(self, step: Segment) -> Bool {
  every gate: Gate {
    if shut_at(self, gate) is some(notch) { step.is_clear_of(gate.leaf(notch)) }
  }
}

// The only way into an enclosure, or out of it, is over a fence or through one of its own gateways.
pub proof fn has_no_gaps(enclosure: Enclosure, step: Segment) {
  require every fence in plan.fences { step.is_clear_of(fence) }
  require enclosure.is_clear_of_gateways(step)
  claim enclosure.holds(step.to) == enclosure.holds(step.from)

  // The step is clear of a closed ring, so the ring's count is the same at both of its ends.
  ring = rings[Int(enclosure)]
  ring_lies_on_rails(enclosure, step)
  prove winding.is_joined(ring) and ring[0].from == ring[ring.size - 1].to
  winding.changes_only_at_the_ends(step, ring)
  prove every rail in ring { is_off(step.from, rail) and is_off(step.to, rail) } by {
    winding.end_is_off(step, step.from, rail)
    winding.end_is_off(step, step.to, rail)  // The same goes for either end.
  }

  // And at each end, that count says whether the enclosure holds it.
  ring_goes_round(enclosure, step.from)
  ring_goes_round(enclosure, step.to)
}

proof fn ring_lies_on_rails(enclosure: Enclosure, step: Segment) {
  require every fence in plan.fences { step.is_clear_of(fence) }
  require enclosure.is_clear_of_gateways(step)
  claim every rail in rings[Int(enclosure)] { step.is_clear_of(rail) }
}

proof fn ring_goes_round(enclosure: Enclosure, spot: Point) {
  require every rail in rings[Int(enclosure)] { is_off(spot, rail) }
  claim enclosure.holds(spot) == (rings[Int(enclosure)].sum(rail => crossing(rail, spot)) != 0)
}

// Each enclosure's border. The two lemmas above check it, so a slip here can only fail the proof.
const rings: List<List<Segment>> = Enclosure.all.map(enclosure => {
  posts = posts_round(enclosure)
  plan.fence_through(posts + posts[..1])
})

fn posts_round(enclosure: Enclosure) -> List<Point> {
  west_end = [
    point(west, middle),
    point(west, north + west_corner),
    point(west + west_corner, north),
  ]
  east_end = [
    point(east - east_corner, north),
    point(east, north + east_corner),
    point(east, middle),
  ]
  funnel = [
    point(divide, middle - plan.forcing_half_width),
    point(plan.funnel_start, middle - plan.forcing_half_width),
    point(plan.race_start, middle - plan.race_half_width),
  ]
  (yard, race) = (Gate.yard.leaf(0), Gate.race.leaf(0))
  (back, sorting) = (Gate.ewe_return.leaf(0), Gate.sorting.leaf(last_notch))
  ewe_pen = east_end[..] + [sorting.from, sorting.to] + funnel.reversed() + [back.to, back.from]
  match enclosure {
    :whole_yards => with_southern_half(west_end[..] + east_end)
    :holding => with_southern_half(west_end[..] + [back.from, back.to, yard.from])
    :up_to_race_gate => with_southern_half([yard.from] + funnel[..] + [race.from])
    :ewes => ewe_pen
    :lambs => ewe_pen.map(mirrored)
  }
}

fn with_southern_half(posts: [Point]) -> List<Point> {
  posts + posts.filter(it => it.y != middle).reversed().map(mirrored)
}
