// Exact geometry on the ground. It's all in whole millimeters, so rounding can't open a gap.

pub const farthest = 100_000

pub type Millimeters = Int where -farthest <= it <= farthest

// x runs east and y runs south.
pub data Point { x: Millimeters, y: Millimeters }

// A straight line between two points: a fence, a gate's leaf or an animal's step.
pub data Segment { from: Point, to: Point }

pub fn point(x: Millimeters, y: Millimeters) -> Point { Point { x, y } }

// This is positive on one side of the segment's line, negative on the other, and zero on it.
pub fn Segment.side(self, spot: Point) -> Int {
  (@to.x - @from.x) * (spot.y - @from.y) - (@to.y - @from.y) * (spot.x - @from.x)
}

fn Segment.is_beside(self, line: Segment) -> Bool {
  (first, last) = (line.side(@from), line.side(@to))
  (first > 0 and last > 0) or (first < 0 and last < 0)
}

fn Segment.is_west_or_north_of(self, other: Segment) -> Bool {
  max(@from.x, @to.x) < min(other.from.x, other.to.x)
    or max(@from.y, @to.y) < min(other.from.y, other.to.y)
}

pub fn Segment.is_clear_of(self, other: Segment) -> Bool {
  @is_west_or_north_of(other)
    or other.is_west_or_north_of(self)
    or @is_beside(other)
    or other.is_beside(self)
}

// Whether the point that's i/n of the way along `a` is also j/n of the way along `b`.
spec fn meet_at(a: Segment, b: Segment, i: Int, j: Int, n: Int) -> Bool {
  n * a.from.x + i * (a.to.x - a.from.x) == n * b.from.x + j * (b.to.x - b.from.x)
    and n * a.from.y + i * (a.to.y - a.from.y) == n * b.from.y + j * (b.to.y - b.from.y)
}

// This says what "clear" means without cross products: however finely a step and a fence are
// divided, no point of one is a point of the other.
pub proof fn clear_segments_never_meet(step: Segment, fence: Segment, i: Int, j: Int, n: Int) {
  require n > 0 and 0 <= i <= n and 0 <= j <= n
  claim if step.is_clear_of(fence) { not meet_at(step, fence, i, j, n) }

  if meet_at(step, fence, i, j, n) {
    // Segments that meet fail every test in is_clear_of, taken each way round.
    reaches_the_line(step, fence, i, j, n)
    reaches_the_line(fence, step, j, i, n)
    spans_overlap(step.from.x, step.to.x, fence.from.x, fence.to.x, i, j, n)
    spans_overlap(step.from.y, step.to.y, fence.from.y, fence.to.y, i, j, n)
  }
}

proof fn spans_overlap(a: Int, b: Int, c: Int, d: Int, i: Int, j: Int, n: Int) {
  require n > 0 and 0 <= i <= n and 0 <= j <= n and n * a + i * (b - a) == n * c + j * (d - c)
  claim max(a, b) >= min(c, d) and max(c, d) >= min(a, b)
}

// The side that the meeting point is on is a weighted mean of the sides that the ends are on.
proof fn reaches_the_line(a: Segment, b: Segment, i: Int, j: Int, n: Int) {
  require n > 0 and 0 <= i <= n and meet_at(a, b, i, j, n)
  claim not a.is_beside(b)

  mean_keeps_the_sign(b.side(a.from), b.side(a.to), i, n)
}

proof fn mean_keeps_the_sign(first: Int, last: Int, i: Int, n: Int) {
  require n > 0 and 0 <= i <= n and (n - i) * first + i * last == 0
  claim not (first > 0 and last > 0) and not (first < 0 and last < 0)
}

// Whether a leaf would pass over `spot` if its tip moved to `new_tip`. That's the triangle between
// its hinge and the two tips, edges included.
pub fn Segment.sweeps(self, new_tip: Point, spot: Point) -> Bool {
  a = @side(spot)
  b = Segment { from: @to, to: new_tip }.side(spot)
  c = Segment { from: new_tip, to: @from }.side(spot)
  (a >= 0 and b >= 0 and c >= 0) or (a <= 0 and b <= 0 and c <= 0)
}

// Whether `spot` is the mean of three corners, weighted by i, j and k.
spec fn is_mean(spot: Point, a: Point, b: Point, c: Point, i: Int, j: Int, k: Int) -> Bool {
  (i + j + k) * spot.x == i * a.x + j * b.x + k * c.x
    and (i + j + k) * spot.y == i * a.y + j * b.y + k * c.y
}

// Wherever the leaf is in its swing, each point of it is a mean of the hinge and the two tips. So
// `sweeps` misses no spot that the leaf touches.
pub proof fn sweeps_misses_nothing(leaf: Segment, tip: Point, spot: Point, i: Int, j: Int, k: Int) {
  require i >= 0 and j >= 0 and k >= 0 and i + j + k > 0
  require is_mean(spot, leaf.from, leaf.to, tip, i, j, k)
  claim leaf.sweeps(tip, spot)

  (outer, back) = (Segment { from: leaf.to, to: tip }, Segment { from: tip, to: leaf.from })
  is_on_the_corners_side(leaf, tip, spot, i, j, k)
  is_on_the_corners_side(outer, leaf.from, spot, j, k, i)
  is_on_the_corners_side(back, leaf.to, spot, k, i, j)
}

proof fn is_on_the_corners_side(edge: Segment, corner: Point, spot: Point, i: Int, j: Int, k: Int) {
  require k >= 0 and i + j + k > 0 and is_mean(spot, edge.from, edge.to, corner, i, j, k)
  claim if edge.side(corner) >= 0 { edge.side(spot) >= 0 } else { edge.side(spot) <= 0 }

  prove (i + j + k) * edge.side(spot) == k * edge.side(corner)
}
