// Whether two lines cross. This works in whole millimetres, so that rounding can't make two of its
// tests disagree.
import ./cable { Vector }

// Within 1,000 km of the ship, every product below fits in an Int.
const reach = 1_000_000_000

pub type Coordinate = Int where -reach <= it <= reach
pub data Point { x: Coordinate, y: Coordinate }
pub data Segment { from: Point, to: Point }

// A line, drawn as straight segments.
pub data Trace { start: Point, end: Point, segments: List<Segment> }

fn Point.nearest(place: Vector) -> Point? {
  x = try (place.x * 1000.0).round().to_int(-reach, reach)
  y = try (place.y * 1000.0).round().to_int(-reach, reach)
  Point { x, y }
}

// Returns none if the path is empty, or leaves the area that a Point can describe.
pub fn Trace.of(path: [Vector]) -> Trace? {
  claim if result is some(trace) { trace.segments.size == path.size - 1 }

  start = try Point.nearest(try path.first())
  var end = start, segments = List<Segment>()
  for place in path[1..] {
    next = try Point.nearest(place)
    segments.push(Segment { from: end, to: next })
    end = next
  }

  Trace { start, end, segments }
}

// This is positive on one side of the segment's line, negative on the other, and zero on it.
fn Segment.side(self, point: Point) -> Int {
  (@to.x - @from.x) * (point.y - @from.y) - (@to.y - @from.y) * (point.x - @from.x)
}

fn Segment.is_wholly_beside(self, other: Segment) -> Bool {
  (first, second) = (other.side(@from), other.side(@to))
  (first > 0 and second > 0) or (first < 0 and second < 0)
}

fn Segment.is_wholly_before(self, other: Segment) -> Bool {
  max(@from.x, @to.x) < min(other.from.x, other.to.x)
    or max(@from.y, @to.y) < min(other.from.y, other.to.y)
}

pub fn segments_touch(a: Segment, b: Segment) -> Bool {
  not (a.is_wholly_before(b)
    or b.is_wholly_before(a)
    or a.is_wholly_beside(b)
    or b.is_wholly_beside(a))
}

// No contact is missed. If the point that's `s / whole` of the way along one segment is also
// `t / whole` of the way along the other, they're found to touch.
pub proof fn finds_every_contact(a: Segment, b: Segment, s: Int, t: Int, whole: Int) {
  require whole > 0, 0 <= s <= whole, 0 <= t <= whole
  require (whole - s) * a.from.x + s * a.to.x == (whole - t) * b.from.x + t * b.to.x
  require (whole - s) * a.from.y + s * a.to.y == (whole - t) * b.from.y + t * b.to.y

  claim segments_touch(a, b)

  reaches_line(a, b, s, t, whole)
  reaches_line(b, a, t, s, whole)
}

// The common point is on b's line, and its side is a weighted mean of the sides of a's ends. So
// those can't both be positive, or both negative.
proof fn reaches_line(a: Segment, b: Segment, s: Int, t: Int, whole: Int) {
  require whole > 0, 0 <= s <= whole
  require (whole - s) * a.from.x + s * a.to.x == (whole - t) * b.from.x + t * b.to.x
  require (whole - s) * a.from.y + s * a.to.y == (whole - t) * b.from.y + t * b.to.y

  claim not a.is_wholly_beside(b)

  spec dx = b.to.x - b.from.x
  spec dy = b.to.y - b.from.y
  spec x = (whole - s) * (a.from.x - b.from.x) + s * (a.to.x - b.from.x)
  spec y = (whole - s) * (a.from.y - b.from.y) + s * (a.to.y - b.from.y)
  prove dx * y == dy * x

  // This is the weighted mean, times `whole`.
  prove (whole - s) * b.side(a.from) + s * b.side(a.to) == dx * y - dy * x
  mean_is_not_zero(b.side(a.from), b.side(a.to), whole - s, s)
}

proof fn mean_is_not_zero(first: Int, second: Int, first_weight: Int, second_weight: Int) {
  require first_weight >= 0, second_weight >= 0, first_weight + second_weight > 0

  claim if (first > 0 and second > 0) or (first < 0 and second < 0) {
    first_weight * first + second_weight * second != 0
  }
}

fn Segment.ends_at(self, point: Point) -> Bool { @from == point or @to == point }

// Two lines that end at the same joint may touch there.
fn is_joined(first: Trace, second: Trace, a: Segment, b: Segment) -> Bool {
  [first.start, first.end].any(joint => {
    (joint == second.start or joint == second.end) and a.ends_at(joint) and b.ends_at(joint)
  })
}

pub spec fn are_clear(first: Trace, second: Trace) -> Bool {
  opaque

  every a in first.segments {
    every b in second.segments {
      if segments_touch(a, b) { is_joined(first, second, a, b) }
    }
  }
}

// Returns true if the lines touch anywhere but at an end that they share.
pub fn lines_cross(first: Trace, second: Trace) -> Bool {
  claim result == not are_clear(first, second)

  first.segments.any(a => {
    second.segments.any(b => segments_touch(a, b) and not is_joined(first, second, a, b))
  })
}
