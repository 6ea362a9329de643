// Whether two lines cross. This works in whole millimetres, so that rounding can't make two of its
// tests disagree.
part clearance, proofs/crossing

import ./cable { Vector }

// Within 1,000 km of the ship, every product below fits in an Int.
const reach = 1_000_000_000

// A line's segments may be half this far from its true curve, once they've been rounded. So two
// lines whose segments come this close may really cross, and count as if they did.
const margin = 5

// Lines that leave a shared end haven't parted until they're further apart than this. That's under
// 3 cm on a diagonal, so an overlap of 5 cm is never taken for the end.
const parting = 20

// A trace keeps a box around each run of this many segments, so that a search can skip the run.
const run_size = 16

pub type Coordinate = Int where -reach <= it <= reach
pub data Point { x: Coordinate, y: Coordinate }
pub data Segment { from: Point, to: Point }

// How far apart two points may be, along each axis.
pub type Gap = Int where 0 <= it <= parting

// What a line's end is made fast to. Joints that are tied together have the same number, and a
// streamer's tail has the number of its head's joint.
pub type Knot = joint(Size) | tail(Size)

data End { at: Point, knot: Knot }

// A line, drawn as straight segments. Each box is given by its diagonal.
pub type Trace {
  pub readonly start: Point,
  pub readonly end: Point,
  pub readonly knots: (Knot, Knot),  // These are at its start and its end.
  pub readonly segments: List<Segment>,
  boxes: List<Segment>,
  bounds: Segment,
}
  // The segments lead from the start to the end with no break.
  claim every at, segment in @segments {
    segment.from == if at == 0 { @start } else { @segments[at - 1].to }
  }
  claim @end == if @segments.last() is some(last) { last.to } else { @start }
  claim @boxes.size == (@segments.size + run_size - 1) / run_size
  claim every at, segment in @segments {
    encloses(@boxes[at / run_size], segment) and encloses(@bounds, segment)
  }

fn Trace.first_end(self) -> End { End { at: @start, knot: @knots.0 } }

fn Trace.last_end(self) -> End { End { at: @end, knot: @knots.1 } }

// The point is the place, to the nearest millimetre.
pub spec fn Point.stands_for(self, place: Vector) -> Bool {
  opaque

  (F64(@x) - place.x * 1000.0).abs() <= 0.501 and (F64(@y) - place.y * 1000.0).abs() <= 0.501
}

spec fn is_within_1000_km(place: Vector) -> Bool { place.x.abs() <= 1e6 and place.y.abs() <= 1e6 }

fn Point.nearest(place: Vector) -> Point? {
  claim if result is some(point) { point.stands_for(place) }
  claim if is_within_1000_km(place) { result is not none }

  x = try (place.x * 1000.0).round().to_int(-reach, reach)
  y = try (place.y * 1000.0).round().to_int(-reach, reach)
  Point { x, y }
}

pub fn is_in_reach(place: Vector) -> Bool { Point.nearest(place) is not none }

// Returns none if the path is empty, or leaves the area that a Point can describe.
pub fn Trace.of(path: [Vector], knots: (Knot, Knot)) -> Trace? {
  claim if path.size > 0 and every place in path { is_within_1000_km(place) } { result is not none }
  claim if result is some(trace) { trace.knots == knots }

  // One segment joins each place to the next.
  claim if result is some(trace) {
    trace.segments.size == path.size - 1
      and trace.start.stands_for(path[0])
      and trace.end.stands_for(path[path.size - 1])
      and every at, segment in trace.segments {
        segment.from.stands_for(path[at]) and segment.to.stands_for(path[at + 1])
      }
  }

  start = try Point.nearest(try path.first())
  var end = start, segments = List<Segment>()
  for place in path[1..] {
    next = try Point.nearest(place)
    segments.push(Segment { from: end, to: next })
    end = next
  }

  boxes = List.filled_by((segments.size + run_size - 1) / run_size, run => {
    box_around(segments[run * run_size..min((run + 1) * run_size, segments.size)])
  })

  Trace { start, end, knots, segments, boxes, bounds: box_around(boxes) }
}

spec fn encloses(box: Segment, segment: Segment) -> Bool {
  box.from.x <= min(segment.from.x, segment.to.x)
    and box.from.y <= min(segment.from.y, segment.to.y)
    and box.to.x >= max(segment.from.x, segment.to.x)
    and box.to.y >= max(segment.from.y, segment.to.y)
}

fn box_around(segments: [Segment]) -> Segment {
  claim every segment in segments { encloses(result, segment) }

  var low = Point { x: reach, y: reach }, high = Point { x: -reach, y: -reach }
  for segment in segments {
    for point in [segment.from, segment.to] {
      low = Point { x: min(low.x, point.x), y: min(low.y, point.y) }
      high = Point { x: max(high.x, point.x), y: max(high.y, point.y) }
    }
  }

  Segment { from: low, to: high }
}

// This is positive on one side of the segment's line, negative on the other, and zero on it.
fn Segment.side(self, point: Point) -> Int {
  (@to.x - @from.x) * (point.y - @from.y) - (@to.y - @from.y) * (point.x - @from.x)
}

fn Segment.is_wholly_beside(self, other: Segment, gap: Gap) -> Bool {
  // Moving a point by the gap along each axis changes its side by at most this much.
  room = gap * ((other.to.x - other.from.x).abs() + (other.to.y - other.from.y).abs())
  (first, second) = (other.side(@from), other.side(@to))
  (first > room and second > room) or (first < -room and second < -room)
}

fn Segment.is_wholly_before(self, other: Segment, gap: Gap) -> Bool {
  max(@from.x, @to.x) + gap < min(other.from.x, other.to.x)
    or max(@from.y, @to.y) + gap < min(other.from.y, other.to.y)
}

fn boxes_touch(a: Segment, b: Segment, gap: Gap) -> Bool {
  not (a.is_wholly_before(b, gap) or b.is_wholly_before(a, gap))
}

// Returns true if some point of one segment is within `gap` of some point of the other.
pub fn segments_touch(a: Segment, b: Segment, gap: Gap) -> Bool {
  claim result == come_within(a, b, gap) by { tests_are_exact(a, b, gap) }

  boxes_touch(a, b, gap) and not (a.is_wholly_beside(b, gap) or b.is_wholly_beside(a, gap))
}

// No contact is missed. If the point that's `s / whole` of the way along one segment is within the
// gap of the point that's `t / whole` of the way along the other, they're found to touch.
pub proof fn finds_every_contact(a: Segment, b: Segment, gap: Gap, s: Int, t: Int, whole: Int) {
  require are_within(a, b, gap, s, t, whole)

  claim segments_touch(a, b, gap)
}

// The point that's `s / whole` of the way along one segment, and `t / whole` along another.
pub spec data Pair { s: Int, t: Int, whole: Int }

pub spec fn come_within(a: Segment, b: Segment, gap: Int) -> Bool {
  opaque

  any pair: Pair { are_within(a, b, gap, pair.s, pair.t, pair.whole) }
}

pub spec fn are_within(a: Segment, b: Segment, gap: Int, s: Int, t: Int, whole: Int) -> Bool {
  x = (whole - s) * a.from.x + s * a.to.x - ((whole - t) * b.from.x + t * b.to.x)
  y = (whole - s) * a.from.y + s * a.to.y - ((whole - t) * b.from.y + t * b.to.y)
  whole > 0
    and 0 <= s <= whole
    and 0 <= t <= whole
    and -gap * whole <= x <= gap * whole
    and -gap * whole <= y <= gap * whole
}

// The positions of the segments that come within `gap` of `other`.
fn Trace.touching(self, other: Segment, gap: Gap) -> List<Size> {
  claim every at in result {
    at < @segments.size and segments_touch(other, @segments[at], gap)
  }

  claim every at, segment in @segments {
    if segments_touch(other, segment, gap) { result.has(at) }
  }

  var found = List<Size>()
  if not boxes_touch(other, @bounds, gap) { return found }
  for run, box in @boxes {
    if not boxes_touch(other, box, gap) { continue }
    for at in run * run_size..min((run + 1) * run_size, @segments.size) {
      invariant every earlier, segment in @segments {
        if earlier < at and segments_touch(other, segment, gap) { found.has(earlier) }
      }

      if segments_touch(other, @segments[at], gap) { found.push(at) }
    }
  }

  found
}

// Returns true if both ends of each of these segments are within `gap` of the line.
fn Trace.stays_by(self, segments: [Segment], gap: Gap) -> Bool {
  claim result == every segment in segments { @passes_both_ends(segment, gap) }

  segments.all(segment => {
    [segment.from, segment.to].all(point => {
      not @touching(Segment { from: point, to: point }, gap).is_empty()
    })
  })
}

// Ends that are tied together count as one if they're within the margin, so that a tiny tie can
// join two joints. Any others only happen to be in the same place, and there their lines touch.
fn End.is_at(self, other: End) -> Bool {
  @knot == other.knot
    and (@at.x - other.at.x).abs() <= margin
    and (@at.y - other.at.y).abs() <= margin
}

// Returns true if the line has an end at `joint`, and doesn't part from `other` between there and
// its segment `at`.
fn Trace.has_not_parted(self, other: Trace, joint: End, at: Size) -> Bool {
  require at < @segments.size

  claim result == @follows(other, joint, at)

  (joint.is_at(@first_end()) and other.stays_by(@segments[..at], parting))
    or (joint.is_at(@last_end()) and other.stays_by(@segments[at + 1..], parting))
}

// Two lines that end at the same joint may touch there, and for as long as they haven't parted.
fn is_joined(first: Trace, second: Trace, i: Size, j: Size) -> Bool {
  require i < first.segments.size, j < second.segments.size

  claim result == are_beside_shared_end(first, second, i, j)

  [first.first_end(), first.last_end()].any(joint => {
    first.has_not_parted(second, joint, i) and second.has_not_parted(first, joint, j)
  })
}

// Returns true if the line lies on top of `other` for its whole length, and is more than a tie.
fn Trace.lies_on(self, other: Trace) -> Bool {
  claim result == @doubles(other)

  not @first_end().is_at(@last_end()) and other.stays_by(@segments, margin)
}

// Returns true if the lines touch anywhere but beside an end that they share.
pub fn lines_cross(first: Trace, second: Trace) -> Bool {
  claim result == not are_clear(first, second)

  if first.lies_on(second) or second.lies_on(first) { return true }
  if not boxes_touch(first.bounds, second.bounds, margin) {
    proof bounds_keep_apart(first, second)
    return false
  }

  for i, segment in first.segments {
    if second.touching(segment, margin).any(j => not is_joined(first, second, i, j)) { return true }
  }

  false
}
