// The geometry behind the claims in crossing.stet.
part of crossing

spec fn pass_every_test(a: Segment, b: Segment, gap: Gap) -> Bool {
  boxes_touch(a, b, gap) and not a.is_wholly_beside(b, gap) and not b.is_wholly_beside(a, gap)
}

proof fn tests_are_exact(a: Segment, b: Segment, gap: Gap) {
  claim pass_every_test(a, b, gap) == come_within(a, b, gap)

  prove every pair: Pair {
    if are_within(a, b, gap, pair.s, pair.t, pair.whole) { pass_every_test(a, b, gap) }
  } by {
    reaches_line(a, b, gap, pair.s, pair.t, pair.whole)
    reaches_line(b, a, gap, pair.t, pair.s, pair.whole)
  }

  if pass_every_test(a, b, gap) { has_contact(a, b, gap) }
}

proof fn is_contact(a: Segment, b: Segment, gap: Int, s: Int, t: Int, whole: Int) {
  require are_within(a, b, gap, s, t, whole)

  claim come_within(a, b, gap)
}

// The point on a is close to b's line, and its side is a weighted mean of the sides of a's ends. So
// those can't both be far to one side.
proof fn reaches_line(a: Segment, b: Segment, gap: Gap, s: Int, t: Int, whole: Int) {
  require are_within(a, b, gap, s, t, whole)

  claim not a.is_wholly_beside(b, gap)

  spec room = gap * ((b.to.x - b.from.x).abs() + (b.to.y - b.from.y).abs())
  mean_side_is_small(a, b, gap, s, t, whole)
  mean_is_beyond(b.side(a.from), b.side(a.to), s, whole, room)
}

proof fn mean_side_is_small(a: Segment, b: Segment, gap: Gap, s: Int, t: Int, whole: Int) {
  require line_is_within(a, b, gap, s, t, whole)

  spec room = gap * ((b.to.x - b.from.x).abs() + (b.to.y - b.from.y).abs())
  claim -room * whole <= (whole - s) * b.side(a.from) + s * b.side(a.to) <= room * whole

  spec dx = b.to.x - b.from.x
  spec dy = b.to.y - b.from.y
  spec x = (whole - s) * a.from.x + s * a.to.x - ((whole - t) * b.from.x + t * b.to.x)
  spec y = (whole - s) * a.from.y + s * a.to.y - ((whole - t) * b.from.y + t * b.to.y)

  // This is the weighted mean, times `whole`.
  prove (whole - s) * b.side(a.from) + s * b.side(a.to) == dx * y - dy * x

  // Both of its terms are small.
  product_is_bounded(dx, y, gap * whole)
  product_is_bounded(dy, x, gap * whole)
}

proof fn mean_is_beyond(first: Int, second: Int, part: Int, whole: Int, room: Int) {
  require whole > 0, 0 <= part <= whole

  spec total = (whole - part) * first + part * second
  claim if first > room and second > room { total > room * whole }
  claim if first < -room and second < -room { total < -room * whole }
}

proof fn product_is_bounded(factor: Int, value: Int, limit: Int) {
  require -limit <= value <= limit

  claim -factor.abs() * limit <= factor * value <= factor.abs() * limit
}

// Segments that pass every test do come within the gap. Some point of b is close to a's line. If
// that's beyond an end of a, then that end is close to b as well.
proof fn has_contact(a: Segment, b: Segment, gap: Gap) {
  require pass_every_test(a, b, gap)

  claim come_within(a, b, gap)

  if a.from == a.to {
    end_has_contact(a, b, gap, a.from)
    return
  }

  spec pair = nearest_on_line(a, b, gap)
  if 0 <= pair.s <= pair.whole {
    // The point is on a itself.
    is_contact(a, b, gap, pair.s, pair.t, pair.whole)
  } else {
    // It's beyond an end, so that end takes its place.
    end_is_close(a, b, gap, pair.s, pair.t, pair.whole)
    end_has_contact(a, b, gap, if pair.s < 0 { a.from } else { a.to })
  }
}

// This is `are_within`, but the point on a's line may be beyond its ends.
spec fn line_is_within(a: Segment, b: Segment, gap: Int, s: Int, t: Int, whole: Int) -> Bool {
  x = (whole - s) * a.from.x + s * a.to.x - ((whole - t) * b.from.x + t * b.to.x)
  y = (whole - s) * a.from.y + s * a.to.y - ((whole - t) * b.from.y + t * b.to.y)
  whole > 0
    and 0 <= t <= whole
    and -gap * whole <= x <= gap * whole
    and -gap * whole <= y <= gap * whole
}

spec fn nearest_on_line(a: Segment, b: Segment, gap: Gap) -> Pair {
  require a.from != a.to, not b.is_wholly_beside(a, gap)

  claim line_is_within(a, b, gap, result.s, result.t, result.whole)

  (dx, dy) = (a.to.x - a.from.x, a.to.y - a.from.y)
  size = dx.abs() + dy.abs()
  (first, second) = (a.side(b.from), a.side(b.to))
  room = gap * size

  // Take an end of b if that's close enough, and otherwise the point where b crosses the line.
  (part, whole) = if first.abs() <= room {
    (0, 1)
  } else if second.abs() <= room {
    (1, 1)
  } else {
    (first.abs(), first.abs() + second.abs())
  }

  prove -room * whole <= (whole - part) * first + part * second <= room * whole
  x = (whole - part) * b.from.x + part * b.to.x - whole * a.from.x
  y = (whole - part) * b.from.y + part * b.to.y - whole * a.from.y
  prove dx * y - dy * x == (whole - part) * first + part * second
  s = diagonal_foot(dx, dy, x, y, gap * whole)
  Pair { s, t: part * size, whole: whole * size }
}

// Moves the point (x, y) diagonally onto the line through the origin and (dx, dy). Returns how far
// along that line it lands, times `dx.abs() + dy.abs()`.
spec fn diagonal_foot(dx: Int, dy: Int, x: Int, y: Int, gap: Int) -> Int {
  require (dx * y - dy * x).abs() <= gap * (dx.abs() + dy.abs())

  spec size = dx.abs() + dy.abs()
  claim -gap * size <= result * dx - size * x <= gap * size
  claim -gap * size <= result * dy - size * y <= gap * size

  (if dx < 0 { -x } else { x }) + if dy < 0 { -y } else { y }
}

spec fn end_passes(b: Segment, gap: Gap, end: Point) -> Bool {
  pass_every_test(Segment { from: end, to: end }, b, gap)
}

proof fn end_is_close(a: Segment, b: Segment, gap: Gap, s: Int, t: Int, whole: Int) {
  require pass_every_test(a, b, gap), line_is_within(a, b, gap, s, t, whole)

  claim if s < 0 { end_passes(b, gap, a.from) }
  claim if s > whole { end_passes(b, gap, a.to) }

  spec room = gap * ((b.to.x - b.from.x).abs() + (b.to.y - b.from.y).abs())
  mean_side_is_small(a, b, gap, s, t, whole)
  end_is_in_range(b.side(a.from), b.side(a.to), s, whole, -room, room)
  mean_is_between(b.from.x, b.to.x, t, whole)
  end_is_in_range(
    a.from.x,
    a.to.x,
    s,
    whole,
    min(b.from.x, b.to.x) - gap,
    max(b.from.x, b.to.x) + gap,
  )

  // The same holds across as along.
  mean_is_between(b.from.y, b.to.y, t, whole)
  end_is_in_range(
    a.from.y,
    a.to.y,
    s,
    whole,
    min(b.from.y, b.to.y) - gap,
    max(b.from.y, b.to.y) + gap,
  )
}

proof fn end_has_contact(a: Segment, b: Segment, gap: Gap, end: Point) {
  require end == a.from or end == a.to, end_passes(b, gap, end)

  claim come_within(a, b, gap)

  spec pair = nearest_to_point(b, gap, end)
  is_contact(a, b, gap, if end == a.from { 0 } else { pair.whole }, pair.t, pair.whole)
}

spec fn nearest_to_point(b: Segment, gap: Gap, point: Point) -> Pair {
  require end_passes(b, gap, point)

  claim are_within(Segment { from: point, to: point }, b, gap, 0, result.t, result.whole)

  if b.from == b.to { return Pair { s: 0, t: 0, whole: 1 } }
  (dx, dy) = (b.to.x - b.from.x, b.to.y - b.from.y)
  whole = dx.abs() + dy.abs()
  t = diagonal_foot(dx, dy, point.x - b.from.x, point.y - b.from.y, gap)
  proof end_is_in_range(b.from.x, b.to.x, t, whole, point.x - gap, point.x + gap)
  proof end_is_in_range(b.from.y, b.to.y, t, whole, point.y - gap, point.y + gap)
  if t < 0 { return Pair { s: 0, t: 0, whole: 1 } }
  if t > whole { return Pair { s: 0, t: 1, whole: 1 } }
  Pair { s: 0, t, whole }
}

// If a value that changes steadily is in a range both somewhere between its two ends, and somewhere
// beyond one of them, then it's in the range at that end.
proof fn end_is_in_range(first: Int, second: Int, part: Int, whole: Int, low: Int, high: Int) {
  require whole > 0, low * whole <= (whole - part) * first + part * second <= high * whole
  require min(first, second) <= high, max(first, second) >= low

  claim if part < 0 { low <= first <= high }
  claim if part > whole { low <= second <= high }
}

proof fn mean_is_between(first: Int, second: Int, part: Int, whole: Int) {
  require 0 <= part <= whole

  claim min(first, second) * whole
    <= (whole - part) * first + part * second
    <= max(first, second) * whole
}

proof fn bounds_keep_apart(first: Trace, second: Trace) {
  require not boxes_touch(first.bounds, second.bounds, margin)

  claim every a in first.segments {
    every b in second.segments { not come_within(a, b, margin) }
  }

  prove every a in first.segments {
    every b in second.segments { not come_within(a, b, margin) }
  } by {
    tests_are_exact(a, b, margin)
  }
}

proof fn following_is_hugging(line: Trace, other: Trace, joint: End, at: Int) {
  require 0 <= at < line.segments.size

  claim if line.follows(other, joint, at) { line.hugs(other, joint, at) }

  prove every segment in line.segments {
    if other.passes_both_ends(segment, parting) {
      is_under_5_cm_from(segment.from, other) and is_under_5_cm_from(segment.to, other)
    }
  } by {
    // Both of its ends are corners.
    passing_is_near(other, segment.from)
    passing_is_near(other, segment.to)
  }
}

proof fn passing_is_near(line: Trace, point: Point) {
  require line.passes(point, parting)

  claim is_under_5_cm_from(point, line)

  prove every segment in line.segments {
    every pair: Pair {
      if are_within(
        Segment { from: point, to: point },
        segment,
        parting,
        pair.s,
        pair.t,
        pair.whole,
      ) {
        any share: Share {
          is_near_part(point, segment, max_overlap, share.part, share.whole)
        }
      }
    }
  } by {
    square_is_in_circle(point, segment, pair.s, Share { part: pair.t, whole: pair.whole })
  }
}

proof fn square_is_in_circle(point: Point, segment: Segment, s: Int, share: Share) {
  require are_within(
    Segment { from: point, to: point },
    segment,
    parting,
    s,
    share.part,
    share.whole,
  )

  claim is_near_part(point, segment, max_overlap, share.part, share.whole)

  spec (part, whole) = (share.part, share.whole)
  spec x = whole * point.x - ((whole - part) * segment.from.x + part * segment.to.x)
  spec y = whole * point.y - ((whole - part) * segment.from.y + part * segment.to.y)
  square_is_bounded(x, parting * whole)
  square_is_bounded(y, parting * whole)
}

proof fn square_is_bounded(value: Int, limit: Int) {
  require -limit <= value <= limit

  claim value * value <= limit * limit
}
