// What it means for two lines to be clear of each other. This calls none of the code that finds
// crossings, and has its own figures, in millimetres, so a change there can't change the rule.
part of crossing

spec fn Trace.passes(self, point: Point, gap: Int) -> Bool {
  any segment in @segments {
    come_within(Segment { from: point, to: point }, segment, gap)
  }
}

spec fn Trace.passes_both_ends(self, segment: Segment, gap: Int) -> Bool {
  @passes(segment.from, gap) and @passes(segment.to, gap)
}

spec fn are_one_end(a: End, b: End) -> Bool {
  a.knot == b.knot and -5 <= a.at.x - b.at.x <= 5 and -5 <= a.at.y - b.at.y <= 5
}

// The line has an end at `joint`, and keeps close to `other` from there to its segment `at`.
spec fn Trace.follows(self, other: Trace, joint: End, at: Int) -> Bool {
  (are_one_end(joint, @first_end())
      and every k in 0..at { other.passes_both_ends(@segments[k], 20) })
    or (are_one_end(joint, @last_end())
      and every k in at + 1..@segments.size { other.passes_both_ends(@segments[k], 20) })
}

spec fn are_beside_shared_end(first: Trace, second: Trace, i: Int, j: Int) -> Bool {
  opaque

  (first.follows(second, first.first_end(), i) and second.follows(first, first.first_end(), j))
    or (first.follows(second, first.last_end(), i) and second.follows(first, first.last_end(), j))
}

spec fn Trace.doubles(self, other: Trace) -> Bool {
  not are_one_end(@first_end(), @last_end())
    and every segment in @segments { other.passes_both_ends(segment, 5) }
}

pub spec fn are_clear(first: Trace, second: Trace) -> Bool {
  opaque

  not first.doubles(second) and not second.doubles(first) and every i, a in first.segments {
    every j, b in second.segments {
      if come_within(a, b, 5) { are_beside_shared_end(first, second, i, j) }
    }
  }
}

// The rest of this file is the harm that the rule must never let through, in straight distances.

// This is 5 cm, less the 2.5 mm by which each of two traces may miss its rope.
const max_overlap = 45

// The point is less than `limit` from the one that's `part / whole` of the way along the segment.
spec fn is_near_part(point: Point, segment: Segment, limit: Int, part: Int, whole: Int) -> Bool {
  x = whole * point.x - ((whole - part) * segment.from.x + part * segment.to.x)
  y = whole * point.y - ((whole - part) * segment.from.y + part * segment.to.y)
  whole > 0 and 0 <= part <= whole and x * x + y * y < (limit * whole) * (limit * whole)
}

spec data Share { part: Int, whole: Int }

spec fn is_under_5_cm_from(point: Point, line: Trace) -> Bool {
  opaque

  any segment in line.segments {
    any share: Share {
      is_near_part(point, segment, max_overlap, share.part, share.whole)
    }
  }
}

// The ends are made fast to each other, and are less than 1 cm apart.
spec fn are_tied(a: End, b: End) -> Bool {
  (x, y) = (a.at.x - b.at.x, a.at.y - b.at.y)
  a.knot == b.knot and x * x + y * y < 10 * 10
}

spec fn keep_within_5_cm(segments: [Segment], line: Trace) -> Bool {
  every segment in segments {
    is_under_5_cm_from(segment.from, line) and is_under_5_cm_from(segment.to, line)
  }
}

// The line has an end at `joint`, and none of its corners from there to its segment `at` is as much
// as 5 cm from `other`.
spec fn Trace.hugs(self, other: Trace, joint: End, at: Int) -> Bool {
  0 <= at < @segments.size
    and ((are_tied(joint, @first_end()) and keep_within_5_cm(@segments[..at], other))
      or (are_tied(joint, @last_end()) and keep_within_5_cm(@segments[at + 1..], other)))
}

// Wherever the lines meet, both have come from one joint without getting 5 cm apart.
pub spec fn overlap_by_under_5_cm(first: Trace, second: Trace) -> Bool {
  opaque

  every i, a in first.segments {
    every j, b in second.segments {
      if come_within(a, b, 5) {
        any joint: End {
          first.hugs(second, joint, i) and second.hugs(first, joint, j)
        }
      }
    }
  }
}

pub proof fn lets_off_under_5_cm(first: Trace, second: Trace) {
  require are_clear(first, second)

  claim overlap_by_under_5_cm(first, second)

  prove every i in 0..first.segments.size {
    every j in 0..second.segments.size {
      if are_beside_shared_end(first, second, i, j) {
        any joint: End {
          first.hugs(second, joint, i) and second.hugs(first, joint, j)
        }
      }
    }
  } by {
    // The joint is at one end of `first` or the other, and each line has to hug the other from it.
    following_is_hugging(first, second, first.first_end(), i)
    following_is_hugging(second, first, first.first_end(), j)
    following_is_hugging(first, second, first.last_end(), i)
    following_is_hugging(second, first, first.last_end(), j)
  }
}
