// What it means for two lines to be clear of each other. This calls none of the code that finds
// crossings, and has its own figures, in millimetres, so a change there can't change the rule.
part of crossing

spec fn Trace.passes(self, point: Point, gap: Int) -> Bool {
  any segment in @segments {
    come_within(Segment { from: point, to: point }, segment, gap)
  }
}

spec fn Trace.passes_both_ends(self, segment: Segment, gap: Int) -> Bool {
  @passes(segment.from, gap) and @passes(segment.to, gap)
}

spec fn are_one_end(a: Point, b: Point) -> Bool { -5 <= a.x - b.x <= 5 and -5 <= a.y - b.y <= 5 }

// The line has an end at `joint`, and keeps close to `other` from there to its segment `at`.
spec fn Trace.follows(self, other: Trace, joint: Point, at: Int) -> Bool {
  (are_one_end(joint, @start) and every k in 0..at { other.passes_both_ends(@segments[k], 20) })
    or (are_one_end(joint, @end)
      and every k in at + 1..@segments.size { other.passes_both_ends(@segments[k], 20) })
}

spec fn are_beside_shared_end(first: Trace, second: Trace, i: Int, j: Int) -> Bool {
  opaque

  (first.follows(second, first.start, i) and second.follows(first, first.start, j))
    or (first.follows(second, first.end, i) and second.follows(first, first.end, j))
}

spec fn Trace.doubles(self, other: Trace) -> Bool {
  not are_one_end(@start, @end)
    and every segment in @segments { other.passes_both_ends(segment, 5) }
}

pub spec fn are_clear(first: Trace, second: Trace) -> Bool {
  opaque

  not first.doubles(second) and not second.doubles(first) and every i, a in first.segments {
    every j, b in second.segments {
      if come_within(a, b, 5) { are_beside_shared_end(first, second, i, j) }
    }
  }
}
