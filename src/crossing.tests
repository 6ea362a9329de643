import vectors { vec2 }

// Unless a test says otherwise, any ends that are in one place are tied together.
const one_knot = (Knot.joint(0), Knot.joint(0))

fn trace(points: [(F64, F64)], knots: (Knot, Knot) = one_knot) -> Trace {
  Trace.of(points.map(((x, y)) => vec2(x, y)), knots) else panic("it's within reach")
}

test "lines cross if they pass through each other, or only touch" {
  straight = trace([(0.0, 0.0), (10.0, 0.0)])
  expect lines_cross(straight, trace([(5.0, -1.0), (5.0, 1.0)]))
  expect lines_cross(straight, trace([(5.0, 0.0), (5.0, 1.0)]))
  expect lines_cross(straight, trace([(8.0, 0.0), (12.0, 0.0)]))
  expect lines_cross(straight, trace([(5.0, 0.005), (5.0, 1.0)]))
  expect not lines_cross(straight, trace([(5.0, 0.006), (5.0, 1.0)]))
  expect not lines_cross(straight, trace([(11.0, 0.0), (12.0, 0.0)]))
}

test "lines may share a joint, but may not cross further on" {
  straight = trace([(0.0, 0.0), (5.0, 0.0), (10.0, 0.0)])
  expect not lines_cross(straight, trace([(0.0, 0.0), (5.0, 1.0), (10.0, 1.0)]))
  expect not lines_cross(straight, trace([(10.0, 0.0), (5.0, 1.0), (0.0, 0.0)]))
  expect lines_cross(straight, trace([(0.0, 0.0), (4.0, 1.0), (10.0, -1.0)]))
  expect lines_cross(straight, trace([(0.0, 0.0), (2.0, 1.0), (5.0, 0.0), (10.0, 1.0)]))
}

test "ends that are in one place are only shared if they're tied together" {
  straight = trace([(0.0, 0.0), (10.0, 0.0)], (:joint(1), :joint(2)))
  (knot, crosses) = each((Knot.joint(2), false), (Knot.joint(3), true), (Knot.tail(2), true))
  other = trace([(10.0, each(0.0, 0.005)), (10.0, 5.0)], (knot, :joint(4)))
  expect lines_cross(straight, other) == crosses and lines_cross(other, straight) == crosses
}

test "lines may leave a shared end side by side, but may not overlap by 5 cm" {
  var straight: List<(F64, F64)> = [(0.0, 0.0), (5.0, 0.0), (10.0, 0.0)]
  (offset, crosses) = each((0.001, false), (0.0, false), (-0.01, false), (-0.05, true))
  var other: List<(F64, F64)> = [(0.0, 0.0), (0.2, offset), (5.0, offset), (10.0, 1.0)]
  if each(false, true) { straight.reverse() }
  if each(false, true) { other.reverse() }
  expect lines_cross(trace(straight), trace(other)) == crosses
  expect lines_cross(trace(other), trace(straight)) == crosses
}

type Heights = List<Height> where 1 <= it.size <= 12
type Height = Int where -40 <= it <= 40

// A line that runs 10 m from the origin, with corners at these heights in millimetres.
fn zigzag(heights: [Height]) -> List<(F64, F64)> {
  corners = List.filled_by(heights.size, at => {
    (10.0 * F64(at + 1) / F64(heights.size), F64(heights[at]) / 1000.0)
  })

  [(0.0, 0.0)] + corners
}

fn height_at(line: [(F64, F64)], x: F64) -> F64 {
  next = line.find_where(corner => corner.0 > x) else return line[line.size - 1].1
  (from, to) = (line[next - 1], line[next])
  from.1 + (to.1 - from.1) * (x - from.0) / (to.0 - from.0)
}

// The proof only measures from corners, and this measures at each centimetre. Every slope is
// gentle, so a difference in height is nearly the distance between the lines.
test "lines from a shared end are found to cross if they get 3 cm apart and then change sides" (
  first_heights: Heights,
  second_heights: Heights,
  is_reversed: [Bool; 2],
) {
  // They end 10 cm apart, since they could meet again at a second shared end.
  var first = zigzag(first_heights) + [(11.0, 0.05)]
  var second = zigzag(second_heights) + [(11.0, -0.05)]
  var has_been_above = false, has_been_below = false, crosses = false
  for centimetres in 0..=1100 {
    x = F64(centimetres) / 100.0
    above = height_at(first, x) - height_at(second, x)
    if (has_been_above and above <= 0.0) or (has_been_below and above >= 0.0) { crosses = true }
    if above >= 0.03 { has_been_above = true }
    if above <= -0.03 { has_been_below = true }
  }

  if is_reversed[0] { first.reverse() }
  if is_reversed[1] { second.reverse() }
  if crosses { expect lines_cross(trace(first), trace(second)) }
}

test "lines that share no end may not overlap at all" {
  straight = trace([(0.0, 0.0), (10.0, 0.0)])
  expect lines_cross(straight, trace([(0.0, -0.01), (5.0, 0.01), (10.0, 1.0)]))
}

test "a line may not lie on top of another all the way" {
  straight = trace([(0.0, 0.0), (5.0, 0.0), (10.0, 0.0)])
  other = trace([(0.0, 0.0), (each(4.0, 10.0, 20.0), 0.0)])
  expect lines_cross(straight, straight) and lines_cross(straight, other)
}

test "a path has to be within reach" {
  expect Trace.of([vec2(0.0, 0.0), vec2(each(1_000_001.0, F64.nan()), 0.0)], one_knot) is none
  expect lines_cross(trace([(-1e6, -1e6), (1e6, 1e6)]), trace([(-1e6, 1e6), (1e6, -1e6)]))
}

// Every point that's a whole number of 120ths along the segment. On a grid of 3 by 3, segments can
// only meet at such a point, as no determinant there is 7 or above 8.
fn points_along(segment: Segment) -> Set<(Int, Int)> {
  Set.of(
    List.filled_by(
      121,
      part => (
        (120 - part) * segment.from.x + part * segment.to.x,
        (120 - part) * segment.from.y + part * segment.to.y,
      ),
    )
  )
}

test "on a small grid, segments touch just when they have a point in common" {
  points = List.filled_by(9, at => Point { x: at % 3, y: at / 3 })
  segments = points.flat_map(from => points.map(to => Segment { from, to }))
  for a in segments {
    for b in segments {
      expect segments_touch(a, b, 0) == points_along(a).has_any(points_along(b))
    }
  }
}

test "a trace joins its places in order, each to the nearest millimetre" {
  drawn = trace([(0.0004, -0.0006), (1.2344, 5.0), (-1e6, 1e6)])
  (start, middle) = (Point { x: 0, y: -1 }, Point { x: 1234, y: 5000 })
  end = Point { x: -1_000_000_000, y: 1_000_000_000 }
  expect drawn.start == start and drawn.end == end
  expect drawn.segments == [Segment { from: start, to: middle }, Segment { from: middle, to: end }]
}
