import vectors { vec2 }

fn trace(points: [(F64, F64)]) -> Trace {
  Trace.of(points.map(((x, y)) => vec2(x, y))) else panic("it's within reach")
}

test "lines cross if they pass through each other, or only touch" {
  straight = trace([(0.0, 0.0), (10.0, 0.0)])
  expect lines_cross(straight, trace([(5.0, -1.0), (5.0, 1.0)]))
  expect lines_cross(straight, trace([(5.0, 0.0), (5.0, 1.0)]))
  expect lines_cross(straight, trace([(8.0, 0.0), (12.0, 0.0)]))
  expect not lines_cross(straight, trace([(5.0, 0.001), (5.0, 1.0)]))
  expect not lines_cross(straight, trace([(11.0, 0.0), (12.0, 0.0)]))
}

test "lines may share a joint, but may not cross further on" {
  straight = trace([(0.0, 0.0), (5.0, 0.0), (10.0, 0.0)])
  expect not lines_cross(straight, trace([(0.0, 0.0), (5.0, 1.0), (10.0, 1.0)]))
  expect not lines_cross(straight, trace([(10.0, 0.0), (5.0, 1.0), (0.0, 0.0)]))
  expect lines_cross(straight, trace([(0.0, 0.0), (4.0, 1.0), (10.0, -1.0)]))
  expect lines_cross(straight, trace([(0.0, 0.0), (5.0, 0.0), (10.0, 1.0)]))
  expect lines_cross(straight, straight)
}

test "a path has to be within reach" {
  expect Trace.of([vec2(0.0, 0.0), vec2(each(1_000_001.0, F64.nan()), 0.0)]) is none
  expect lines_cross(trace([(-1e6, -1e6), (1e6, 1e6)]), trace([(-1e6, 1e6), (1e6, -1e6)]))
}

// Every point that's a whole number of 120ths along the segment. On a grid of 3 by 3, segments can
// only meet at such a point, as no determinant there is 7 or above 8.
fn points_along(segment: Segment) -> Set<(Int, Int)> {
  Set.of(
    List.filled_by(
      121,
      part => (
        (120 - part) * segment.from.x + part * segment.to.x,
        (120 - part) * segment.from.y + part * segment.to.y,
      ),
    )
  )
}

test "on a small grid, segments touch just when they have a point in common" {
  points = List.filled_by(9, at => Point { x: at % 3, y: at / 3 })
  segments = points.flat_map(from => points.map(to => Segment { from, to }))
  for a in segments {
    for b in segments {
      expect segments_touch(a, b) == points_along(a).has_any(points_along(b))
    }
  }
}
