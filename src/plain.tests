// A plain model of how ropes curve and where they cross. It shares no code with the solver, or with
// the test for crossings.
import math { pi }
import vectors { vec2 }
import ./cable { Cable, Vector }

// The drag on one metre of cable that points along `tangent`, as textbooks give it.
pub fn drag(cable: Cable, water: Vector, tangent: Vector) -> Vector {
  along = tangent.scale(water.dot(tangent))
  across = water - along
  across.scale(0.5 * 1025.0 * cable.normal_drag * cable.diameter * across.length())
    + along.scale(0.5 * 1025.0 * cable.skin_drag * pi * cable.diameter * along.length())
}

// The points of a rope that starts at the origin with `first_pull`, by the midpoint rule. The steps
// are shortest at the start.
pub fn walk(cable: Cable, water: Vector, length: F64, first_pull: Vector) -> List<Vector> {
  var at = vec2(0.0, 0.0), pull = first_pull, points: List<Vector> = [at]
  for index in 0..1000 {
    step = length * F64(2 * index + 1) / 1e6
    midway = pull - drag(cable, water, pull.normalize_or_zero()).scale(step / 2.0)
    at += midway.normalize_or_zero().scale(step) + midway.scale(step / cable.stiffness)
    pull -= drag(cable, water, midway.normalize_or_zero()).scale(step)
    points.push(at)
  }

  points
}

// The curve of a rope between two places. The search for its pull at `from` starts at `guess`.
pub fn curve(
  cable: Cable,
  water: Vector,
  length: F64,
  from: Vector,
  to: Vector,
  guess: Vector,
) -> List<Vector> {
  var pull = guess
  for _ in 0..10 {
    points = walk(cable, water, length, pull)
    miss = to - from - points[1000]
    if miss.length() < 1e-5 { return points.map(point => from + point) }
    per_x = walk(cable, water, length, pull + vec2(0.01, 0.0))[1000] - points[1000]
    per_y = walk(cable, water, length, pull + vec2(0.0, 0.01))[1000] - points[1000]
    pull += vec2(miss.cross(per_y), per_x.cross(miss)).scale(0.01 / per_x.cross(per_y))
  }

  panic("the rope doesn't reach its far end")
}

// A place on one curve, and how far astern of another it is. That's negative if it's ahead.
pub data Separation { at: Vector, astern: F64 }

// Drag never turns a rope back across the flow, so a line along the flow meets it only once. This
// compares each point of `first` with the piece of `second` that's on the same such line.
pub fn separations_from(first: [Vector], second: [Vector], water: Vector) -> List<Separation> {
  other = second.sorted_by(point => water.cross(point))
  first.filter_map(at => {
    next = other.partition_point(point => water.cross(point) < water.cross(at))
    if next == 0 or next == other.size { return none }
    heading = (other[next] - other[next - 1]).normalize_or_zero()
    Separation { at, astern: (at - other[next]).cross(heading) }
  })
}

// The same, for the points of both curves. They cross just if `first` is astern of `second` in some
// places and ahead of it in others.
pub fn separations(first: [Vector], second: [Vector], water: Vector) -> List<Separation> {
  separations_from(first, second, water)
    + separations_from(second, first, water)
      .map(found => Separation { ..found, astern: -found.astern })
}

// How far the curves would have to move to be clear of each other. It's 0 if they don't cross.
pub fn overlap(found: [Separation]) -> F64 {
  var astern = 0.0, ahead = 0.0
  for separation in found {
    astern = max(astern, separation.astern)
    ahead = max(ahead, -separation.astern)
  }

  min(astern, ahead)
}
