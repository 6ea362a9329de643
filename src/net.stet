// A rig at one speed, reduced to what its balance depends on.
import graph
import vectors { vec2 }
import ./cable { Cable, Flow, Station, Vector }
import ./linear { Matrix }
import ./rig { Rig, Rope, Streamer }

// A rope that's no longer than this, in metres, is only a tie. Its two joints are really one.
const max_tie = 0.01

// A rope, whose length needn't be a whole number of marks. It's followed from `from`, which needn't
// be the end that the engineer calls that.
pub data Span { from: Size, to: Size, cable: Cable, length: F64 }

pub data Net {
  flow: Flow,
  fixed_at: List<Vector?>,  // One for each joint.
  loads: List<Vector>,      // The force on each joint from all but its ropes.
  spans: List<Span>,
}

// Where each joint is, and the pull at the start of each rope.
pub data Pose { places: List<Vector>, pulls: List<Vector> }

// A free streamer trails straight along the flow, so its head only feels this much drag.
pub fn head_tension(streamer: Streamer, flow: Flow) -> F64 {
  streamer.cable.trailing_drag(flow) * streamer.length + tail_tension(streamer, flow)
}

pub fn tail_tension(streamer: Streamer, flow: Flow) -> F64 {
  flow.pressure * streamer.tail_drag_area
}

pub fn Net.of(rig: Rig, lengths: [F64], speed: F64) -> Net {
  require lengths.size == rig.ropes.size

  // Each span is its own rope, between that rope's two joints.
  claim result.spans.size == rig.ropes.size and every at, span in result.spans {
    rope = rig.ropes[at]
    identical(span.cable, rope.cable)
      and identical(span.length, lengths[at])
      and ((span.from, span.to) == (rope.from, rope.to)
        or (span.from, span.to) == (rope.to, rope.from))
  }

  // It's at the speed that was asked about, in the rig's own current, and from its own tow points.
  claim identical(result.flow, Flow.of(speed, rig.survey.cross_current))
  claim result.fixed_at.size == rig.joints.size
    and every at, joint in rig.joints { identical(result.fixed_at[at], joint.fixed_at) }

  flow = rig.flow_at(speed)
  spans = List.filled_by(rig.ropes.size, at => Span.of(rig.ropes[at], lengths[at]))
  Net { flow, fixed_at: fixed_places(rig), loads: joint_loads(rig, flow), spans }
}

fn fixed_places(rig: Rig) -> List<Vector?> { rig.joints.map(joint => joint.fixed_at) }

fn joint_loads(rig: Rig, flow: Flow) -> List<Vector> {
  var loads = rig.joints.map(joint => {
    areas = flow.direction.scale(joint.drag_area) + flow.across().scale(joint.lift_area)
    areas.scale(flow.pressure)
  })

  for streamer in rig.streamers {
    loads[streamer.head] += flow.direction.scale(head_tension(streamer, flow))
  }

  loads
}

// A number for each joint. Two joints have the same one just if they're tied together, by being
// part of the ship or by ties.
pub fn Net.knots(self) -> List<Size> {
  var groups = graph.UnionFind.new()
  ship = @fixed_at.size
  for joint, fixed_at in @fixed_at {
    if fixed_at is not none { _ = groups.union(joint, ship) }
  }

  for span in @spans {
    if span.length <= max_tie { _ = groups.union(span.from, span.to) }
  }

  List.filled_by(@fixed_at.size, joint => groups.find(joint))
}

pub fn Net.typical_load(self) -> F64 { @loads.sum(load => load.length()) / F64(@spans.size) }

// A loose rope leaves the ship almost along the flow, and bends near its after end. Followed from
// the ship, where it ends up is far too sensitive to its first pull. Tow points are the first
// joints and streamers' heads are the last, so the later joint is usually the better start.
fn Span.of(rope: Rope, length: F64) -> Span {
  Span { from: max(rope.from, rope.to), to: min(rope.from, rope.to), cable: rope.cable, length }
}

pub fn Span.chord(self, places: [Vector]) -> Vector { places[@to] - places[@from] }

// The far end of a rope that starts at the origin with this pull.
pub fn Span.far_end(self, flow: Flow, pull: Vector) -> Station {
  @cable.follow(flow, @length, Station { at: vec2(0.0, 0.0), pull }, _ => {})
}

// Every station that's worked out along a rope, from its start to its far end.
pub fn Net.stations(self, pose: Pose, rope: Size) -> List<Station> {
  claim result.size > 0
    and identical(result[0].at, pose.places[@spans[rope].from])
    and identical(result[0].pull, pose.pulls[rope])

  span = @spans[rope]
  start = Station { at: pose.places[span.from], pull: pose.pulls[rope] }
  var stations: List<Station> = [start]
  _ = span.cable.follow(@flow, span.length, start, station => stations.push(station))
  stations
}

// A force that depends linearly on a change in a rope's chord.
pub data Spring { base: Vector, per_x: Vector, per_y: Vector }

pub fn Spring.force(self, change: Vector) -> Vector {
  @base + @per_x.scale(change.x) + @per_y.scale(change.y)
}

// Stands in for a rope, by giving the pull at each of its ends.
pub data Springs { start: Spring, end: Spring }

// Returns the pose in which the net would balance if its ropes were these springs, whose changes
// are measured from `places`.
//
// This solves for how far the joints move, and not for where they end up. A stiff rope would turn
// the rounding in a whole position into forces that never cancel.
pub fn Net.balance(self, springs: [Springs], places: [Vector]) -> Pose? {
  require springs.size == @spans.size, places.size == @loads.size

  // Joint j has the rows and columns 2j and 2j + 1. A tow point's rows only say that it stays put.
  var matrix = Matrix.zero(2 * places.size), right = List<F64>()
  for joint, fixed_at in @fixed_at {
    if fixed_at is none {
      right.extend([-@loads[joint].x, -@loads[joint].y])
    } else {
      add_block(edit matrix, joint, joint, vec2(1.0, 0.0), vec2(0.0, 1.0))
      right.extend([0.0, 0.0])
    }
  }

  for index, span in @spans {
    ends = [(span.from, springs[index].start, 1.0), (span.to, springs[index].end, -1.0)]
    for (joint, spring, sign) in ends {
      if @fixed_at[joint] is not none { continue }
      for (other, factor) in [(span.to, sign), (span.from, -sign)] {
        if @fixed_at[other] is not none { continue }
        add_block(edit matrix, joint, other, spring.per_x.scale(factor), spring.per_y.scale(factor))
      }

      right[2 * joint] -= sign * spring.base.x
      right[2 * joint + 1] -= sign * spring.base.y
    }
  }

  answer = try matrix.solve(right)
  moves = List.filled_by(places.size, joint => vec2(answer[2 * joint], answer[2 * joint + 1]))
  Pose {
    places: List.filled_by(places.size, joint => places[joint] + moves[joint]),
    pulls: List.filled_by(@spans.size, at => springs[at].start.force(@spans[at].chord(moves))),
  }
}

fn add_block(edit matrix: Matrix, row: Size, column: Size, per_x: Vector, per_y: Vector) {
  matrix.add(2 * row, 2 * column, per_x.x)
  matrix.add(2 * row + 1, 2 * column, per_x.y)
  matrix.add(2 * row, 2 * column + 1, per_y.x)
  matrix.add(2 * row + 1, 2 * column + 1, per_y.y)
}
