// The curves and tensions of a steady rig.
import vectors { vec2 }
import ./cable { Cable, Flow, Station, Vector }
import ./crossing { Knot, Trace }
import ./net { Net, Pose, Span, head_tension }
import ./rig { Rig, Streamer, Survey }
import ./statics

// How far the straight segments of a trace may be from the curve that they stand for, in metres.
const max_stray = 0.0005

// A rope or a streamer, as it lies. It curves between the points of its path, which may be tens of
// metres apart.
pub data Line {
  path: List<Vector>,
  headings: List<Vector>,  // A unit vector along the line, for each point of the path.
  knots: (Knot, Knot),     // What the path's first and last points are made fast to.
  least_tension: F64,
  most_tension: F64,
}

pub data Shape {
  places: List<Vector>,  // These four lists are in the rig's own order.
  ropes: List<Line>,
  streamers: List<Line>,

  // How far each streamer is to starboard, measured square to the flow. Streamers are parallel, so
  // two are as far apart as their offsets all along their length.
  offsets: List<F64>,
  towing_force: Vector,  // The pull of all the gear on the ship.
}

// Returns none if no steady shape was found.
pub fn solve(rig: Rig, speed: F64) -> Shape? {
  net = Net.of(rig, rig.lengths(), speed)
  Shape.of(rig, net, try statics.settle(net))
}

pub proof fn either_end_gives_same_shape(given: Rig, exchanged: Rig, speed: F64) {
  require given.is_same_but_for_ends(exchanged)

  claim if solve(given, speed) returns first and solve(exchanged, speed) returns second {
    identical(first, second)
  }
}

pub fn Shape.of(rig: Rig, net: Net, pose: Pose) -> Shape {
  // No shape is ever made from a pose that's out of balance.
  proved require statics.is_steady(net, pose)

  claim result.ropes.size == net.spans.size and result.offsets.size == rig.streamers.size
  claim every at, line in result.ropes { line.has_extremes_of(net.stations(pose, at)) }
  claim every at, line in result.ropes { line.runs_through(net.stations(pose, at)) }

  // Each rope runs between its own two joints, and each streamer trails from its own head.
  claim identical(result.places, pose.places)
  claim every at, span in net.spans {
    result.ropes[at].runs_between(pose.places[span.from], pose.places[span.to])
  }

  claim result.streamers.size == rig.streamers.size and every at, streamer in rig.streamers {
    identical(result.streamers[at].path[0], pose.places[streamer.head])
      and identical(result.offsets[at], pose.places[streamer.head].dot(net.flow.across()))
  }

  // Each streamer's tension comes from its own figures.
  claim every at, streamer in rig.streamers {
    identical(result.streamers[at].most_tension, head_tension(streamer, net.flow))
  }

  // Each end has the knot of its own joint.
  claim if net.knots() returns knots {
    (every at, span in net.spans {
      result.ropes[at].knots == (Knot.joint(knots[span.from]), Knot.joint(knots[span.to]))
    })
      and every at, streamer in rig.streamers {
        result.streamers[at].knots == (Knot.joint(knots[streamer.head]), Knot.tail(streamer.head))
      }
  }

  knots = net.knots()
  var ropes = List<Line>(), towing_force = vec2(0.0, 0.0)
  for index, span in net.spans {
    pull = pose.pulls[index]
    tied_to = (Knot.joint(knots[span.from]), Knot.joint(knots[span.to]))
    ropes.push(rope_line(net.stations(pose, index), pose.places[span.to], tied_to))
    if net.fixed_at[span.from] is not none { towing_force += pull }
    if net.fixed_at[span.to] is not none { towing_force -= span.far_end(net.flow, pull).pull }
  }

  Shape {
    places: pose.places,
    ropes,
    streamers: rig.streamers.map(each => {
      streamer_line(each, net.flow, pose.places[each.head], :joint(knots[each.head]))
    }),
    offsets: rig.streamers.map(each => pose.places[each.head].dot(net.flow.across())),
    towing_force,
  }
}

// The line's least and most tension are each that of a station, and no station's is beyond them.
// If any station's is a NaN, so are both.
pub spec fn Line.has_extremes_of(self, stations: [Station]) -> Bool {
  if any station in stations { station.tension().is_nan() } {
    return @least_tension.is_nan() and @most_tension.is_nan()
  }

  (every station in stations { @least_tension <= station.tension() <= @most_tension })
    and (any station in stations { station.tension() == @least_tension })
    and any station in stations { station.tension() == @most_tension }
}

// The last station is only very close to the far joint, which takes its place.
pub spec fn Line.runs_through(self, stations: [Station]) -> Bool {
  @path.size == stations.size
    and every at in 0..@path.size - 1 { identical(@path[at], stations[at].at) }
}

// Only a rope with no length has a path of one point.
pub spec fn Line.runs_between(self, start: Vector, end: Vector) -> Bool {
  @path.size > 0
    and (@path.size == 1 or identical(@path[0], start))
    and identical(@path[@path.size - 1], end)
}

fn rope_line(stations: [Station], end: Vector, knots: (Knot, Knot)) -> Line {
  require stations.size > 0

  claim result.has_extremes_of(stations) and result.runs_through(stations)

  // Lines that share a joint have to end at exactly the same point.
  var path = stations.map(station => station.at)
  path[path.size - 1] = end
  tensions = stations.map(station => station.tension())
  Line {
    path,
    headings: stations.map(station => station.pull.normalize_or_zero()),
    knots,
    least_tension: tensions.min() else panic("there are stations"),
    most_tension: tensions.max() else panic("there are stations"),
  }
}

fn streamer_line(streamer: Streamer, flow: Flow, head: Vector, knot: Knot) -> Line {
  least_tension = net.tail_tension(streamer, flow)
  most_tension = head_tension(streamer, flow)
  length = streamer.cable.stretched(streamer.length, (least_tension + most_tension) / 2.0)
  path: List<Vector> = [head, head + flow.direction.scale(length)]
  knots = (knot, Knot.tail(streamer.head))
  Line { path, headings: [flow.direction, flow.direction], knots, least_tension, most_tension }
}

// The line, drawn closely enough to test it for crossings. Returns none if it's out of reach.
pub fn Line.trace(self) -> Trace? {
  // It has the line's own ends, and passes through every point of its path.
  claim if result is some(trace) {
    trace.knots == @knots
      and trace.start.stands_for(@path[0])
      and trace.end.stands_for(@path[@path.size - 1])
      and every at in 1..@path.size {
        any segment in trace.segments { segment.to.stands_for(@path[at]) }
      }
  }

  // This comes first, since the number of points grows with the size of the line.
  if not @path.all(crossing.is_in_reach) { return none }

  var points: List<Vector> = [@path[0]]
  for at in 1..@path.size {
    invariant points.size > 0
      and identical(points[0], @path[0])
      and identical(points[points.size - 1], @path[at - 1])
    invariant every done in 1..at {
      any index in 1..points.size { identical(points[index], @path[done]) }
    }

    add_curve(edit points, @path[at - 1], @headings[at - 1], @path[at], @headings[at])
  }

  Trace.of(points, @knots)
}

// Adds the points after `from` on the cubic that has these ends and headings, as many as it takes
// for straight segments to follow it.
fn add_curve(
  edit points: List<Vector>,
  from: Vector,
  leaving: Vector,
  to: Vector,
  arriving: Vector,
) {
  claim points.size > old points.size and identical(points[points.size - 1], to)
  claim every at, point in old points { identical(points[at], point) }

  chord = to - from
  first_bow = leaving.scale(chord.length()) - chord
  last_bow = chord - arriving.scale(chord.length())

  // The cubic's second derivative is largest at an end. A segment strays by at most an eighth of
  // that, over the square of the number of segments.
  at_start = (first_bow.scale(4.0) - last_bow.scale(2.0)).length()
  at_end = (last_bow.scale(4.0) - first_bow.scale(2.0)).length()
  needed = (max(at_start, at_end) / 8.0 / max_stray).sqrt()
  count = needed.ceil().to_int() else panic("the ends are within reach")
  for part in 1..count {
    share = F64(part) / F64(count)
    bow = first_bow.mix(last_bow, share).scale(share * (1.0 - share))
    points.push(from.mix(to, share) + bow)
  }

  points.push(to)
}

// The most tension on the line, as a percentage of its cable's working load.
pub fn Line.load(self, cable: Cable) -> F64 { 100.0 * @most_tension / cable.working_load }

// The distance along the line, as it lies.
pub fn Line.length(self) -> F64 {
  var length = 0.0
  for at in 1..@path.size { length += (@path[at] - @path[at - 1]).length() }
  length
}

// The distance between a line's ends, as a share of the distance along it. It's 1 if it's straight.
pub fn Line.straightness(self) -> F64 { (@path[@path.size - 1] - @path[0]).length() / @length() }

// A rope's path may run either way. This is the way that leads from `joint`, which is at one end.
pub fn Shape.path_from(self, joint: Size, rope: Size) -> List<Vector> {
  path = @ropes[rope].path
  if path[0] == @places[joint] { path } else { path.reversed() }
}

// The direction in which a rope leaves `joint`, which is at one end.
pub fn Shape.heading_from(self, joint: Size, rope: Size) -> Vector {
  line = @ropes[rope]
  if line.path[0] == @places[joint] { line.headings[0] } else { -line.headings[line.path.size - 1] }
}

// The distance from each streamer to the next.
pub fn Shape.gaps(self) -> List<F64> {
  claim result.size == @offsets.size - 1
  claim every at, gap in result { identical(gap, @offsets[at + 1] - @offsets[at]) }

  List.filled_by(@offsets.size - 1, at => @offsets[at + 1] - @offsets[at])
}

// How far the gap to port of a streamer is from `spacing`, whether it's too wide or too narrow.
pub spec fn Shape.gap_error(self, streamer: Int, spacing: F64) -> F64 {
  (@offsets[streamer] - @offsets[streamer - 1] - spacing).abs()
}

pub spec fn Shape.has_even_gaps(self, survey: Survey) -> Bool {
  every at in 1..@offsets.size { @gap_error(at, survey.spacing) <= survey.spacing_tolerance }
}

// The most by which a gap differs from `spacing`.
pub fn Shape.spacing_error(self, spacing: F64) -> F64 {
  // It's the error of one of the gaps, and no other gap's is larger. A NaN is never hidden.
  claim result.is_nan() == any at in 1..@offsets.size { @gap_error(at, spacing).is_nan() }
  claim if @offsets.size >= 2 and not result.is_nan() {
    (any at in 1..@offsets.size { @gap_error(at, spacing) == result })
      and every at in 1..@offsets.size { @gap_error(at, spacing) <= result }
  }

  var worst = 0.0
  for done, gap in @gaps() {
    invariant if done == 0 {
      worst == 0.0
    } else if not worst.is_nan() {
      (any at in 1..done + 1 { @gap_error(at, spacing) == worst })
        and every at in 1..done + 1 { @gap_error(at, spacing) <= worst }
    }

    prove identical(@gap_error(done + 1, spacing), (gap - spacing).abs())
    worst = max(worst, (gap - spacing).abs())
  }

  worst
}

pub fn Shape.is_even(self, survey: Survey) -> Bool {
  claim if @offsets.size >= 2 { result == @has_even_gaps(survey) }

  @spacing_error(survey.spacing) <= survey.spacing_tolerance
}
