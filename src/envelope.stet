// How a rig does at each point of its envelope. Nothing between the points is tried.
import ./approval { Verdict, assess }
import ./rig { Envelope, Point, Rig }
import ./shape { Shape }
import ./speeds { knots }

pub data Figures {
  spacing_error: F64,
  is_even: Bool,
  most_load: F64,  // The highest on any rope or streamer, as a percentage of its working load.
}

// Only a point that's approved has figures.
pub data Outcome { point: Point, figures: Figures? }

pub fn Outcome.is_approved(self) -> Bool { @figures is not none }

pub fn Outcome.holds(self) -> Bool { @figures is some(figures) and figures.is_even }

pub spec fn has_point(rig: Rig, point: Point) -> Bool {
  rig.survey.envelope is some(envelope)
    and envelope.low.speed <= point.speed <= envelope.high.speed
    and envelope.low.current <= point.current <= envelope.high.current
}

spec fn comes_before(first: Point, second: Point) -> Bool {
  first.current < second.current or (first.current == second.current and first.speed < second.speed)
}

// A rig with no envelope has no points.
pub fn points(rig: Rig) -> List<Point> {
  // Each is listed once, by current and then speed.
  claim every point: Point { result.has(point) == has_point(rig, point) }
  claim every i, later in result {
    every j in 0..i { comes_before(result[j], later) }
  }

  envelope = rig.survey.envelope else return []
  var found = List<Point>()
  for current in envelope.low.current..=envelope.high.current {
    for speed in envelope.low.speed..=envelope.high.speed {
      invariant every point: Point {
        found.has(point)
          == (has_point(rig, point) and comes_before(point, Point { speed, current }))
      }

      found.push(Point { speed, current })
    }
  }

  found
}

// The rig as it's judged at one of its points: at that speed and current, by the envelope's
// tolerance.
pub fn rig_at(rig: Rig, point: Point) -> Rig {
  claim identical(result, Rig { ..rig, survey: result.survey })
  claim rig.survey.envelope is some(envelope)
    and identical(result.survey.speed, F64(point.speed) / 10.0)
    and identical(result.survey.cross_current, F64(point.current) / 10.0)
    and identical(result.survey.spacing, rig.survey.spacing)
    and identical(result.survey.spacing_tolerance, envelope.spacing_tolerance)

  envelope = rig.survey.envelope else panic("only an envelope has points")
  var moved = copy rig
  moved.survey.speed = knots(point.speed)
  moved.survey.cross_current = knots(point.current)
  moved.survey.spacing_tolerance = envelope.spacing_tolerance
  moved
}

pub spec fn is_approved_and_even(rig: Rig) -> Bool {
  assess(rig, rig.survey.speed) is :approved(shape) and shape.has_even_gaps(rig.survey)
}

pub spec fn holds_throughout(rig: Rig) -> Bool {
  every point: Point {
    if has_point(rig, point) { is_approved_and_even(rig_at(rig, point)) }
  }
}

pub spec fn holds_at_each(rig: Rig, among: [Point]) -> Bool {
  every point in among { is_approved_and_even(rig_at(rig, point)) }
}

pub fn outcome_at(rig: Rig, point: Point) -> Outcome {
  claim result.point == point
  claim match assess(rig_at(rig, point), knots(point.speed)) {
    :approved(shape) => result.figures is some(figures)
      and identical(figures.spacing_error, shape.spacing_error(rig.survey.spacing))
    else => result.figures is none
  }

  claim if rig.streamers.size >= 2 { result.holds() == is_approved_and_even(rig_at(rig, point)) }

  moved = rig_at(rig, point)
  :approved(shape) = assess(moved, moved.survey.speed) else return Outcome { point, figures: none }
  Outcome { point, figures: Figures.of(moved, shape) }
}

pub fn Figures.of(rig: Rig, shape: Shape) -> Figures {
  Figures {
    spacing_error: shape.spacing_error(rig.survey.spacing),
    is_even: shape.is_even(rig.survey),
    most_load: most_load(rig, shape),
  }
}

fn most_load(rig: Rig, shape: Shape) -> F64 {
  var most = 0.0
  for at, rope in rig.ropes { most = max(most, shape.ropes[at].load(rope.cable)) }
  for at, streamer in rig.streamers { most = max(most, shape.streamers[at].load(streamer.cable)) }
  most
}

pub fn judge(rig: Rig) -> List<Outcome> {
  // Every outcome holds if, and only if, every point is approved and even.
  claim if rig.streamers.size >= 2 {
    result.all(outcome => outcome.holds()) == holds_throughout(rig)
  }

  points(rig).map(point => outcome_at(rig, point))
}
