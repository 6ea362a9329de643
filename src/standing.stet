// The order in which one setting of the winches is better than another.
import parallel
import ./approval { assess }
import ./envelope { Outcome, holds_at_each, holds_throughout, is_approved_and_even, rig_at }
import ./rig { Point, Rig }

// The spacing error at the survey's speed, or none if that speed isn't approved.
pub fn approved_error(rig: Rig) -> F64? {
  claim match assess(rig, rig.survey.speed) {
    :approved(shape) => identical(result, some(shape.spacing_error(rig.survey.spacing)))
    else => result is none
  }

  claim if rig.survey.spacing.is_finite() and result is some(error) { not error.is_nan() }

  :approved(shape) = assess(rig, rig.survey.speed) else return none
  prove approval.is_in_order(shape)
  prove every at in 1..shape.offsets.size {
    if rig.survey.spacing.is_finite() { not shape.gap_error(at, rig.survey.spacing).is_nan() }
  } by {
    gap_is_a_number(shape.offsets[at - 1], shape.offsets[at], rig.survey.spacing)
  }

  shape.spacing_error(rig.survey.spacing)
}

proof fn gap_is_a_number(port: F64, starboard: F64, spacing: F64) {
  claim if port < starboard and spacing.is_finite() {
    not (starboard - port - spacing).abs().is_nan()
  }
}

spec fn count_unapproved(rig: Rig) -> Int {
  envelope.points(rig).count(point => approved_error(rig_at(rig, point)) is none)
}

// No spacing error is as large as this, at the ship's own speed and current or at an approved
// point.
spec fn errs_by_under(rig: Rig, limit: F64) -> Bool {
  (if approved_error(rig) is some(error) { error < limit })
    and every point in envelope.points(rig) {
      if approved_error(rig_at(rig, point)) is some(error) { error < limit }
    }
}

spec fn has_smaller_worst_error(before: Rig, after: Rig) -> Bool {
  (approved_error(before) is some(error) and errs_by_under(after, error))
    or any point in envelope.points(before) {
      approved_error(rig_at(before, point)) is some(error) and errs_by_under(after, error)
    }
}

pub spec fn is_improvement(before: Rig, after: Rig) -> Bool {
  error = approved_error(after) else return false
  given = approved_error(before) else return true
  if count_unapproved(after) != count_unapproved(before) {
    return count_unapproved(after) < count_unapproved(before)
  }

  was_even = given <= before.survey.spacing_tolerance
  is_even = error <= after.survey.spacing_tolerance
  if is_even != was_even { is_even } else { has_smaller_worst_error(before, after) }
}

// How a setting does. Only one that's approved at the ship's own speed and current has a standing.
pub data Standing {
  outcomes: List<Outcome>,
  unapproved: Int,
  is_even: Bool,     // This is at the ship's own speed and current.
  worst_error: F64,  // This covers those, and the approved points.
}

pub fn Standing.of(rig: Rig) -> Standing? {
  claim if rig.streamers.size >= 2 {
    (result is some(standing) and standing.works())
      == (is_approved_and_even(rig) and holds_throughout(rig))
  }

  claim if rig.survey.envelope is none and result is some(standing) { standing.outcomes.is_empty() }

  points = envelope.points(rig)
  prove holds_at_each(rig, points) == holds_throughout(rig)
  Standing.over(rig, points)
}

// The standing that it would have if these were all of its envelope's points.
pub fn Standing.over(rig: Rig, points: [Point]) -> Standing? {
  claim (result is none) == (approved_error(rig) is none)
  claim if result is some(standing) and approved_error(rig) is some(own) {
    standing.is_even == (own <= rig.survey.spacing_tolerance)
  }

  claim if result is some(standing) {
    standing.unapproved == points.count(point => approved_error(rig_at(rig, point)) is none)
  }

  claim if result is some(standing) { standing.outcomes.size == points.size }
  claim if rig.streamers.size >= 2 and result is some(standing) {
    standing.works() == (is_approved_and_even(rig) and holds_at_each(rig, points))
  }

  // The worst error is one of the errors, and no other is larger.
  claim if rig.survey.spacing.is_finite() and result is some(standing) {
    not standing.worst_error.is_nan()
  }

  claim if result is some(standing) and not standing.worst_error.is_nan() {
    approved_error(rig) is some(own) and own <= standing.worst_error and every point in points {
      if approved_error(rig_at(rig, point)) is some(error) { error <= standing.worst_error }
    }
  }

  claim if result is some(standing) and not standing.worst_error.is_nan() {
    approved_error(rig) == standing.worst_error
      or any point in points { approved_error(rig_at(rig, point)) == standing.worst_error }
  }

  Standing.with_own_error(rig, points, try approved_error(rig))
}

fn Standing.with_own_error(rig: Rig, points: [Point], own_error: F64) -> Standing {
  claim result.worst_error.is_nan()
    == (own_error.is_nan() or any point in points {
      approved_error(rig_at(rig, point)) is some(error) and error.is_nan()
    })

  claim if not result.worst_error.is_nan() {
    own_error <= result.worst_error and every point in points {
      if approved_error(rig_at(rig, point)) is some(error) { error <= result.worst_error }
    }
  }

  claim if not result.worst_error.is_nan() {
    own_error == result.worst_error
      or any point in points { approved_error(rig_at(rig, point)) == result.worst_error }
  }

  outcomes = parallel.map(points, point => envelope.outcome_at(rig, point))
  Standing.from_outcomes(rig, own_error, outcomes)
}

pub fn Standing.from_outcomes(rig: Rig, own_error: F64, take outcomes: List<Outcome>) -> Standing {
  Standing {
    unapproved: outcomes.count(outcome => not outcome.is_approved()),
    is_even: own_error <= rig.survey.spacing_tolerance,
    worst_error: worst_error(own_error, outcomes),
    outcomes,
  }
}

fn worst_error(own_error: F64, outcomes: [Outcome]) -> F64 {
  claim result.is_nan()
    == (own_error.is_nan() or any outcome in outcomes {
      outcome.figures is some(figures) and figures.spacing_error.is_nan()
    })

  claim if not result.is_nan() {
    own_error <= result and every outcome in outcomes {
      if outcome.figures is some(figures) { figures.spacing_error <= result }
    }
  }

  claim if not result.is_nan() {
    own_error == result or any outcome in outcomes {
      outcome.figures is some(figures) and figures.spacing_error == result
    }
  }

  var worst = own_error
  for outcome in outcomes {
    if outcome.figures is some(figures) { worst = max(worst, figures.spacing_error) }
  }

  worst
}

pub fn Standing.works(self) -> Bool { @is_even and @outcomes.all(outcome => outcome.holds()) }

pub fn Standing.beats(self, other: Standing) -> Bool {
  if @unapproved != other.unapproved { return @unapproved < other.unapproved }
  if @is_even != other.is_even { return @is_even }
  @worst_error < other.worst_error
}

// Returns true if `rig` is approved at the ship's own speed and current, and `other` is no better
// by the owner's order.
pub fn may_replace(rig: Rig, other: Rig) -> Bool {
  claim if result { approved_error(rig) is not none }
  claim if not result and approved_error(rig) is not none { is_improvement(rig, other) }
  claim if rig.survey.spacing.is_finite()
      and other.survey.spacing.is_finite()
      and is_improvement(rig, other) {
    not result
  }

  proof beating_is_improving(rig, other)
  proof improving_is_beating(rig, other)
  mine = Standing.of(rig) else return false
  not (Standing.of(other) is some(theirs) and theirs.beats(mine))
}

// A standing that beats another belongs to a setting that's better by the owner's order.
pub proof fn beating_is_improving(before: Rig, after: Rig) {
  claim if Standing.of(after) is some(now) and Standing.of(before) returns given {
    if (if given is some(first) { now.beats(first) }) { is_improvement(before, after) }
  }
}

proof fn improving_is_beating(before: Rig, after: Rig) {
  claim if Standing.of(before) is some(first) and Standing.of(after) is some(now) {
    if before.survey.spacing.is_finite()
        and after.survey.spacing.is_finite()
        and is_improvement(before, after) {
      now.beats(first)
    }
  }
}
