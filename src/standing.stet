// The order in which one setting of the winches is better than another.
import ./approval { assess }
import ./envelope { Outcome, holds_at_each, holds_throughout, is_approved_and_even, rig_at }
import ./rig { Point, Rig }

// The spacing error at the survey's speed, or none if that speed isn't approved.
pub fn approved_error(rig: Rig) -> F64? {
  claim match assess(rig, rig.survey.speed) {
    :approved(shape) => identical(result, some(shape.spacing_error(rig.survey.spacing)))
    else => result is none
  }

  :approved(shape) = assess(rig, rig.survey.speed) else return none
  shape.spacing_error(rig.survey.spacing)
}

spec fn count_unapproved(rig: Rig) -> Int {
  envelope.points(rig).count(point => approved_error(rig_at(rig, point)) is none)
}

// No spacing error is as large as this, at the ship's own speed and current or at an approved
// point.
spec fn errs_by_under(rig: Rig, limit: F64) -> Bool {
  (if approved_error(rig) is some(error) { error < limit })
    and every point in envelope.points(rig) {
      if approved_error(rig_at(rig, point)) is some(error) { error < limit }
    }
}

spec fn has_smaller_worst_error(before: Rig, after: Rig) -> Bool {
  (approved_error(before) is some(error) and errs_by_under(after, error))
    or any point in envelope.points(before) {
      approved_error(rig_at(before, point)) is some(error) and errs_by_under(after, error)
    }
}

pub spec fn is_improvement(before: Rig, after: Rig) -> Bool {
  error = approved_error(after) else return false
  given = approved_error(before) else return true
  if count_unapproved(after) != count_unapproved(before) {
    return count_unapproved(after) < count_unapproved(before)
  }

  was_even = given <= before.survey.spacing_tolerance
  is_even = error <= after.survey.spacing_tolerance
  if is_even != was_even { is_even } else { has_smaller_worst_error(before, after) }
}

// How a setting does. In a search, only one that's approved at the ship's own speed and current has
// a standing.
pub data Standing {
  outcomes: List<Outcome>,
  unapproved: Int,
  is_even: Bool,     // This is at the ship's own speed and current.
  worst_error: F64,  // This covers those, and the approved points.
}

pub fn Standing.of(rig: Rig) -> Standing? {
  claim if rig.streamers.size >= 2 {
    (result is some(standing) and standing.works())
      == (is_approved_and_even(rig) and holds_throughout(rig))
  }

  claim if rig.survey.envelope is none and result is some(standing) { standing.outcomes.is_empty() }

  points = envelope.points(rig)
  prove holds_at_each(rig, points) == holds_throughout(rig)
  Standing.over(rig, points)
}

// The standing that it would have if these were all of its envelope's points.
pub fn Standing.over(rig: Rig, points: [Point]) -> Standing? {
  claim (result is none) == (approved_error(rig) is none)
  claim if result is some(standing) and approved_error(rig) is some(own) {
    standing.is_even == (own <= rig.survey.spacing_tolerance)
  }

  claim if result is some(standing) {
    standing.unapproved == points.count(point => approved_error(rig_at(rig, point)) is none)
  }

  claim if result is some(standing) { standing.outcomes.size == points.size }
  claim if rig.streamers.size >= 2 and result is some(standing) {
    standing.works() == (is_approved_and_even(rig) and holds_at_each(rig, points))
  }

  // The worst error is one of the errors, and no other is larger.
  claim if result is some(standing) and not standing.worst_error.is_nan() {
    approved_error(rig) is some(own) and own <= standing.worst_error and every point in points {
      if approved_error(rig_at(rig, point)) is some(error) { error <= standing.worst_error }
    }
  }

  claim if result is some(standing) and not standing.worst_error.is_nan() {
    approved_error(rig) == standing.worst_error
      or any point in points { approved_error(rig_at(rig, point)) == standing.worst_error }
  }

  Standing.with_own_error(rig, points, try approved_error(rig))
}

fn Standing.with_own_error(rig: Rig, points: [Point], own_error: F64) -> Standing {
  outcomes = points.map(point => envelope.outcome_at(rig, point))
  var worst_error = own_error
  for outcome in outcomes {
    if outcome.figures is some(figures) { worst_error = max(worst_error, figures.spacing_error) }
  }

  Standing {
    unapproved: outcomes.count(outcome => not outcome.is_approved()),
    is_even: own_error <= rig.survey.spacing_tolerance,
    worst_error,
    outcomes,
  }
}

pub fn Standing.works(self) -> Bool { @is_even and @outcomes.all(outcome => outcome.holds()) }

pub fn Standing.beats(self, other: Standing) -> Bool {
  if @unapproved != other.unapproved { return @unapproved < other.unapproved }
  if @is_even != other.is_even { return @is_even }
  @worst_error < other.worst_error
}

// The spacing error at the survey's speed, approved or not. A shape with no figures is as far out
// as can be.
fn any_error(rig: Rig) -> F64 {
  match assess(rig, rig.survey.speed) {
    :approved(shape) | :strained(shape, _) => shape.spacing_error(rig.survey.spacing)
    :unsolved | :rejected(_, _) => F64.infinity()
  }
}

// Compares any two settings by the owner's order, even if neither is approved.
pub fn is_worse(rig: Rig, other: Rig) -> Bool {
  is_other_approved = approved_error(other) is not none
  if (approved_error(rig) is not none) != is_other_approved { return is_other_approved }

  Standing.with_own_error(other, envelope.points(other), any_error(other))
    .beats(Standing.with_own_error(rig, envelope.points(rig), any_error(rig)))
}

// A standing that beats another belongs to a setting that's better by the owner's order.
pub proof fn beating_is_improving(before: Rig, after: Rig) {
  claim if Standing.of(after) is some(now) and Standing.of(before) returns given {
    if (if given is some(first) { now.beats(first) }) { is_improvement(before, after) }
  }
}
