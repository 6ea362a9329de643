// Spares the crew the small winch moves, once the lengths have been chosen.
import ./best { is_same_gear }
import ./rig { Rig, Rope }
import ./standing { approved_error, is_improvement }
import ./winch { Length }

// Each rope is as it was given if its length would change by less than `least_move`, and as it was
// chosen if not.
spec fn makes_just_large_moves(given: Rig, chosen: Rig, least_move: Length, rig: Rig) -> Bool {
  rig.ropes.size == given.ropes.size and every at, rope in rig.ropes {
    change = chosen.ropes[at].length().units - given.ropes[at].length().units
    is_small = -least_move.units < change < least_move.units
    rope.length() == if is_small { given.ropes[at].length() } else { chosen.ropes[at].length() }
  }
}

// Whether a rope's length would change, but by less than `least_move`.
pub fn is_small_move(given: Rope, chosen: Rope, least_move: Length) -> Bool {
  0 < (chosen.length() - given.length()).abs() < least_move
}

// The chosen setting, except that each winch with a small move stays at its given mark.
fn without_small_moves(given: Rig, chosen: Rig, least_move: Length) -> Rig {
  proved require is_same_gear(given, chosen)
  claim is_same_gear(given, result)
  claim makes_just_large_moves(given, chosen, least_move, result)

  Rig {
    ..given,
    ropes: List.filled_by(given.ropes.size, at => {
      (before, after) = (given.ropes[at], chosen.ropes[at])
      if is_small_move(before, after, least_move) { before } else { after }
    }),
  }
}

// Makes only the moves of at least `least_move`, or none if those would leave the rig unapproved
// or worse.
pub fn skip_small(given: Rig, chosen: Rig, least_move: Length) -> Rig {
  proved require is_same_gear(given, chosen)
  claim is_same_gear(given, result)
  claim if standing.may_replace(without_small_moves(given, chosen, least_move), given) {
    makes_just_large_moves(given, chosen, least_move, result)
  } else {
    identical(result, given)
  }

  // The harm that must never be done: moving for nothing, losing approval, or going back by the
  // owner's order.
  claim identical(result, given) or approved_error(result) is not none
  claim if approved_error(given) is not none { approved_error(result) is not none }
  claim if given.survey.spacing.is_finite() {
    identical(result, given) or not is_improvement(result, given)
  }

  spared = without_small_moves(given, chosen, least_move)
  if standing.may_replace(spared, given) { spared } else { given }
}
