// Decides which winches move, once the lengths have been chosen. It can spare the crew the small
// moves.
import ./best { is_same_gear }
import ./rig { Rig, Rope }
import ./standing { approved_error, is_improvement }
import ./winch { Length }

// The rig before and after adjusting. All that's printed is for the `final` one.
pub data Adjustment { given: Rig, final: Rig, decision: Decision }

pub type Decision =
  | lengths_kept  // No search was asked for.
  | none_chosen   // The search chose the given lengths.
  | all_made
  | all_small(least_move: Length)
  | large_made(SmallMoves)
  | none_made(SmallMoves, Harm)  // The large moves alone would have done this harm.

// The ropes whose lengths would have changed, but by less than `least_move`.
pub data SmallMoves { least_move: Length, ropes: List<Size> }

// A rig that was approved as given is always said to be worse, even if it would be unapproved too.
pub type Harm = still_unapproved | worse

pub fn keep_lengths(given: Rig) -> Adjustment {
  claim identical(result.given, given) and identical(result.final, given)

  unmoved(given, :lengths_kept)
}

pub fn make_all(given: Rig, chosen: Rig) -> Adjustment {
  claim identical(result.given, given) and identical(result.final, chosen)

  Adjustment {
    given,
    final: chosen,
    decision: if chosen == given { :none_chosen } else { :all_made },
  }
}

fn unmoved(given: Rig, take decision: Decision) -> Adjustment {
  Adjustment { given, final: given, decision }
}

// Each rope is as it was given if its length would change by less than `least_move`, and as it was
// chosen if not.
spec fn makes_just_large_moves(given: Rig, chosen: Rig, least_move: Length, rig: Rig) -> Bool {
  rig.ropes.size == given.ropes.size and every at, rope in rig.ropes {
    change = chosen.ropes[at].length().units - given.ropes[at].length().units
    is_small = -least_move.units < change < least_move.units
    rope.length() == if is_small { given.ropes[at].length() } else { chosen.ropes[at].length() }
  }
}

// Whether a rope's length would change, but by less than `least_move`.
fn is_small_move(given: Rope, chosen: Rope, least_move: Length) -> Bool {
  0 < (chosen.length() - given.length()).abs() < least_move
}

// The chosen setting, except that each winch with a small move stays at its given mark.
fn without_small_moves(given: Rig, chosen: Rig, least_move: Length) -> Rig {
  proved require is_same_gear(given, chosen)
  claim is_same_gear(given, result)
  claim makes_just_large_moves(given, chosen, least_move, result)

  Rig {
    ..given,
    ropes: List.filled_by(given.ropes.size, at => {
      (before, after) = (given.ropes[at], chosen.ropes[at])
      if is_small_move(before, after, least_move) { before } else { after }
    }),
  }
}

// Makes only the moves of at least `least_move`, or none if those would leave the rig unapproved
// or worse.
pub fn skip_small(given: Rig, chosen: Rig, least_move: Length) -> Adjustment {
  proved require is_same_gear(given, chosen)
  claim identical(result.given, given) and is_same_gear(given, result.final)
  claim if standing.may_replace(without_small_moves(given, chosen, least_move), given) {
    makes_just_large_moves(given, chosen, least_move, result.final)
  } else {
    identical(result.final, given)
  }

  // The harm that must never be done: moving to lengths that aren't approved, or going back by
  // the owner's order.
  claim identical(result.final, given) or approved_error(result.final) is not none
  claim if given.survey.spacing.is_finite() {
    identical(result.final, given) or not is_improvement(result.final, given)
  }

  spared = without_small_moves(given, chosen, least_move)
  if spared == given {
    return unmoved(given, if chosen == given { :none_chosen } else { :all_small(least_move) })
  }

  ropes =
    given.winched_ropes().filter(at => is_small_move(given.ropes[at], chosen.ropes[at], least_move))
  small = SmallMoves { least_move, ropes }
  if not standing.may_replace(spared, given) {
    harm = if approved_error(given) is none { Harm.still_unapproved } else { :worse }
    return unmoved(given, :none_made(small, harm))
  }

  decision = if small.ropes.is_empty() { Decision.all_made } else { :large_made(small) }
  Adjustment { given, final: spared, decision }
}
