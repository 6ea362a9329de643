// Spares the crew the small winch moves, once the lengths have been chosen.
import ./rig { Rig, Rope }
import ./standing
import ./winch { Length }

// Whether a rope's length would change, but by less than `least_move`.
pub fn is_small_move(given: Rope, chosen: Rope, least_move: Length) -> Bool {
  0 < (chosen.length() - given.length()).abs() < least_move
}

// The chosen setting, except that each winch with a small move stays at its given mark.
fn without_small_moves(given: Rig, chosen: Rig, least_move: Length) -> Rig {
  Rig {
    ..given,
    ropes: List.filled_by(given.ropes.size, at => {
      (before, after) = (given.ropes[at], chosen.ropes[at])
      if is_small_move(before, after, least_move) { before } else { after }
    }),
  }
}

// Makes only the moves of at least `least_move`, or none if those would leave the rig worse.
pub fn skip_small(given: Rig, chosen: Rig, least_move: Length) -> Rig {
  spared = without_small_moves(given, chosen, least_move)
  if standing.is_worse(spared, given) { given } else { spared }
}
