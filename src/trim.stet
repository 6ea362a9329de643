// Adjusts the lengths on the winches. `run_stages` says which searches run, when and why.
import ./afresh
import ./best { Best, is_same_gear }
import ./cover
import ./envelope { holds_throughout, is_approved_and_even }
import ./nearby
import ./problem { Problem }
import ./rig { Rig }
import ./standing { is_improvement }

// Returns the rig with the best setting that was found, or as it is if there's no better one.
pub fn trim(rig: Rig) -> Rig {
  claim is_same_gear(rig, result)

  // New lengths are always approved, and strictly better than the old ones.
  claim identical(result, rig) or is_improvement(rig, result)

  // A rig that already works is left alone.
  claim if rig.streamers.size >= 2 and is_approved_and_even(rig) and holds_throughout(rig) {
    identical(result, rig)
  }

  var best = Best.new(Problem.of(rig))
  if best.works() { return best.rig }

  run_stages(edit best)
  proof standing.beating_is_improving(rig, best.rig)
  best.rig
}

// The quickest stage comes first, and none runs once there's a setting that works.
fn run_stages(edit best: Best) {
  // 1. Look near the given lengths, for even spacing and then for any envelope. This is usually
  // enough, and it keeps the moves short.
  nearby.search(edit best, :one_by_one)
  if best.works() { return }
  nearby_lengths = best.rig.lengths()

  if not best.is_even() {
    // 2. Leave the envelope aside, and start afresh, since an even setting may be far away. This
    // settles for approval if the spacing is out of reach.
    own_point = Problem.at_own_point(best.problem.rig)
    var own = afresh.search(own_point)

    // 3. Repeat stage 1 for the ship's own point, unless that's just what it was given. So nobody
    // needs to write such an envelope (rule 12 in NOTES.md).
    if not own.works() and own_point != best.problem {
      var near = Best.new(own_point)
      nearby.search(edit near, :all_at_once)
      own.offer(near.rig.lengths())
    }

    is_better_start = own.is_even() or (own.is_approved() and not best.is_approved())
    best.offer(own.rig.lengths())

    // 4. Go back to the envelope, if stages 2 and 3 have found a better start for it.
    if is_better_start { return cover_again(edit best, own.rig.lengths()) }
  }

  // 5. Or else go back to it from where stage 1 ended, if there are rows, which that didn't follow.
  if best.problem.rows().has_splices() { cover_again(edit best, nearby_lengths) }
}

fn cover_again(edit best: Best, start: [F64]) {
  if not best.works() and best.problem.has_other_points() { cover.search(edit best, [start]) }
}
