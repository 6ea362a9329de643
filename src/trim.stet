// Adjusts the lengths on the winches: first for the ship's own speed and current, and then for any
// envelope. Only if that gives no setting that works does it go on to slower searches.
import parallel
import ./afresh
import ./approval { assess }
import ./best { Best, is_same_gear, with_lengths }
import ./cover
import ./envelope { holds_throughout, is_approved_and_even }
import ./fit { Aim, Trial, aims }
import ./marks
import ./problem { Problem }
import ./rig { Rig }
import ./rows { Rows }
import ./standing { is_improvement }
import ./starts

const rounds = 40

// Returns the rig with the best setting that was found, or as it is if there's no better one.
pub fn trim(rig: Rig) -> Rig {
  claim is_same_gear(rig, result)

  // New lengths are always approved, and strictly better than the old ones.
  claim identical(result, rig) or is_improvement(rig, result)

  // A rig that already works is left alone.
  claim if rig.streamers.size >= 2 and is_approved_and_even(rig) and holds_throughout(rig) {
    identical(result, rig)
  }

  claim if rig.survey.envelope is none
      and assess(rig, rig.survey.speed) is :approved(shape)
      and shape.is_even(rig.survey) {
    identical(result, rig)
  }

  var best = Best.new(Problem.of(rig))
  if best.works() { return best.rig }

  search_first(edit best, :one_by_one)
  if not best.works() { search_further(edit best) }
  proof standing.beating_is_improving(rig, best.rig)
  best.rig
}

// The answer is the same either way. Making every try at once is quicker if most of them will fail.
type Pace = one_by_one | all_at_once

// This takes each rope by itself, so that it chooses what it always has (rule 11 in NOTES.md). Its
// choice is then judged with the ropes in their rows.
fn search_first(edit best: Best, pace: Pace) {
  if not best.problem.rows().has_splices() { return search_nearby(edit best, pace) }
  var apart = Best.new(best.problem.rope_by_rope())
  if not apart.works() { search_nearby(edit apart, pace) }
  best.offer(apart.rig.lengths())
}

fn search_nearby(edit best: Best, pace: Pace) {
  nearby = starts.nearby(best.problem)
  if not best.is_even() { seek_even(edit best, nearby, pace) }
  if best.problem.goes_to_limits { cover.search(edit best, [best.rig.lengths()] + nearby) }
}

fn seek_even(edit best: Best, nearby: [List<F64>], pace: Pace) {
  problem = copy best.problem
  rig = problem.rig
  tries = nearby.flat_map(lengths => aims.map(aim => (lengths, aim)))
  for batch in tries.chunks(if pace is :one_by_one { 1 } else { tries.size }) {
    for outcome in parallel.map(batch, ((lengths, aim)) => fit_to_marks(problem, aim, lengths)) {
      found = outcome else continue
      best.offer(found)

      // An even setting ends this search, even if it lost for what it does to the envelope.
      own = problem.standing_over(with_lengths(rig, found), [])
      if own is some(standing) and standing.is_even { return }
    }
  }
}

fn search_further(edit best: Best) {
  rig = copy best.problem.rig

  // The envelope gets another search if the first didn't see its rows, or there's a better start.
  var start = if Rows.of(rig).has_splices() { some(best.rig.lengths()) } else { none }
  if not best.is_even() {
    own = search_own_point(rig)
    if own.is_even() or (own.standing is not none and best.standing is none) {
      start = own.rig.lengths()
    }

    best.offer(own.rig.lengths())
  }

  if best.works() or not best.problem.has_other_points() { return }
  cover.search(edit best, [start else return])
}

// A rig gets all the searches that it would if its envelope were just its own point. They go closer
// to the limits, and give up spacing to stay inside them.
fn search_own_point(rig: Rig) -> Best {
  alone = Problem.at_own_point(rig)
  var own = afresh.search(alone)
  if own.works() or alone == Problem.of(rig) { return own }
  var near = Best.new(alone)
  search_first(edit near, :all_at_once)
  own.offer(near.rig.lengths())
  own
}

fn fit_to_marks(problem: Problem, aim: Aim, lengths: [F64]) -> List<F64>? {
  marks.snap(problem, try Trial.fitted(problem, aim, lengths, rounds))?.lengths
}
