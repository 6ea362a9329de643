// Looks for a setting near the given lengths: first for even spacing at the ship's own speed and
// current, and then, if the problem goes to the limits, for one that covers its points.
import parallel
import ./best { Best, with_lengths }
import ./cover
import ./fit { Aim, Trial, aims }
import ./marks
import ./problem { Problem }
import ./starts

const rounds = 40

// The answer is the same either way. Making every try at once is quicker if most of them will fail.
pub type Pace = one_by_one | all_at_once

// This takes each rope by itself, as rule 11 in NOTES.md asks. Following rows would start and steer
// it differently, and it would end at another of the many even settings. What it finds is then
// judged with the ropes in their rows.
pub fn search(edit best: Best, pace: Pace) {
  if not best.problem.rows().has_splices() { return even_then_cover(edit best, pace) }
  var apart = Best.new(best.problem.rope_by_rope())
  if not apart.works() { even_then_cover(edit apart, pace) }
  best.offer(apart.rig.lengths())
}

fn even_then_cover(edit best: Best, pace: Pace) {
  near_given = starts.nearby(best.problem)
  if not best.is_even() { seek_even(edit best, near_given, pace) }
  if best.problem.goes_to_limits { cover.search(edit best, [best.rig.lengths()] + near_given) }
}

fn seek_even(edit best: Best, near_given: [List<F64>], pace: Pace) {
  problem = copy best.problem
  tries = near_given.flat_map(lengths => aims.map(aim => (lengths, aim)))
  for batch in tries.chunks(if pace is :one_by_one { 1 } else { tries.size }) {
    for outcome in parallel.map(batch, ((lengths, aim)) => fit_to_marks(problem, aim, lengths)) {
      found = outcome else continue
      best.offer(found)

      // An even setting ends this search, even if it lost for what it does to the envelope.
      own = problem.standing_over(with_lengths(problem.rig, found), [])
      if own is some(standing) and standing.is_even { return }
    }
  }
}

fn fit_to_marks(problem: Problem, aim: Aim, lengths: [F64]) -> List<F64>? {
  marks.snap(problem, try Trial.fitted(problem, aim, lengths, rounds))?.lengths
}
