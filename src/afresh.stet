// Looks again for a setting for the ship's own speed and current, from starts that are far apart.
import parallel
import ./approval { spares_streamers }
import ./best { Best, with_lengths }
import ./fit { Aim, Trial }
import ./offers { offer_marks }
import ./problem { Problem }
import ./starts
import ./steer

const starts_at_once = 4
const rounds = 20

// The work for one start goes by the ropes times the winches. A rig with more than this, as one of
// 20 streamers has, only gets the first few starts.
const most_work_for_all_starts = 900

// From a poor start, a fit may end well past the limits. Putting a trial on the marks is slow, so
// it's only done under this cost, which is that of about 3% too much load.
const cost_of_nearly_approved = 1e-2

// `problem` comes from `Problem.at_own_point`.
pub fn search(problem: Problem) -> Best {
  claim identical(result.problem, problem)

  rig = problem.rig
  var best = Best.new(problem)
  work = rig.ropes.size * rig.winched_ropes().size
  if work == 0 or not spares_streamers(rig) { return best }
  for batch in starts.fresh(problem).chunks(starts_at_once) {
    for lengths in parallel.map(batch, start => best_from(problem, start).rig.lengths()) {
      if not best.works() { best.offer(lengths) }
    }

    if best.works() or work > most_work_for_all_starts { break }
  }

  best
}

// Tries for even spacing, then for the closest that's within the limits, and then for any at all.
fn best_from(problem: Problem, lengths: [F64]) -> Best {
  start = Problem { ..problem, rig: with_lengths(problem.rig, lengths) }
  on_marks = start.rig.lengths()
  var best = Best.new(start)
  if Trial.fitted(start, Aim { leeway: 0.0, margin: 0.01 }, on_marks, rounds) is some(even) {
    if steer.nearly_works(start, even) { offer_marks(edit best, even) }
    if best.works() { return best }
    if steer.level_out(start, [], even.lengths, :may_be_uneven) is some(closest)
        and closest.cost() < cost_of_nearly_approved {
      offer_marks(edit best, closest)
    }
  }

  if best.is_approved() { return best }
  any_spacing = Aim { leeway: steer.any_error / start.rig.survey.spacing_tolerance, margin: 0.02 }
  if Trial.fitted(start, any_spacing, on_marks, rounds) is some(approved) {
    offer_marks(edit best, approved)
  }

  best
}
