// Looks for one setting that covers a whole envelope, or else for the best by the owner's order.
// It only proposes settings, and `Best` judges each at every point.
import ./approval { spares_streamers }
import ./best { Best }
import ./envelope { rig_at }
import ./fit { aims }
import ./offers { offer_marks }
import ./rig { Point }
import ./steer

// The work for one start goes by the ropes times the winches, and this much is allowed for the
// starts after the first. That's all of them for 8 streamers, two for 12 and none for 24.
const work_for_restarts = 1000

// Staying even may be out of reach, and then the fit ends past some limit. Putting a trial on the
// marks is slow, so it's only done under this cost, which is that of about 1% too much load.
const cost_of_staying_even = 1e-3

pub fn search(edit best: Best, take starts: List<List<F64>>) {
  problem = copy best.problem
  rig = problem.rig
  winches = rig.winched_ropes()
  if winches.is_empty() { return }
  wanted = envelope.points(rig).filter(point => spares_streamers(rig_at(rig, point)))
  starts.dedup()
  restarts = work_for_restarts / (rig.ropes.size * winches.size)
  var has_tightened = false
  for lengths in starts.first_items(1 + restarts) {
    eased = seek_working(edit best, wanted, lengths)
    if best.works() { return }
    (kept, start) = steer.most_approvable(problem, wanted, eased) else continue
    if kept.size < approved_points(best).size { continue }
    tighten(edit best, kept, start)
    has_tightened = true
  }

  // Where there's time for a second try, marks that are near the best may be better still.
  if not best.works() and (restarts > 0 or not has_tightened) {
    tighten(edit best, approved_points(best), best.rig.lengths())
  }
}

// Offers any settings that look as if they work, and returns the lengths that were fitted last.
fn seek_working(edit best: Best, wanted: [Point], start: [F64]) -> List<F64> {
  var lengths = copy start
  for aim in aims {
    if best.works() { break }

    // Each aim begins afresh, since a wide margin can draw every start into the same dead end.
    trial = steer.fit_alike(best.problem, wanted, aim, start) else continue
    if steer.nearly_works(best.problem, trial) { offer_marks(edit best, trial) }
    lengths = trial.lengths
  }

  lengths
}

fn approved_points(best: Best) -> List<Point> {
  standing = best.standing else return []
  standing.outcomes.filter(outcome => outcome.is_approved()).map(outcome => outcome.point)
}

// Offers the closest spacing at which `wanted` are approved, and if it can, one that's even at the
// ship's own speed and current.
fn tighten(edit best: Best, wanted: [Point], lengths: [F64]) {
  if steer.level_out(best.problem, wanted, lengths, :stays_even) is some(trial) {
    if trial.cost() < cost_of_staying_even { offer_marks(edit best, trial) }

    // If staying even held nothing back, it's no use to try without.
    if trial.aim.leeway < steer.even_leeway { return }
  }

  if best.is_even() and approved_points(best).size >= wanted.size { return }
  closest = steer.level_out(best.problem, wanted, lengths, :may_be_uneven) else return
  offer_marks(edit best, closest)
}
