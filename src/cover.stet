// Looks for one setting that covers a whole envelope, or else for the best by the owner's order.
// It only proposes settings, and `Best` judges each at every point.
import parallel
import ./beam
import ./best { Best, with_lengths }
import ./envelope { rig_at }
import ./fit { Trial, aims }
import ./marks
import ./net { head_tension }
import ./rig { Point, Rig }
import ./standing { Standing }
import ./steer

const offers_per_beam = 2
const polishing_moves = 10

// The work for each place in a beam goes by the ropes times the square of the winches, and this
// much is allowed. The beam is at its widest for up to 14 streamers, and has 8 places for 24.
const work_for_beam = 250_000
const widest_beam = 24

// The work for one start goes by the ropes times the winches, and this much is allowed for the
// starts after the first. That's all of them for 8 streamers, two for 12 and none for 24.
const work_for_restarts = 1000

pub fn search(edit best: Best, take starts: List<List<F64>>) {
  rig = copy best.given
  winches = rig.winched_ropes()
  if winches.is_empty() { return }
  wanted = envelope.points(rig).filter(point => spares_streamers(rig_at(rig, point)))
  starts.dedup()
  restarts = work_for_restarts / (rig.ropes.size * winches.size)
  var has_tightened = false
  for lengths in starts.first_items(1 + restarts) {
    eased = seek_working(edit best, wanted, lengths)
    if best.works() { return }
    (kept, start) = steer.most_approvable(rig, wanted, eased) else continue
    if kept.size < approved_points(best).size { continue }
    tighten(edit best, kept, start)
    has_tightened = true
  }

  // Where there's time for a second try, marks that are near the best may be better still.
  if not best.works() and (restarts > 0 or not has_tightened) {
    tighten(edit best, approved_points(best), best.rig.lengths())
  }
}

// No lengths can ease a streamer that's overloaded by its own drag.
pub fn spares_streamers(rig: Rig) -> Bool {
  flow = rig.flow_at(rig.survey.speed)
  rig.streamers.all(streamer => head_tension(streamer, flow) <= streamer.cable.working_load)
}

// Offers any settings that look as if they work, and returns the lengths that were fitted last.
fn seek_working(edit best: Best, wanted: [Point], start: [F64]) -> List<F64> {
  var lengths = copy start
  for aim in aims {
    if best.works() { break }

    // Each aim begins afresh, since a wide margin can draw every start into the same dead end.
    trial = steer.fit_alike(best.given, wanted, aim, start) else continue
    if steer.nearly_works(best.given, trial) { offer_marks(edit best, trial) }
    lengths = trial.lengths
  }

  lengths
}

fn approved_points(best: Best) -> List<Point> {
  standing = best.standing else return []
  standing.outcomes.filter(outcome => outcome.is_approved()).map(outcome => outcome.point)
}

// Offers the closest spacing at which `wanted` are approved, and if it can, one that's even at the
// ship's own speed and current.
fn tighten(edit best: Best, wanted: [Point], lengths: [F64]) {
  if steer.level_out(best.given, wanted, lengths, true) is some(trial) {
    if trial.cost() < 1e-3 { offer_marks(edit best, trial) }

    // If staying even held nothing back, it's no use to try without.
    if trial.aim.leeway < steer.even_leeway { return }
  }

  if best.is_even() and approved_points(best).size >= wanted.size { return }
  offer_marks(edit best, steer.level_out(best.given, wanted, lengths, false) else return)
}

// Offers the settings near `trial` that do best at the points that it steered by.
pub fn offer_marks(edit best: Best, trial: Trial) {
  rig = copy best.given
  places = work_for_beam.ceil_div(rig.ropes.size * rig.winched_ropes().size.pow(2))
  var found = beam.snap(rig, trial, min(places, widest_beam))
  var polished = copy (found.first() else return)
  marks.polish(rig, edit polished, polishing_moves)
  if polished.lengths != found[0].lengths { found.insert(0, polished) }

  standings = parallel.map(found, each => {
    Standing.over(with_lengths(rig, each.lengths), trial.aim.points)
  })

  var ranked = List<(Standing, Size)>()
  for at, standing in take standings { ranked.push((standing else continue, at)) }
  ranked.sort_with((a, b) => a.0.beats(b.0))
  for (_, at) in ranked.first_items(offers_per_beam) {
    if not best.works() { best.offer(found[at].lengths) }
  }
}
