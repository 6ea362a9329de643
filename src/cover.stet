// Looks for one setting that covers a whole envelope. Solving at every point is slow, so it steers
// by a few of them, and leaves it to `Best` to judge the rest.
import ./best { Best }
import ./envelope
import ./beam
import ./fit { Aim, Trial, aims }
import ./marks
import ./rig { Point }

const beam_width = 24
const offers_per_beam = 4

pub fn search(edit best: Best, starts: [List<F64>]) {
  points = corners(envelope.points(best.given))
  for lengths in [best.rig.lengths()] + starts {
    for aim in aims {
      if best.works() { return }
      start = Trial.first(
        best.given,
        Aim { ..aim, points: copy points, point_leeway: aim.leeway },
        lengths,
      ) else continue
      fitted = fit.improve(best.given, best.given.winched_ropes(), start, 40)
      offer_marks(edit best, fitted)
    }
  }
}

// Offers the best few settings that are near `trial`.
fn offer_marks(edit best: Best, trial: Trial) {
  var found = beam.snap(best.given, trial, beam_width)
  if edit found.first() is some(first) { marks.polish(best.given, edit first) }
  for each in found.first_items(offers_per_beam) {
    if not best.works() { best.offer(each.lengths) }
  }
}

// The points that lie furthest towards each corner. Loads and crossings are usually worst there.
fn corners(among: [Point]) -> List<Point> {
  var found = List<Point>()
  for (speed, current) in [(-1, -1), (-1, 1), (1, -1), (1, 1)] {
    corner = among.max_by(point => i128(point.speed) * speed + i128(point.current) * current)
    found.push_unique(corner else break)
  }

  found
}
