// Turns a fitted trial into settings on the marks, and offers the most promising of them.
import parallel
import ./beam
import ./best { Best, with_lengths }
import ./fit { Trial }
import ./marks
import ./standing { Standing }

const offers_per_beam = 2
const polishing_moves = 10

// The work for each place in a beam goes by the ropes times the square of the winches, and this
// much is allowed. The beam is at its widest for up to 14 streamers, and has 8 places for 24.
const work_for_beam = 250_000
const widest_beam = 24

// Offers the settings near `trial` that do best at the points that it steered by.
pub fn offer_marks(edit best: Best, trial: Trial) {
  problem = copy best.problem
  rig = problem.rig
  places = work_for_beam.ceil_div(rig.ropes.size * rig.winched_ropes().size.pow(2))
  var found = beam.snap(problem, trial, min(places, widest_beam))
  var polished = copy (found.first() else return)
  marks.polish(problem, edit polished, polishing_moves)
  if polished.lengths != found[0].lengths { found.insert(0, polished) }

  standings = parallel.map(found, each => {
    problem.standing_over(with_lengths(rig, each.lengths), trial.aim.points)
  })

  var ranked = List<(Standing, Size)>()
  for at, standing in take standings { ranked.push((standing else continue, at)) }
  ranked.sort_with((a, b) => a.0.beats(b.0))
  for (_, at) in ranked.first_items(offers_per_beam) {
    if not best.works() { best.offer(found[at].lengths) }
  }
}
