// Puts lengths on the marks by a beam search. Like `marks.snap`, it rounds one winch at a time and
// lets the others make up for it. But it tries several marks for each, and follows up the best few.
import parallel
import ./fit { Trial }
import ./levers { Lever, best_changes, damped_cost, predict }
import ./marks { nearest_mark }
import ./problem { Problem }
import ./winch { Winch, to_float }

const damping = 1e-7

// Lengths that are near those of one trial in the beam, and what the slopes say that they'll cost.
type Branch { parent: Size, lengths: List<F64>, cost: F64 }

// Returns up to `width` trials near `start` in which every winch is on a mark, the best first.
pub fn snap(problem: Problem, start: Trial, width: Int) -> List<Trial> {
  var beam: List<Trial> = [start]
  rig = problem.rig
  var free = rig.winched_ropes().sorted_by(rope => rig.winch(rope).mark.units)
  while free.pop() is some(rope) and not beam.is_empty() {
    // Slopes are slow to find, so the whole beam shares those of its best trial.
    [lever] = fit.find_levers(problem, [rope], beam[0]) else return []
    others = fit.find_levers(problem, free, beam[0])
    reach = width.ceil_div(2 * beam.size)
    var branches = parallel
      .filled_by(beam.size, parent => {
        lengths_around(rig.winch(rope), beam[parent].lengths[rope], reach)
          .filter_map(length => Branch.of(beam, parent, lever, length, others))
      })
      .flat_map(found => copy found)

    branches.sort_by(branch => branch.cost)
    trials = parallel.map(branches.first_items(width), branch => {
      Trial.near(problem, start.aim, branch.lengths, beam[branch.parent].poses)
    })

    beam = trials.filter_map(trial => copy trial).sorted_by(trial => trial.cost())
  }

  beam
}

// The lengths at the nearest mark, and at those on the drum that are within `reach` marks of it.
fn lengths_around(winch: Winch, length: F64, reach: Int) -> List<F64> {
  nearest = nearest_mark(winch, length)
  var lengths = List<F64>()
  for mark in nearest - reach..=nearest + reach {
    if winch.at_mark(mark) is some(moved) { lengths.push(to_float(moved.paid_out)) }
  }

  lengths
}

// Sets the rope of `lever` to `length`, and moves the others to make up for that.
fn Branch.of(beam: [Trial], parent: Size, lever: Lever, length: F64, others: [Lever]) -> Branch? {
  var lengths = beam[parent].lengths
  misses = predict(beam[parent].misses, [lever], [length - lengths[lever.rope]])
  changes = try best_changes(others, misses, damping)
  lengths[lever.rope] = length
  for at, other in others { lengths[other.rope] += changes[at] }
  if lengths.any(each => each <= 0.0) { return none }
  Branch { parent, lengths, cost: damped_cost(others, misses, changes, damping) }
}
