// Turns lengths that fall anywhere into whole winch marks, losing as little spacing as it can.
import ./fit { Trial }
import ./levers { cost_of, predict }
import ./problem { Problem }
import ./winch { Winch, to_float }

// How many of the moves that look best are really tried, in each round of polishing.
const moves_to_try = 12
const max_moves = 100

// Returns a trial near `start` in which every winch is on a mark.
pub fn snap(problem: Problem, start: Trial) -> Trial? {
  var trial = try rounded(problem, start)
  polish(problem, edit trial, max_moves)
  trial
}

pub fn nearest_mark(winch: Winch, length: F64) -> Int {
  (length / to_float(winch.mark)).round().to_int_clamped(winch.min_marks(), winch.max_marks())
}

// One mark can shift a gap by metres, so rounding every winch at once would spoil the spacing. This
// rounds them one at a time, the coarsest first, and lets the others make up for each.
fn rounded(problem: Problem, start: Trial) -> Trial? {
  var trial = start
  rig = problem.rig
  var free = rig.winched_ropes().sorted_by(rope => rig.winch(rope).mark.units)
  while free.pop() is some(rope) {
    var lengths = trial.lengths
    winch = rig.winch(rope)
    lengths[rope] = to_float(winch.mark * nearest_mark(winch, lengths[rope]))
    trial = fit.improve(problem, free, try Trial.near(problem, trial.aim, lengths, trial.poses), 2)
  }

  trial
}

// One winch going to its next mark, and how that should change each miss.
type Notch { rope: Size, length: F64, effects: List<F64> }

// Moves one or two winches by a mark, for as long as that helps, up to `moves` times.
pub fn polish(problem: Problem, edit trial: Trial, moves: Int) {
  for _ in 0..moves {
    var is_better = false
    for lengths in promising_moves(problem, trial) {
      next = Trial.near(problem, trial.aim, lengths, trial.poses) else continue
      if next.cost() < trial.cost() {
        trial = next
        is_better = true
        break
      }
    }

    if not is_better { return }
  }
}

fn find_notches(problem: Problem, trial: Trial) -> List<Notch> {
  var notches = List<Notch>()
  for lever in fit.find_levers(problem, problem.rig.winched_ropes(), trial) {
    (winch, now) = (problem.rig.winch(lever.rope), trial.lengths[lever.rope])
    for direction in [-1, 1] {
      moved = winch.at_mark(nearest_mark(winch, now) + direction) else continue
      length = to_float(moved.paid_out)
      effects = lever.slopes.map(slope => slope * (length - now))
      notches.push(Notch { rope: lever.rope, length, effects })
    }
  }

  notches
}

// The lengths after each of the moves that the slopes rate best, in order.
fn promising_moves(problem: Problem, trial: Trial) -> List<List<F64>> {
  notches = find_notches(problem, trial)
  var moves = List<(F64, List<Size>)>()
  for i, first in notches {
    after_first = first.applied_to(trial.misses)
    moves.push((cost_of(after_first), [i]))
    for j in 0..i {
      if notches[j].rope == first.rope { continue }
      moves.push((cost_of(notches[j].applied_to(after_first)), [i, j]))
    }
  }

  moves.sort_by(((cost, _)) => cost)
  moves.first_items(moves_to_try).map(((_, chosen)) => {
    var lengths = trial.lengths
    for at in chosen { lengths[notches[at].rope] = notches[at].length }
    lengths
  })
}

fn Notch.applied_to(self, misses: [F64]) -> List<F64> {
  List.filled_by(misses.size, row => misses[row] + @effects[row])
}
