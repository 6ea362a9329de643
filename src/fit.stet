// Looks for rope lengths that give even spacing, by damped least squares (Levenberg-Marquardt).
// Lengths here needn't be on marks, and what's found is only a proposal.
//
// There are usually more winches than gaps, so many settings would do. The damping favours short
// steps, which leads to one that's near the start.
import parallel
import ./bight { min_straightness }
import ./envelope { rig_at }
import ./fan
import ./levers { Lever, best_changes, cost_of, predict }
import ./net { Net, Pose }
import ./problem { Problem }
import ./rig { Point }
import ./shape { Shape }
import ./statics
import ./winch { to_float }

pub data Aim {
  leeway: F64,  // The share of the spacing's tolerance that may be used for free.
  margin: F64,  // The share by which tensions should stay inside their limits.

  // The points of the envelope to steer by, as well as the ship's own speed and current.
  points: List<Point> = [],
  point_leeway: F64 = 0.0,  // At those, this is the share of the envelope's tolerance that's free.
}

// A search first tries for exact spacing with room to spare, and then for what's just enough.
pub const aims = [Aim { leeway: 0.0, margin: 0.1 }, Aim { leeway: 0.8, margin: 0.02 }]

// A set of lengths, and how it turned out. Each miss is positive by as much as one aim is missed.
// The first pose is for the ship's own speed and current, and there's one more for each point.
pub data Trial { aim: Aim, lengths: List<F64>, poses: List<Pose>, misses: List<F64> }

// The sum of the squares of the positive misses. A gap that's out by 1% of the spacing costs 1e-4,
// and a rope that's 1% over its working load costs about 1e-3.
pub fn Trial.cost(self) -> F64 { cost_of(@misses) }

pub fn Trial.first(problem: Problem, aim: Aim, lengths: [F64]) -> Trial? {
  var poses = List<Pose>()
  for index in 0..=aim.points.size {
    poses.push(try statics.settle(Leg.of(problem, aim, index).net(lengths)))
  }

  Trial.near(problem, aim, lengths, poses)
}

// This is quicker, but needs poses that are close to the ones that these lengths give.
pub fn Trial.near(problem: Problem, aim: Aim, lengths: [F64], starts: [Pose]) -> Trial? {
  legs =
    parallel.filled_by(starts.size, at => Leg.of(problem, aim, at).settled(lengths, starts[at]))
  var poses = List<Pose>(), misses = List<F64>()
  for leg in take legs {
    (pose, found) = try leg
    poses.push(pose)
    misses.extend(found)
  }

  Trial { aim: copy aim, lengths, poses, misses }
}

// Starts at `lengths`, and fits every winch for at most `rounds` rounds.
pub fn Trial.fitted(problem: Problem, aim: Aim, lengths: [F64], rounds: Int) -> Trial? {
  improve(problem, problem.rig.winched_ropes(), try Trial.first(problem, aim, lengths), rounds)
}

// The misses at one point, which needn't be among the aim's.
pub fn misses_at(problem: Problem, aim: Aim, lengths: [F64], point: Point) -> List<F64>? {
  leg = Leg.at(problem, aim, point)
  Trial.first(leg.problem, leg.aim, lengths)?.misses
}

// The rig at one speed and current, and what's aimed for there.
type Leg { problem: Problem, aim: Aim }

// Legs are numbered as a trial's poses are.
fn Leg.of(problem: Problem, aim: Aim, index: Int) -> Leg {
  if index == 0 {
    Leg { problem, aim: copy aim }
  } else {
    Leg.at(problem, aim, aim.points[index - 1])
  }
}

fn Leg.at(problem: Problem, aim: Aim, point: Point) -> Leg {
  moved = Problem { ..problem, rig: rig_at(problem.rig, point) }
  Leg { problem: moved, aim: Aim { leeway: aim.point_leeway, margin: aim.margin } }
}

fn Leg.net(self, lengths: [F64]) -> Net { Net.of(@problem.rig, lengths, @problem.rig.survey.speed) }

fn Leg.settled(self, lengths: [F64], start: Pose) -> (Pose, List<F64>)? {
  net = @net(lengths)
  pose = try statics.settle_from(net, start)
  (pose, find_misses(@problem, @aim, lengths, Shape.of(@problem.rig, net, pose)))
}

// For each of `ropes`, the misses once it alone has been paid out by a nudge.
fn Leg.nudged_misses(self, ropes: [Size], lengths: [F64], pose: Pose) -> List<List<F64>?> {
  springs = statics.all_springs(@net(lengths), pose)
  parallel.map(ropes, rope => {
    var nudged = copy lengths
    nudged[rope] += nudge_for(lengths[rope])
    net = @net(nudged)
    moved = try statics.settle_nudged(net, pose, copy springs, rope)
    find_misses(@problem, @aim, nudged, Shape.of(@problem.rig, net, moved))
  })
}

fn nudge_for(length: F64) -> F64 { 1e-6 * length }

// The weights make the limits stiff beside the spacing, so that if the two conflict, it's the
// spacing that gives way.
fn find_misses(problem: Problem, aim: Aim, lengths: [F64], shape: Shape) -> List<F64> {
  rig = problem.rig
  survey = rig.survey
  rows = problem.rows()
  var misses = List<F64>()
  for gap in shape.gaps() {
    for error in [gap - survey.spacing, survey.spacing - gap] {
      misses.push((error - aim.leeway * survey.spacing_tolerance) / survey.spacing)
    }
  }

  straightness = bight.straightness(rig, rows, shape)
  for at, rope in rig.ropes {
    line = shape.ropes[at]
    misses.push(3.0 * ((line.most_tension / rope.cable.working_load).ln() + aim.margin))
    misses.push(3.0 * ((rope.cable.min_tension / line.least_tension).ln() + aim.margin))
    misses.push(30.0 * (min_straightness + aim.margin / 10.0 - straightness[at]))
    if rope.payout is :winched(winch) {
      misses.push(lengths[at] - to_float(winch.mark * winch.max_marks()))
      misses.push(to_float(winch.mark * winch.min_marks()) - lengths[at])
    }
  }

  angles = fan.clearances(rig, rows, shape, problem.looks_near_ship)
  for angle in angles { misses.push(10.0 * (aim.margin / 10.0 - angle)) }
  misses
}

// Changes the lengths of `ropes` for at most `rounds` rounds, and returns the best trial.
pub fn improve(problem: Problem, ropes: [Size], start: Trial, rounds: Int) -> Trial {
  var best = start, damping = 1e-5
  survey = problem.rig.survey
  good_enough = (0.01 * survey.spacing_tolerance / survey.spacing).powi(2)
  for _ in 0..rounds {
    before = best.cost()
    if before <= good_enough { break }
    levers = find_levers(problem, ropes, best)
    loop {
      if damping > 1e3 { return best }
      if stepped(problem, levers, best, damping) is some(next) and next.cost() < before {
        best = next
        break
      }

      damping *= 4.0
    }

    // A small gain from a lightly damped step means that there's little more to be had.
    if damping < 1e-7 and best.cost() > 0.999 * before { break }
    damping /= 4.0
  }

  best
}

// A rope that can't be moved without losing the steady shape gets no lever.
pub fn find_levers(problem: Problem, ropes: [Size], trial: Trial) -> List<Lever> {
  legs = parallel.filled_by(trial.poses.size, index => {
    Leg.of(problem, trial.aim, index).nudged_misses(ropes, trial.lengths, trial.poses[index])
  })

  var found = List<Lever>()
  for at, rope in ropes {
    parts = legs.filter_map(leg => copy leg[at])
    if parts.size < legs.size { continue }
    var slopes = parts.flat_map(misses => copy misses)
    nudge = nudge_for(trial.lengths[rope])
    for row, edit slope in slopes { slope = (slope - trial.misses[row]) / nudge }
    found.push(Lever { rope, slopes })
  }

  found
}

// Tensions depend so sharply on lengths that a long step lands well off its prediction. So the step
// is aimed again, allowing for that difference, for as long as that helps.
fn stepped(problem: Problem, levers: [Lever], trial: Trial, damping: F64) -> Trial? {
  var misses = trial.misses, best: Trial? = none
  for _ in 0..6 {
    changes = best_changes(levers, misses, damping) else break
    var lengths = trial.lengths
    for at, lever in levers { lengths[lever.rope] += changes[at] }
    if lengths.any(length => length <= 0.0) { break }
    near = if best is some(last) { last.poses } else { trial.poses }
    next = Trial.near(problem, trial.aim, lengths, near) else break
    if best is some(last) and last.cost() <= next.cost() { break }
    misses = predict(next.misses, levers, changes.map(change => -change))
    best = next
  }

  best
}
