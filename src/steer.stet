// Fits lengths to many points of an envelope at once. Solving at each is slow, so it steers by a
// few of them. Lengths here needn't be on marks, and what's found is only a proposal.
import parallel
import ./fit { Aim, Trial }
import ./problem { Problem }
import ./rig { Point, Survey }

// How far inside its limits a rope is aimed, once there's no room to spare.
const slim_margin = 0.002

// The share of its tolerance that the spacing may use at the ship's own, if it's to stay even.
pub const even_leeway = 0.95

// A spacing error that no rig has, in metres. Allowing it leaves the spacing free.
pub const any_error = 1e9

// A miss that's smaller than this may only be what a fit has left over.
const negligible = 1e-4

// A trial that costs less than this is past no working load by more than about 0.03%, and past no
// gap's tolerance by more than 0.1% of the spacing. Marks near it may well work.
const cost_of_nearly_working = 1e-6

// Whether the spacing at the ship's own speed and current may be given up for that at the points.
pub type OwnSpacing = stays_even | may_be_uneven

// The points that lie furthest towards each corner. Loads and crossings are usually worst there.
fn corners(among: [Point]) -> List<Point> {
  var found = List<Point>()
  for (speed, current) in [(-1, -1), (-1, 1), (1, -1), (1, 1)] {
    corner = among.max_by(point => i128(point.speed) * speed + i128(point.current) * current)
    found.push_unique(corner else break)
  }

  found
}

// Fits `lengths` to `wanted`, with the same aim there as at the ship's own speed and current.
pub fn fit_alike(problem: Problem, wanted: [Point], aim: Aim, lengths: [F64]) -> Trial? {
  fit_to(problem, wanted, Aim { ..aim, points: corners(wanted), point_leeway: aim.leeway }, lengths)
}

// Steers by the aim's points, and then by one more of `wanted` if they don't stand for it.
fn fit_to(problem: Problem, wanted: [Point], aim: Aim, lengths: [F64]) -> Trial? {
  trial = try Trial.fitted(problem, aim, lengths, 12)
  point = most_neglected(problem, wanted, trial) else return trial
  Trial.fitted(problem, Aim { ..aim, points: aim.points + [point] }, trial.lengths, 6) else trial
}

// The point at which some miss is furthest beyond any like it that the trial has seen.
fn most_neglected(problem: Problem, wanted: [Point], trial: Trial) -> Point? {
  var seen = List.filled(trial.misses.size / trial.poses.size, 0.0)
  for at, miss in trial.misses { seen[at % seen.size] = max(seen[at % seen.size], miss) }
  excesses = parallel.map(wanted, point => {
    misses = fit.misses_at(problem, trial.aim, trial.lengths, point) else return 0.0
    var most = 0.0
    for row, miss in misses { most = max(most, miss - seen[row]) }
    most
  })

  at = try excesses.find_max_by(excess => excess)
  if excesses[at] > negligible { wanted[at] } else { none }
}

// Returns true if the trial is within every limit and tolerance, or very nearly.
pub fn nearly_works(problem: Problem, trial: Trial) -> Bool {
  bare = Aim { ..trial.aim, leeway: 1.0, point_leeway: 1.0, margin: 0.0 }
  Trial.near(problem, bare, trial.lengths, trial.poses) is some(judged)
    and judged.cost() < cost_of_nearly_working
}

// Allows a spacing error of `level` metres, but with `:stays_even` no more at the ship's own speed
// and current than is even there.
fn level_aim(survey: Survey, points: [Point], level: F64, own: OwnSpacing) -> Aim {
  leeway = level / survey.spacing_tolerance
  point_leeway = survey.envelope.map(envelope => level / envelope.spacing_tolerance) else leeway
  Aim {
    leeway: if own is :stays_even { min(leeway, even_leeway) } else { leeway },
    margin: slim_margin,
    points,
    point_leeway,
  }
}

// Returns as many of `wanted` as seem approvable at once, whatever the spacing, and lengths for
// them. It gives up those that are furthest out of reach, until the rest are met.
pub fn most_approvable(
  problem: Problem,
  wanted: [Point],
  start: [F64],
) -> (List<Point>, List<F64>)? {
  var kept = copy wanted, lengths = copy start
  for _ in 0..10 {
    aim = level_aim(problem.rig.survey, corners(kept), any_error, :may_be_uneven)
    lengths = (try fit_to(problem, kept, aim, lengths)).lengths
    bare = Aim { ..aim, margin: 0.0 }
    var worst = parallel.map(kept, point => {
      (point, fit.misses_at(problem, bare, lengths, point)?.max() else F64.infinity())
    })

    failing = worst.count(((_, miss)) => miss > negligible)
    if failing == 0 { break }
    worst.sort_by(((_, miss)) => miss)
    kept = worst[..worst.size - failing.ceil_div(2)].map(((point, _)) => point)
  }

  (kept, lengths)
}

// Makes the worst spacing error as small as it can be while `wanted` stay approved.
//
// A fit that allows no error gives up a little of everything, limits included. So the level that's
// allowed is raised, by Newton's method, towards the least at which nothing is missed.
pub fn level_out(problem: Problem, wanted: [Point], lengths: [F64], own: OwnSpacing) -> Trial? {
  survey = problem.rig.survey
  var level = 0.0
  exact_aim = level_aim(survey, corners(wanted), level, own)
  var trial = try fit_to(problem, wanted, exact_aim, lengths)
  for _ in 0..4 {
    nudge = 1e-6 * survey.spacing
    eased_aim = level_aim(survey, trial.aim.points, level + nudge, own)
    eased = Trial.near(problem, eased_aim, trial.lengths, trial.poses) else break
    rise = nudge * trial.cost().sqrt() / (trial.cost().sqrt() - eased.cost().sqrt())
    if not (0.02 * level < rise < 10.0 * survey.spacing) { break }

    // Stopping short leaves the next fit something to steer by.
    level += 0.9 * rise
    aim = level_aim(survey, trial.aim.points, level, own)
    trial = fit_to(problem, wanted, aim, trial.lengths) else break
  }

  trial
}
