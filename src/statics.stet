// Finds the pose in which a net is steady, by Newton's method.
import parallel
import vectors { vec2 }
import ./cable { Flow, Vector }
import ./estimate { estimate }
import ./net { Net, Pose, Span, Spring, Springs }

// How far a rope may miss its joint, as a share of its length, and how much force may be left over
// at a joint, as a share of the forces that meet there.
const tolerance = 1e-9

const max_steps = 40
const max_strides = 200

spec fn reaches_far_joint(net: Net, pose: Pose, rope: Int) -> Bool {
  span = net.spans[rope]
  chord = pose.places[span.to] - pose.places[span.from]
  (span.far_end(net.flow, pose.pulls[rope]).at - chord).length() <= 1e-9 * span.length
}

// How a rope pulls on its joints. It draws `from` on by `near`, and holds `to` back by `far`.
data Tie { from: Size, to: Size, near: Vector, far: Vector }

// Only claims call this.
fn find_ties(net: Net, pose: Pose) -> List<Tie> {
  List.filled_by(net.spans.size, at => {
    (span, near) = (net.spans[at], pose.pulls[at])
    Tie { from: span.from, to: span.to, near, far: span.far_end(net.flow, near).pull }
  })
}

// The sum of the forces on a joint, from its own load and these ropes, and the sum of their sizes.
spec fn forces_on(joint: Int, load: Vector, ties: [Tie]) -> (Vector, F64) {
  tie = ties.last() else return (load, load.length())
  var (sum, size) = forces_on(joint, load, ties[..ties.size - 1])
  if tie.from == joint { (sum, size) = (sum + tie.near, size + tie.near.length()) }
  if tie.to == joint { (sum, size) = (sum - tie.far, size + tie.far.length()) }
  (sum, size)
}

// Returns true if every rope reaches its far joint, and the forces cancel at every free joint.
pub fn is_steady(net: Net, pose: Pose) -> Bool {
  claim if result {
    every rope in 0..net.spans.size { reaches_far_joint(net, pose, rope) }
  }

  claim if result and find_ties(net, pose) returns ties {
    every joint, fixed_at in net.fixed_at {
      if fixed_at is some(place) {
        pose.places[joint] == place
      } else {
        (sum, size) = forces_on(joint, net.loads[joint], ties)
        sum.length() <= 1e-9 * size
      }
    }
  }

  var left_over = copy net.loads, total = net.loads.map(load => load.length())
  for index, span in net.spans {
    invariant left_over.size == net.loads.size and total.size == net.loads.size
    invariant if find_ties(net, pose) returns ties {
      every joint, load in net.loads {
        identical((left_over[joint], total[joint]), forces_on(joint, load, ties[..index]))
      }
    }

    pull = pose.pulls[index]
    end = span.far_end(net.flow, pull)
    miss = (end.at - span.chord(pose.places)).length()
    if not (miss <= tolerance * span.length) { return false }
    left_over[span.from] += pull
    left_over[span.to] -= end.pull
    total[span.from] += pull.length()
    total[span.to] += end.pull.length()
  }

  for joint, fixed_at in net.fixed_at {
    is_held = match fixed_at {
      some(place) => pose.places[joint] == place
      none => left_over[joint].length() <= tolerance * total[joint]
    }

    if not is_held { return false }
  }

  true
}

// Returns none if no steady pose was found.
pub fn settle(net: Net) -> Pose? {
  claim if result is some(pose) { is_steady(net, pose) }

  // The estimate takes each rope to be nearly straight, so it can be too far out for a loose one.
  settle_from_estimate(net) else settle_gradually(net)
}

fn settle_from_estimate(net: Net) -> Pose? {
  claim if result is some(pose) { is_steady(net, pose) }

  settle_from(net, try estimate(net))
}

// Settles the net with short, elastic ropes, which are all taut. Then it follows that pose as they
// turn into the real ropes, in strides that shorten wherever it would lose it.
fn settle_gradually(net: Net) -> Pose? {
  claim if result is some(pose) { is_steady(net, pose) }

  var pose = try settle_from_estimate(elastic(net, 1.0)), left = 1.0, stride = 0.25
  for _ in 0..max_strides {
    if settle_from(elastic(net, left - stride), pose) is some(next) {
      pose = next
      left -= stride
      if left == 0.0 { return settle_from(net, pose) }
      stride = min(2.0 * stride, left)
    } else {
      stride /= 4.0
      if stride < left / 1000.0 { break }
    }
  }

  none
}

// At a `share` of 1, each rope is half its length, and a typical load stretches it back. At 0 it's
// the real rope.
fn elastic(net: Net, share: F64) -> Net {
  give = share / net.typical_load()
  var changed = copy net
  for edit span in changed.spans {
    span.length *= 1.0 - share / 2.0
    span.cable.stiffness = 1.0 / (1.0 / span.cable.stiffness + give)
  }

  changed
}

// This is much quicker than `settle`, but needs a start that's close.
pub fn settle_from(net: Net, start: Pose) -> Pose? {
  claim if result is some(pose) { is_steady(net, pose) }

  var pose = copy start
  for _ in 0..max_steps {
    pose = try step(net, pose)
    if is_steady(net, pose) { return pose }
  }

  none
}

// This gives what `settle_from` does, but is quicker. `springs` are those for `start`, from before
// the length of `rope` was nudged.
pub fn settle_nudged(net: Net, start: Pose, take springs: List<Springs>, rope: Size) -> Pose? {
  claim if result is some(pose) { is_steady(net, pose) }

  springs[rope] = springs_for(net, start, rope)
  pose = try step_by(net, start, springs)
  if is_steady(net, pose) { pose } else { settle_from(net, start) }
}

pub fn all_springs(net: Net, pose: Pose) -> List<Springs> {
  parallel.filled_by(net.spans.size, rope => springs_for(net, pose, rope))
}

fn springs_for(net: Net, pose: Pose, rope: Size) -> Springs {
  linearized(net.spans[rope], net.flow, pose.pulls[rope], net.spans[rope].chord(pose.places))
}

fn step(net: Net, pose: Pose) -> Pose? { step_by(net, pose, all_springs(net, pose)) }

fn step_by(net: Net, pose: Pose, springs: [Springs]) -> Pose? {
  var next = try net.balance(springs, pose.places)

  // No pull changes by more than half its size in one step. One that passed through zero would turn
  // its rope into a strut.
  for index, edit pull in next.pulls {
    before = pose.pulls[index]
    share = 0.5 * before.length() / (pull - before).length()
    if share < 1.0 { pull = before.mix(pull, share) }
  }

  next
}

// Returns springs that act like the rope for as long as its pull stays close to this one.
fn linearized(span: Span, flow: Flow, pull: Vector, chord: Vector) -> Springs {
  // Nudge the pull along two directions, and see how the far end answers.
  nudges = [pull.scale(1e-5), pull.perpendicular().scale(1e-5)]
  var moves = [vec2(0.0, 0.0); 2], end_changes = [vec2(0.0, 0.0); 2]
  for index, nudge in nudges {
    more = span.far_end(flow, pull + nudge.scale(0.5))
    less = span.far_end(flow, pull - nudge.scale(0.5))
    moves[index] = more.at - less.at
    end_changes[index] = more.pull - less.pull
  }

  end = span.far_end(flow, pull)
  Springs {
    start: spring_through(end.at - chord, pull, moves, nudges),
    end: spring_through(end.at - chord, end.pull, moves, end_changes),
  }
}

// The spring that gives `force` once the chord has changed by `miss`, and adds `changes[i]` if it
// changes by `moves[i]` more.
fn spring_through(miss: Vector, force: Vector, moves: [Vector; 2], changes: [Vector; 2]) -> Spring {
  inverse_area = 1.0 / moves[0].cross(moves[1])
  per_x = (changes[0].scale(moves[1].y) - changes[1].scale(moves[0].y)).scale(inverse_area)
  per_y = (changes[1].scale(moves[0].x) - changes[0].scale(moves[1].x)).scale(inverse_area)
  Spring { base: force - per_x.scale(miss.x) - per_y.scale(miss.y), per_x, per_y }
}
