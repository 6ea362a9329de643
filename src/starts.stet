// Lengths for a search to start from: those that were given, and those that put the streamers'
// heads abreast at several distances astern.
import ./best { with_lengths }
import ./estimate { estimate }
import ./net { Net }
import ./problem { Problem }
import ./rig { Rig }
import ./rows { Rows, Step }
import ./winch { to_float }

// How far astern the streamers' heads are put, as a multiple of how far they are now.
const nearby_setbacks = [1.0, 0.7, 1.4]

// The same, as a multiple of the width of the spread, and with the likeliest first.
const fresh_setbacks = [0.35, 0.6, 1.0, 0.2, 0.45, 1.6, 2.5]

pub fn nearby(problem: Problem) -> List<List<F64>> {
  rig = problem.rig
  rows = problem.rows()
  [rig.lengths()]
    + nearby_setbacks.filter_map(factor => heads_abreast(rig, rows, now => now * factor))
}

// After the first, these hardly depend on the lengths that were given.
pub fn fresh(problem: Problem) -> List<List<F64>> {
  rig = problem.rig
  rows = problem.rows()
  width = rig.survey.spacing * F64(rig.streamers.size - 1)
  (least, most) = setback_limits(rig, rows)
  var setbacks = List<F64>()
  for factor in fresh_setbacks { setbacks.push_unique(min(max(factor * width, least), most)) }

  // In a tangle, a deflector may be nearest to the wrong head, so this takes two passes.
  [rig.lengths()] + setbacks.filter_map(setback => {
    rough = try heads_abreast(rig, rows, _ => setback)
    heads_abreast(with_lengths(rig, rough), rows, _ => setback)
  })
}

// How far astern the lead-ins could hold the heads abreast. If no distance suits them all, it's the
// range over which they disagree.
fn setback_limits(rig: Rig, rows: Rows) -> (F64, F64) {
  flow = rig.flow_at(rig.survey.speed)
  var least = 0.0, most = F64.infinity()
  for at, streamer in rig.streamers {
    for index, rope in rig.ropes {
      if rope.from != streamer.head and rope.to != streamer.head { continue }
      tow_point = rig.joints[rows.last_step(streamer.head, index).to].fixed_at else continue
      (aft, abeam) = (tow_point.dot(flow.direction), slot(rig, at) - tow_point.dot(flow.across()))
      (shortest, longest) = length_limits(rig, rows.row_of(index))
      least = max(least, aft + other_side(shortest, abeam))
      most = min(most, aft + other_side(longest, abeam))
    }
  }

  (min(least, most), max(least, most))
}

fn length_limits(rig: Rig, row: [Step]) -> (F64, F64) {
  limits = row.map(step => match rig.ropes[step.rope].payout {
    :fixed(length) => (to_float(length), to_float(length))
    :winched(winch) => (to_float(winch.least), to_float(winch.capacity))
  })

  (limits.sum(pair => pair.0), limits.sum(pair => pair.1))
}

// The third side of a right triangle. It's 0 if the hypotenuse is too short to make one.
fn other_side(hypotenuse: F64, side: F64) -> F64 {
  max(hypotenuse.powi(2) - side.powi(2), 0.0).sqrt()
}

// How far to starboard a streamer belongs.
fn slot(rig: Rig, streamer: Int) -> F64 {
  (F64(streamer) - F64(rig.streamers.size - 1) / 2.0) * rig.survey.spacing
}

// The lengths at which straight ropes would hold the streamers' heads abreast and evenly apart.
// Each other joint goes along with the head that's nearest to it, and a deflector lies abeam of
// that. `setback_from` is given how far astern the heads are now, and says how far they should be.
fn heads_abreast(rig: Rig, rows: Rows, setback_from: fn(F64) -> F64) -> List<F64>? {
  var lengths = rig.lengths()
  net = Net.of(rig, lengths, rig.survey.speed)
  places = (try estimate(net)).places
  heads = rig.streamers.map(streamer => places[streamer.head])
  setback = setback_from(heads.sum(head => head.dot(net.flow.direction)) / F64(heads.size))
  moved = List.filled_by(places.size, joint => {
    if net.fixed_at[joint] is not none { return places[joint] }
    nearest =
      heads.find_min_by(head => (head - places[joint]).length()) else panic("there are streamers")
    head = net.flow.direction.scale(setback) + net.flow.across().scale(slot(rig, nearest))
    from_head = places[joint] - heads[nearest]
    side = rig.joints[joint].lift_area.sign()
    head + if side == 0.0 { from_head } else { net.flow.across().scale(side * from_head.length()) }
  })

  // The winches in a row of ropes share what its fixed ones leave.
  for rope in rig.winched_ropes() {
    row = rows.row_of(rope)
    chord = (moved[row[row.size - 1].to] - moved[row[0].from]).length()
    fixed = row.filter(step => rig.ropes[step.rope].payout is :fixed(_))
    lengths[rope] = (chord - fixed.sum(step => lengths[step.rope])) / F64(row.size - fixed.size)
  }

  lengths
}
