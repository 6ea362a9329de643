// Adjusts the lengths on the winches. The search only proposes settings. Each is put on the marks,
// solved afresh and judged by the same rules as the engineer's own.
import ./envelope { holds_throughout, is_approved_and_even }
import ./estimate { estimate }
import ./fit { Aim, Trial }
import ./marks
import ./net { Net }
import ./rig { Rig, Rope }
import ./standing { Standing, is_improvement }

// The search first tries for exact spacing with room to spare, and then for what's just enough.
const aims = [Aim { leeway: 0.0, margin: 0.1 }, Aim { leeway: 0.8, margin: 0.02 }]

// It starts from the given lengths. Failing that, it starts from a level row of streamers, as far
// astern as they are now times one of these.
const setbacks = [1.0, 0.7, 1.4]

// The ropes are the same, but for how much a winch has paid out.
spec fn is_same_rope(before: Rope, after: Rope) -> Bool {
  identical(after, Rope { ..before, payout: after.payout }) and match before.payout {
    :fixed(_) => after.payout == before.payout
    :winched(winch) => after.payout is :winched(moved)
      and moved.mark == winch.mark
      and moved.least == winch.least
      and moved.capacity == winch.capacity
  }
}

pub spec fn is_same_gear(before: Rig, after: Rig) -> Bool {
  identical(after, Rig { ..before, ropes: after.ropes })
    and after.ropes.size == before.ropes.size
    and every at in 0..before.ropes.size { is_same_rope(before.ropes[at], after.ropes[at]) }
}

// The best setting so far, with its standing.
type Best { given: Rig, rig: Rig, standing: Standing? }
  claim is_same_gear(@given, @rig)
  claim identical(@standing, Standing.of(@rig))
  claim identical(@rig, @given) or is_improvement(@given, @rig)

fn Best.works(self) -> Bool { @standing is some(standing) and standing.works() }

// Takes the marks that are nearest to `lengths`, if they're strictly better.
fn Best.offer(edit self, lengths: [F64]) {
  candidate = with_lengths(@given, lengths)
  standing = Standing.of(candidate) else return
  if @standing is some(held) and not standing.beats(held) { return }
  (@rig, @standing) = (candidate, standing)
}

// Returns the rig with the best setting that was found, or as it is if there's no better one.
pub fn trim(rig: Rig) -> Rig {
  claim is_same_gear(rig, result)

  // New lengths are always approved, and strictly better than the old ones.
  claim identical(result, rig) or is_improvement(rig, result)

  // A rig that already works is left alone.
  claim if rig.streamers.size >= 2 and is_approved_and_even(rig) and holds_throughout(rig) {
    identical(result, rig)
  }

  var best = Best { given: rig, rig, standing: Standing.of(rig) }
  starts = [rig.lengths()] + setbacks.filter_map(factor => level_row(rig, factor))
  for (lengths, aim) in starts.flat_map(lengths => aims.map(aim => (lengths, aim))) {
    if best.works() { break }
    best.offer(search(rig, aim, lengths) else continue)
  }

  best.rig
}

fn search(rig: Rig, aim: Aim, lengths: [F64]) -> List<F64>? {
  fitted = fit.improve(rig, rig.winched_ropes(), try Trial.first(rig, aim, lengths), 40)
  marks.snap(rig, fitted)?.lengths
}

// Sets each winch to the mark that's nearest to its rope's place in `lengths`.
fn with_lengths(rig: Rig, lengths: [F64]) -> Rig {
  claim is_same_gear(rig, result)

  Rig {
    ..rig,
    ropes: List.filled_by(rig.ropes.size, at => with_length(rig.ropes[at], lengths[at])),
  }
}

fn with_length(rope: Rope, length: F64) -> Rope {
  claim is_same_rope(rope, result)

  :winched(winch) = rope.payout else return rope
  moved = winch.at_mark(marks.nearest_mark(winch, length)) else panic("the mark is on the drum")
  Rope { ..rope, payout: :winched(moved) }
}

// The lengths at which straight ropes would hold the streamers' heads level and evenly apart. Each
// other joint goes along with the head that's nearest to it, and a deflector lies abeam of that.
fn level_row(rig: Rig, setback_factor: F64) -> List<F64>? {
  var lengths = rig.lengths()
  net = Net.of(rig, lengths, rig.survey.speed)
  places = (try estimate(net)).places
  heads = rig.streamers.map(streamer => places[streamer.head])
  setback = heads.sum(head => head.dot(net.flow.direction)) / F64(heads.size) * setback_factor
  moved = List.filled_by(places.size, joint => {
    if net.fixed_at[joint] is not none { return places[joint] }
    nearest =
      heads.find_min_by(head => (head - places[joint]).length()) else panic("there are streamers")
    offset = (F64(nearest) - F64(heads.size - 1) / 2.0) * rig.survey.spacing
    slot = net.flow.direction.scale(setback) + net.flow.across().scale(offset)
    from_head = places[joint] - heads[nearest]
    side = rig.joints[joint].lift_area.sign()
    slot + if side == 0.0 { from_head } else { net.flow.across().scale(side * from_head.length()) }
  })

  for rope in rig.winched_ropes() { lengths[rope] = net.spans[rope].chord(moved).length() }
  lengths
}
