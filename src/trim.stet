// Adjusts the lengths on the winches: first for the ship's own speed and current, and then for any
// envelope.
import ./approval { assess }
import ./best { Best, is_same_gear, with_lengths }
import ./cover
import ./envelope { holds_throughout, is_approved_and_even }
import ./estimate { estimate }
import ./fit { Aim, Trial, aims }
import ./marks
import ./net { Net }
import ./rig { Rig }
import ./standing { approved_error, is_improvement }

// The search starts from the given lengths. Failing that, it starts from a level row of streamers,
// as far astern as they are now times one of these.
const setbacks = [1.0, 0.7, 1.4]

// Returns the rig with the best setting that was found, or as it is if there's no better one.
pub fn trim(rig: Rig) -> Rig {
  claim is_same_gear(rig, result)

  // New lengths are always approved, and strictly better than the old ones.
  claim identical(result, rig) or is_improvement(rig, result)

  // A rig that already works is left alone.
  claim if rig.streamers.size >= 2 and is_approved_and_even(rig) and holds_throughout(rig) {
    identical(result, rig)
  }

  claim if rig.survey.envelope is none
      and assess(rig, rig.survey.speed) is :approved(shape)
      and shape.is_even(rig.survey) {
    identical(result, rig)
  }

  var best = Best.new(rig)
  if best.works() { return best.rig }

  starts = [rig.lengths()] + setbacks.filter_map(factor => level_row(rig, factor))
  for (lengths, aim) in starts.flat_map(lengths => aims.map(aim => (lengths, aim))) {
    if best.is_even() { break }
    found = search(rig, aim, lengths) else continue
    best.offer(found)

    // An even setting ends this search, even if it lost for what it does to the envelope.
    if approved_error(with_lengths(rig, found)) is some(error)
        and error <= rig.survey.spacing_tolerance {
      break
    }
  }

  if rig.survey.envelope is not none { cover.search(edit best, starts) }
  proof standing.beating_is_improving(rig, best.rig)
  best.rig
}

fn search(rig: Rig, aim: Aim, lengths: [F64]) -> List<F64>? {
  fitted = fit.improve(rig, rig.winched_ropes(), try Trial.first(rig, aim, lengths), 40)
  marks.snap(rig, fitted)?.lengths
}

// The lengths at which straight ropes would hold the streamers' heads level and evenly apart. Each
// other joint goes along with the head that's nearest to it, and a deflector lies abeam of that.
fn level_row(rig: Rig, setback_factor: F64) -> List<F64>? {
  var lengths = rig.lengths()
  net = Net.of(rig, lengths, rig.survey.speed)
  places = (try estimate(net)).places
  heads = rig.streamers.map(streamer => places[streamer.head])
  setback = heads.sum(head => head.dot(net.flow.direction)) / F64(heads.size) * setback_factor
  moved = List.filled_by(places.size, joint => {
    if net.fixed_at[joint] is not none { return places[joint] }
    nearest =
      heads.find_min_by(head => (head - places[joint]).length()) else panic("there are streamers")
    offset = (F64(nearest) - F64(heads.size - 1) / 2.0) * rig.survey.spacing
    slot = net.flow.direction.scale(setback) + net.flow.across().scale(offset)
    from_head = places[joint] - heads[nearest]
    side = rig.joints[joint].lift_area.sign()
    slot + if side == 0.0 { from_head } else { net.flow.across().scale(side * from_head.length()) }
  })

  for rope in rig.winched_ropes() { lengths[rope] = net.spans[rope].chord(moved).length() }
  lengths
}
