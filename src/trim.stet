// Adjusts the lengths on the winches: first for the ship's own speed and current, and then for any
// envelope. Only if that gives no setting that works does it go on to slower searches.
import parallel
import ./approval { assess }
import ./best { Best, is_same_gear, with_lengths }
import ./cover
import ./envelope { holds_throughout, is_approved_and_even }
import ./estimate { estimate }
import ./fit { Aim, Trial, aims }
import ./marks
import ./net { Net }
import ./rig { Envelope, Point, Rig }
import ./speeds { whole_tenths }
import ./standing { approved_error, is_improvement }

// The search starts from the given lengths. Failing that, it starts from a level row of streamers,
// as far astern as they are now times one of these.
const setbacks = [1.0, 0.7, 1.4]

// Returns the rig with the best setting that was found, or as it is if there's no better one.
pub fn trim(rig: Rig) -> Rig {
  claim is_same_gear(rig, result)

  // New lengths are always approved, and strictly better than the old ones.
  claim identical(result, rig) or is_improvement(rig, result)

  // A rig that already works is left alone.
  claim if rig.streamers.size >= 2 and is_approved_and_even(rig) and holds_throughout(rig) {
    identical(result, rig)
  }

  claim if rig.survey.envelope is none
      and assess(rig, rig.survey.speed) is :approved(shape)
      and shape.is_even(rig.survey) {
    identical(result, rig)
  }

  var best = Best.new(rig)
  if best.works() { return best.rig }

  search_nearby(edit best, :one_by_one)
  if not best.works() { search_further(edit best) }
  proof standing.beating_is_improving(rig, best.rig)
  best.rig
}

// The answer is the same either way. Making every try at once is quicker if most of them will fail.
type Pace = one_by_one | all_at_once

fn search_nearby(edit best: Best, pace: Pace) {
  rig = copy best.given
  starts = [rig.lengths()] + setbacks.filter_map(factor => level_row(rig, factor))
  if not best.is_even() { seek_even(edit best, starts, pace) }
  if rig.survey.envelope is not none { cover.search(edit best, [best.rig.lengths()] + starts) }
}

fn seek_even(edit best: Best, starts: [List<F64>], pace: Pace) {
  rig = copy best.given
  tries = starts.flat_map(lengths => aims.map(aim => (lengths, aim)))
  for batch in tries.chunks(if pace is :one_by_one { 1 } else { tries.size }) {
    for outcome in parallel.map(batch, ((lengths, aim)) => search(rig, aim, lengths)) {
      found = outcome else continue
      best.offer(found)

      // An even setting ends this search, even if it lost for what it does to the envelope.
      if approved_error(with_lengths(rig, found)) is some(error)
          and error <= rig.survey.spacing_tolerance {
        return
      }
    }
  }
}

// The search for an envelope goes closer to the limits, and gives up spacing to stay inside them.
// So a rig that isn't even yet gets all that it would if its envelope were just its own point.
fn search_further(edit best: Best) {
  rig = copy best.given
  alone = at_own_point(rig)
  if best.is_even() or rig == alone { return }
  var own = Best.new(alone)
  search_nearby(edit own, :all_at_once)
  is_new_ground = own.is_even() or (own.standing is not none and best.standing is none)
  best.offer(own.rig.lengths())

  has_other_points = envelope.points(rig).any(point => not envelope.points(alone).has(point))
  if is_new_ground and has_other_points and not best.works() {
    cover.search(edit best, [own.rig.lengths()])
  }
}

// The rig with an envelope of just the ship's own speed and current. If those are between the
// tenths, it has no points at all, and is still searched as an envelope is.
fn at_own_point(rig: Rig) -> Rig {
  (low, high) = match (whole_tenths(rig.survey.speed), whole_tenths(rig.survey.cross_current)) {
    (some(speed), some(current)) => (Point { speed, current }, Point { speed, current })
    else => (Point { speed: 1, current: 1 }, Point { speed: 0, current: 0 })
  }

  var alone = copy rig
  alone.survey.envelope = Envelope { low, high, spacing_tolerance: rig.survey.spacing_tolerance }
  alone
}

fn search(rig: Rig, aim: Aim, lengths: [F64]) -> List<F64>? {
  fitted = fit.improve(rig, rig.winched_ropes(), try Trial.first(rig, aim, lengths), 40)
  marks.snap(rig, fitted)?.lengths
}

// The lengths at which straight ropes would hold the streamers' heads level and evenly apart. Each
// other joint goes along with the head that's nearest to it, and a deflector lies abeam of that.
fn level_row(rig: Rig, setback_factor: F64) -> List<F64>? {
  var lengths = rig.lengths()
  net = Net.of(rig, lengths, rig.survey.speed)
  places = (try estimate(net)).places
  heads = rig.streamers.map(streamer => places[streamer.head])
  setback = heads.sum(head => head.dot(net.flow.direction)) / F64(heads.size) * setback_factor
  moved = List.filled_by(places.size, joint => {
    if net.fixed_at[joint] is not none { return places[joint] }
    nearest =
      heads.find_min_by(head => (head - places[joint]).length()) else panic("there are streamers")
    offset = (F64(nearest) - F64(heads.size - 1) / 2.0) * rig.survey.spacing
    slot = net.flow.direction.scale(setback) + net.flow.across().scale(offset)
    from_head = places[joint] - heads[nearest]
    side = rig.joints[joint].lift_area.sign()
    slot + if side == 0.0 { from_head } else { net.flow.across().scale(side * from_head.length()) }
  })

  for rope in rig.winched_ropes() { lengths[rope] = net.spans[rope].chord(moved).length() }
  lengths
}
