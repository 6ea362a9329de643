import ./approval { assess }
import ./description { Drum, EnvelopeEntry, Knots }
import ./envelope { rig_at }
import ./rig { Rig }
import ./samples { six_streamers }
import ./standing { Standing }
import ./trim { trim }
import ./winch { Length, Metres }

fn within_2_m(speed_knots: (Knots, Knots), cross_current_knots: (Knots, Knots)) -> EnvelopeEntry {
  EnvelopeEntry { speed_knots, cross_current_knots, spacing_tolerance_m: 2.0 }
}

fn works(rig: Rig) -> Bool { Standing.of(rig) is some(standing) and standing.works() }

test "lines that would cross at the envelope's edge are kept apart" {
  given = six_streamers(envelope: within_2_m((3.6, 4.8), (-0.8, 0.8))).rig()
  var for_own = copy given
  for_own.survey.envelope = none
  for_own = Rig { ..trim(for_own), survey: given.survey }
  expect assess(rig_at(for_own, Point { speed: 36, current: -8 }), 3.6) is :rejected(_, _)
  expect works(trim(given)) and works(trim(for_own))
}

test "a setting is found that has under 1% to spare on its working loads" {
  var known = trim(six_streamers(envelope: within_2_m((4.2, 4.8), (-0.5, 0.5))).rig())
  var most = List.filled(known.ropes.size, 0.0)
  for point in envelope.points(known) {
    there = rig_at(known, point)
    :approved(shape) = assess(there, there.survey.speed) else panic("not approved")
    for at, line in shape.ropes { most[at] = max(most[at], line.most_tension) }
  }

  var given = six_streamers(envelope: within_2_m((4.2, 4.8), (-0.5, 0.5))).rig()
  for at, edit rope in given.ropes { rope.cable.working_load = 1.008 * most[at] }
  expect not works(given) and works(trim(given))
}

test "speeds that no setting can reach don't spoil the rest" {
  set_time_limit(120s)
  var described = six_streamers(envelope: within_2_m((5.8, 7), (-0.8, -0.8)))
  for _, edit cable in described.cables { cable.working_load_kn *= 3.0 }
  described.cables["streamer"].working_load_kn = 40.0  // They're overloaded from 6.4 knots.
  standing = Standing.of(trim(described.rig())) else panic("not approved")
  expect standing.is_even and standing.unapproved == 7 and standing.worst_error < 1.0
}

test "if the ship's own speed can't be approved, the lengths stay as they were" {
  var rig = six_streamers(envelope: within_2_m((4.5, 4.6), (0, 0))).rig()
  rig.survey.speed = 9.0
  expect trim(rig) == rig
}

test "a rig with an envelope and no winches stays as it is" {
  var rig = samples.overloaded_when_fast().rig()
  for edit rope in rig.ropes { rope.payout = :fixed(rope.length()) }
  expect trim(rig) == rig
}

// Each of 14 marks on two drums, in every combination.
test "gives the best of all settings, whether or not any works" {
  set_time_limit(120s)
  var described = samples.overloaded_when_fast()
  described.envelope = EnvelopeEntry { speed_knots: (4.5, 4.9), cross_current_knots: (0.2, 0.3) }
  described.cables["lead-in"].working_load_kn = each(18.5, 19.9, 21.0, 90.0)
  described.spacing_m = each(204.0, 209.5, 213.0)
  found = Standing.of(trim(described.rig())) else panic("not approved")
  for first in 47..=60 {
    for second in 47..=60 {
      described.ropes[1].length_m = Metres.units(6000 * first)
      described.ropes[2].length_m = Metres.units(6000 * second)
      other = Standing.of(described.rig()) else continue
      expect found.works() or not other.beats(found)
    }
  }
}

// Aiming 10% inside these limits hauls in lead-in 5 by 40 m, and from there no setting is even.
test "a setting is found that aiming for room to spare leads away from" {
  set_time_limit(120s)
  var described = six_streamers(envelope: within_2_m((3.6, 3.8), (-1.2, 1.6)))
  described.spacing_tolerance_m = 2.41
  if edit described.envelope is some(entry) { entry.spacing_tolerance_m = none }
  (described.deflectors[0].area_m2, described.deflectors[1].area_m2) = (13.655, 15.144)
  limits = [
    ("tow rope", 12.99, 29.5),
    ("lead-in", 0.3, 44.42),
    ("spreader", 0.3, 42.84),
    ("streamer", 0.3, 90.0),
  ]
  for (name, least, most) in limits {
    edit cable = described.cables[name]
    (cable.min_tension_kn, cable.working_load_kn) = (least, most)
  }

  drums: List<(Length, Drum)> = [
    (516, Drum { mark_m: 1, capacity_m: 527.8 }),
    (476, Drum { mark_m: 1, capacity_m: 496.6 }),
    (450, Drum { mark_m: 1, capacity_m: 600 }),
    (414, Drum { mark_m: 1, capacity_m: 600 }),
    (381, Drum { mark_m: 1, capacity_m: 600, least_m: 380.8 }),
    (430, Drum { mark_m: 1, capacity_m: 600 }),
    (451, Drum { mark_m: 1, capacity_m: 451, least_m: 428.9 }),
    (489, Drum { mark_m: 1, capacity_m: 800 }),
  ]
  for at, (metres, drum) in drums {
    (described.ropes[at].length_m, described.ropes[at].drum) = (metres, drum)
  }

  expect works(trim(described.rig()))
}
