import ./description { EnvelopeEntry }
import ./samples

test "a search that takes each rope by itself overlooks a bight in a row, at every point" {
  var described = samples.with_cut_spreader(samples.loose_spreader)
  described.envelope = EnvelopeEntry { speed_knots: (4.4, 4.5), cross_current_knots: (0.3, 0.3) }
  rig = described.rig()
  expect Problem.of(rig).standing_of(rig) is none
  expect Problem.of(rig).rope_by_rope().standing_of(rig) is some(apart) and apart.unapproved == 0
}

test "it overlooks no other fault" {
  var described = samples.with_cut_spreader(samples.loose_spreader)
  described.speed_knots = each(2.0, 8.0)  // Ropes are slack at the first, and then overloaded.
  for rig in [
    described.rig(),
    samples.six_streamers(samples.loose_spreader).rig(),
    samples.six_streamers(samples.tangled_lengths).rig(),
  ] {
    expect Problem.of(rig).rope_by_rope().standing_of(rig) is none
  }
}

test "it judges a rig with no rows as any search does" {
  rig = each(samples.overloaded_when_fast(), samples.uneven_when_reversed()).rig()
  expect Problem.of(rig).rope_by_rope().standing_of(rig) == Standing.of(rig)
}

test "the ship's own point is an envelope of one point, or none if it's between the tenths" {
  var rig = samples.overloaded_when_fast().rig()
  expect envelope.points(Problem.at_own_point(rig).rig) == [Point { speed: 45, current: 3 }]
  expect Problem.of(rig).has_other_points() and not Problem.at_own_point(rig).has_other_points()

  rig.survey.speed = 4.55
  own = Problem.at_own_point(rig)
  expect own.rig.survey.envelope is none and own.goes_to_limits and own.looks_near_ship
}
