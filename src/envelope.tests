import ./description { Description, EnvelopeEntry, Knots }
import ./samples

fn with_envelope(speed_knots: (Knots, Knots), cross_current_knots: (Knots, Knots)) -> Description {
  var described = samples.closed_spread([410, 370, 360, 360, 370, 410])
  described.envelope = EnvelopeEntry { speed_knots, cross_current_knots }
  described
}

test "the points go by current and then speed, with both ends included" {
  expect points(with_envelope((4.2, 4.3), (-0.1, 0.1)).rig()).map(at => (at.current, at.speed))
    == [(-1, 42), (-1, 43), (0, 42), (0, 43), (1, 42), (1, 43)]
  expect points(with_envelope((4, 4), (2, 2)).rig()) == [Point { speed: 40, current: 20 }]
  expect judge(samples.example()) == []
}

// In this current the rig is slack at 1.3 knots, even up to 4.1 and overloaded at 5.7.
test "a point holds only if it's approved and even, by the envelope's own tolerance" {
  var described = with_envelope((1.3, 5.7), (0.5, 0.5))
  for outcome in judge(described.rig()) {
    expect outcome.is_approved() == (14 <= outcome.point.speed <= 56)
    expect outcome.holds() == (14 <= outcome.point.speed <= 41)
  }

  if edit described.envelope is some(entry) { entry.spacing_tolerance_m = 3.0 }
  expect judge(described.rig()).count(at => at.holds()) == 43
}

test "the most load may be a rope's or a streamer's" {
  var rig = with_envelope((4.5, 4.5), (0, 0)).rig()
  :approved(shape) = assess(rig, 4.5) else panic("not approved")
  rig.ropes[9].cable.working_load = shape.ropes[9].most_tension / 0.9
  expect judge(rig)[0].figures is some(figures) and figures.most_load.is_near(90.0, 1e-9)

  rig.streamers[2].cable.working_load = shape.streamers[2].most_tension / 0.95
  expect judge(rig)[0].figures is some(figures) and figures.most_load.is_near(95.0, 1e-9)
}

test "a current that no sea has is judged like any other" {
  current = Knots.units(each(Int.min_value(), Int.max_value(), 10_000_000))
  expect judge(with_envelope((0.1, 0.1), (current, current)).rig()).all(at => not at.is_approved())
}
