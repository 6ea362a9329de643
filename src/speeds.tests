import ./samples

test "a gap in the speeds starts a new band" {
  var bands = List<Band>()
  for tenths in [3, 4, 5, 7, 9, 10] { include(edit bands, tenths) }
  expect bands == [Band { low: 3, high: 5 }, Band { low: 7, high: 7 }, Band { low: 9, high: 10 }]
}

// With no current the shape hardly changes with speed, and tensions go by its square. At 4.5 knots
// a spreader has 5.6 kN and a spur has 20.4, so the first falls to 1.5 kN at 2.33 knots, and the
// second reaches 50 kN at 7.05.
test "the range runs from where a rope stops being slack to where one is overloaded" {
  var rig = samples.example()
  rig.survey.cross_current = 0.0
  expect sweep(rig) == Speeds { approved: [Band { low: 24, high: 70 }], even: [] }

  rig.survey.top_speed = 5.5
  rig.survey.spacing_tolerance = 125.0
  expect sweep(rig).approved == [Band { low: 24, high: 55 }]
  expect sweep(rig).even == [Band { low: 24, high: 55 }]
}

test "no speed is approved if the gear is overloaded before it's taut" {
  var rig = samples.example()
  rig.ropes[6].cable.working_load = 4000.0
  expect sweep(rig) == Speeds { approved: [], even: [] }
}

// The worst gap is 1.99 m out at 4.1 knots and 2.01 m at 4.2, where 2 m is allowed.
test "the even speeds may be only some of the approved ones" {
  rig = samples.closed_spread([410, 370, 360, 360, 370, 410], 0.5).rig()
  expect sweep(rig)
    == Speeds { approved: [Band { low: 14, high: 56 }], even: [Band { low: 14, high: 41 }] }
}
