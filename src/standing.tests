import ./samples
import ./winch { Length }

fn rig_with(first: Length, second: Length) -> Rig {
  var described = samples.overloaded_when_fast()
  (described.ropes[1].length_m, described.ropes[2].length_m) = (first, second)
  described.rig()
}

fn standing_at(first: Length, second: Length) -> Standing? { Standing.of(rig_with(first, second)) }

test "a standing counts the unapproved points, and leaves their errors out" {
  given = standing_at(306, 318) else panic("not approved")
  expect given.unapproved == 7 and given.is_even and not given.works()
  expect given.worst_error < 0.5

  uneven = standing_at(312, 318) else panic("not approved")
  expect uneven.unapproved == 0 and not uneven.is_even and not uneven.works()
  expect uneven.worst_error.is_near(3.16, 0.005)

  expect standing_at(312, 312) is some(best) and best.works()
  expect standing_at(282, 360) is none
}

test "the ship's own error counts, even where it isn't among the points" {
  var rig = samples.uneven_when_reversed().rig()
  rig.survey.cross_current = -0.9
  standing = Standing.of(rig) else panic("not approved")
  expect standing.worst_error == approved_error(rig)
}

test "approved points come first, then even spacing and then the error, and a tie is no better" {
  best_first = [
    (0, true, 0.5),
    (0, true, 9.0),
    (0, false, 2.0),
    (0, false, 80.0),
    (1, true, 0.0),
  ].map(((unapproved, is_even, worst_error)) => {
    Standing { outcomes: [], unapproved, is_even, worst_error }
  })

  (i, j) = (each(0..5), each(0..5))
  expect best_first[i].beats(best_first[j]) == (i < j)
}

test "a setting may replace any that's no better by that order, if it's approved itself" {
  best_first = [
    rig_with(312, 312),  // This works.
    rig_with(312, 318),  // These two are uneven.
    rig_with(360, 360),
    rig_with(306, 318),  // These three have 7 points unapproved, and the last is uneven.
    rig_with(300, 324),
    rig_with(300, 318),
    rig_with(330, 288),  // These four are overloaded at the ship's own speed.
    rig_with(324, 288),
    rig_with(282, 336),
    rig_with(282, 360),
  ]

  (i, j) = (each(0..10), each(0..10))
  expect may_replace(best_first[i], best_first[j]) == (i <= j and i < 6)
}

test "neither a tangle nor an overload may replace the other" {
  rigs = [360, 397, 420].map(metres => {
    var described = samples.closed_spread([410, 370, metres, 360, 370, 410])
    described.cables["streamer"].working_load_kn = 5.0
    described.rig()
  })

  expect assess(rigs[0], 4.5) is :strained(_, _)
  expect rigs[1..].all(rig => assess(rig, 4.5) is :rejected(_, _))
  (i, j) = (each(0..3), each(0..3))
  expect not may_replace(rigs[i], rigs[j])
}
