import ./samples
import ./winch { Length }

fn standing_at(first: Length, second: Length) -> Standing? {
  var described = samples.overloaded_when_fast()
  (described.ropes[1].length_m, described.ropes[2].length_m) = (first, second)
  Standing.of(described.rig())
}

test "a standing counts the unapproved points, and leaves their errors out" {
  given = standing_at(306, 318) else panic("not approved")
  expect given.unapproved == 7 and given.is_even and not given.works()
  expect given.worst_error < 0.5

  uneven = standing_at(312, 318) else panic("not approved")
  expect uneven.unapproved == 0 and not uneven.is_even and not uneven.works()
  expect uneven.worst_error.is_near(3.16, 0.005)

  expect standing_at(312, 312) is some(best) and best.works()
  expect standing_at(282, 360) is none
}

test "the ship's own error counts, even where it isn't among the points" {
  var rig = samples.uneven_when_reversed().rig()
  rig.survey.cross_current = -0.9
  standing = Standing.of(rig) else panic("not approved")
  expect standing.worst_error == approved_error(rig)
}

test "approved points come first, then even spacing and then the error, and a tie is no better" {
  best_first = [
    (0, true, 0.5),
    (0, true, 9.0),
    (0, false, 2.0),
    (0, false, 80.0),
    (1, true, 0.0),
  ].map(((unapproved, is_even, worst_error)) => {
    Standing { outcomes: [], unapproved, is_even, worst_error }
  })

  (i, j) = (each(0..5), each(0..5))
  expect best_first[i].beats(best_first[j]) == (i < j)
}
