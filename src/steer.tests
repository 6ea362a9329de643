import ./samples

test "the corners of a row are its ends, and a single point is its own" {
  row = [41, 42, 43].map(speed => Point { speed, current: 5 })
  expect corners(row) == [row[0], row[2]]
  expect corners(row[..1]) == [row[0]] and corners([]) == []
}

// Lead-in 1 is overloaded at 4.7 knots unless it's paid out. Lead-in 2 is from 4.9, and has no
// drum.
test "points that are out of reach are given up, and no others" {
  var described = samples.overloaded_when_fast()
  described.ropes[2].drum = none
  rig = described.rig()
  wanted = [45, 46, 47, 49, 50, 51].map(speed => Point { speed, current: 3 })
  (kept, _) = most_approvable(Problem.of(rig), wanted, rig.lengths()) else panic("no steady shape")
  expect kept.map(point => point.speed).sorted() == [45, 46, 47]
}

// The gap is at one extreme in a current of about 0.3 knots, and at the other at the row's ends.
test "a point between the corners is steered by, if it does worse than they do" {
  rig = samples.uneven_when_reversed().rig()
  wanted = List.filled_by(19, at => Point { speed: 45, current: at - 6 })
  trial =
    level_out(Problem.of(rig), wanted, rig.lengths(), :may_be_uneven) else panic("no steady shape")
  expect trial.aim.points.any(point => -6 < point.current < 12)
}
