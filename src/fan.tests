import vectors { vec2 }
import ./approval
import ./samples
import ./winch

fn least_clearance(rig: Rig) -> F64 {
  solved = shape.solve(rig, 4.5) else panic("no steady shape")
  clearances(rig, Rows.of(rig), solved).min() else panic("there are ropes")
}

test "the clearance shrinks as a rope sags toward its neighbour, and goes on below zero" {
  angles = [470, 480, 500, 520].map(metres => {
    least_clearance(samples.example_with("port tow", winch.Metres.units(metres * 1000)))
  })

  expect angles[0] >= angles[1] > 0.0 > angles[2] > angles[3]
}

test "a rope from amidships is compared with the outer lead-in, which it passes or crosses" {
  (metres, crosses) = each((510, false), (570, true))
  var rig = samples.example_with("port tow", winch.Metres.units(metres * 1000))
  rig.joints[0].fixed_at = vec2(-40.0, 0.0)
  expect (least_clearance(rig) < 0.0) == crosses
}

test "it doesn't matter which end of a rope is named first" {
  var rig = samples.example()
  for edit rope in rig.ropes { swap(edit rope.from, edit rope.to) }
  expect least_clearance(rig).is_near(least_clearance(samples.example()), 1e-5)
}

type Drum = Int where 0 <= it <= 5
type Trim = Int where -4 <= it <= 4  // This is in marks of the coarsest drum, which are 2 m.
type Current = Int where -10 <= it <= 10

// The search keeps every clearance above 0.002, and can't avoid a crossing that none of them shows.
test "as a rope is paid out, the clearance is gone by the time that anything crosses" (
  eased: Drum,
  trims: [Trim; 6],
  current: Current,
) {
  var lengths = [410, 370, 360, 360, 370, 410]
  for at, marks in trims { lengths[at] += 2 * marks }
  for _ in 0..20 {
    lengths[eased] += 4
    rig = samples.closed_spread(lengths, F64(current) / 20.0).rig()
    solved = shape.solve(rig, 4.5) else continue
    if not approval.find_tangles(solved).is_empty() { expect least_clearance(rig) < 0.002 }
  }
}

test "a crossing close to the ship is only seen by looking there" {
  (pairs, drum, metres) = each((4, 8, 18), (6, 11, -18))
  rig = samples.wide_rig(pairs, at => if at == drum { metres } else { 0 }, has_centre_rope: true)
  solved = shape.solve(rig, 4.5) else panic("no steady shape")
  expect not approval.find_tangles(solved).is_empty() and least_clearance(rig) > 0.0
  expect clearances(rig, Rows.of(rig), solved, looks_near_ship: true).any(angle => angle < 0.0)
}
