import vectors { vec2 }
import ./samples
import ./winch

fn least_clearance(rig: Rig) -> F64 {
  solved = shape.solve(rig, 4.5) else panic("no steady shape")
  clearances(rig, solved).min() else panic("there are ropes")
}

test "the clearance shrinks as a rope sags toward its neighbour, and goes on below zero" {
  angles = [470, 480, 500, 520].map(metres => {
    least_clearance(samples.example_with("port tow", winch.Metres.units(metres * 1000)))
  })

  expect angles[0] >= angles[1] > 0.0 > angles[2] > angles[3]
}

test "a rope from amidships is compared with the outer lead-in, which it passes or crosses" {
  (metres, crosses) = each((510, false), (570, true))
  var rig = samples.example_with("port tow", winch.Metres.units(metres * 1000))
  rig.joints[0].fixed_at = vec2(-40.0, 0.0)
  expect (least_clearance(rig) < 0.0) == crosses
}

test "it doesn't matter which end of a rope is named first" {
  var rig = samples.example()
  for edit rope in rig.ropes { swap(edit rope.from, edit rope.to) }
  expect least_clearance(rig).is_near(least_clearance(samples.example()), 1e-5)
}
