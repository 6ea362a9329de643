import ./plain

const rope = Cable {
  diameter: 0.04,
  normal_drag: 1.2,
  skin_drag: 0.02,
  stiffness: 4e7,
  min_tension: 1e3,
  working_load: 2e5,
}

fn far_end(cable: Cable, flow: Flow, length: F64, pull: Vector) -> Station {
  cable.follow(flow, length, Station { at: vec2(0.0, 0.0), pull }, _ => {})
}

test "a cross current turns the flow and adds to its pressure" {
  flow = Flow.of(4.0, 3.0)
  expect (flow.direction - vec2(0.8, 0.6)).length() < 1e-12
  expect (flow.across() - vec2(-0.6, 0.8)).length() < 1e-12
  expect flow.pressure.is_near(3390.87, 0.01)  // Five knots is 2.5722 m/s.
}

test "a cable along the flow stays straight, and loses its skin drag" {
  flow = Flow { direction: vec2(1.0, 0.0), pressure: 1000.0 }
  end = far_end(rope, flow, 1000.0, vec2(10_000.0, 0.0))
  expect end.pull.x.is_near(10_000.0 - 2513.274, 0.001)
  expect end.at.x.is_near(1000.0 * (1.0 + (10_000.0 - 2513.274 / 2.0) / 4e7), 1e-6)
  expect end.at.y == 0.0
}

test "without skin drag or stretch, a cable lies in a catenary" {
  smooth = Cable { ..rope, skin_drag: 0.0, stiffness: 1e30 }
  flow = Flow { direction: vec2(1.0, 0.0), pressure: 1000.0 }
  radius = each(30.0, 100.0, 2000.0)  // This is the tension over the broadside drag of 48 N/m.
  end = far_end(smooth, flow, 100.0, vec2(0.0, 48.0 * radius))
  expect end.at.y.is_near(radius * (100.0 / radius).asinh(), 1e-4)
  expect end.at.x.is_near(radius - radius.hypot(100.0), 1e-4)
  expect end.pull.length().is_near(48.0 * radius, 1e-6)
}

// Takes the drag law as textbooks give it, a centimetre at a time.
fn plain_far_end(flow: Flow, length: Int, first_pull: Vector) -> Station {
  var at = vec2(0.0, 0.0), pull = first_pull
  for _ in 0..length * 100 {
    tangent = pull.scale(1.0 / pull.length())
    along = tangent.scale(tangent.dot(flow.direction))
    across = flow.direction - along
    drag =
      across.scale(1.2 * 0.04 * across.length()) + along.scale(0.02 * pi * 0.04 * along.length())
    at += tangent.scale(0.01 * (1.0 + pull.length() / 4e7))
    pull -= drag.scale(0.01 * flow.pressure)
  }

  Station { at, pull }
}

test "agrees with tiny plain steps, whichever way the cable leads" {
  flow = Flow.of(4.5, each(0.0, -1.0))
  angle = F64(each(0..12)) * pi / 6.0 + 0.1
  pull = vec2(angle.cos(), angle.sin()).scale(each(15_000.0, 150_000.0))
  end = far_end(rope, flow, 200.0, pull)
  expected = plain_far_end(flow, 200, pull)
  expect (end.at - expected.at).length() < 0.02
  expect (end.pull - expected.pull).length() < 2.0
}

// The rope starts near the tip of a loop that's a few metres across, and leads towards the ship.
test "agrees with a plain model where a loose rope bends sharply" {
  pull = vec2(each(-0.5, 0.0, 2.0), 1.0).scale(each(1000.0, 250.0))
  points = plain.walk(rope, vec2(4.5 * knot, 0.0), 400.0, pull)
  expect (far_end(rope, Flow.of(4.5, 0.0), 400.0, pull).at - points[1000]).length() < 0.005
}
