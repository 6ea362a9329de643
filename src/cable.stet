// How one cable lies in a steady stream of water, as seen from above.
//
// All is in metres, seconds and newtons. In every vector, x points aft and y to starboard.
import math { pi }
import vectors { Vec2, vec2 }

pub type Vector = Vec2<F64>

const water_density = 1025.0
const knot = 1852.0 / 3600.0

// A curve is worked out in this many equal stages. A taut cable takes one step for each.
const stage_count = 32

// The drag on one step may be at most this share of the tension, so a sharp bend gets short steps.
const max_change = 0.1

// A cable that doubles back has no tension at the fold, and would never get there without this.
const max_steps_per_stage = 1024.0

// The water, as the ship sees it go by.
pub data Flow {
  direction: Vector,  // This is a unit vector.
  pressure: F64,      // The drag on one square metre with a coefficient of 1.
}

// A positive cross current sets to starboard.
pub fn Flow.of(speed_knots: F64, cross_current_knots: F64) -> Flow {
  velocity = vec2(speed_knots, cross_current_knots).scale(knot)
  Flow { direction: unit(velocity), pressure: 0.5 * water_density * velocity.length_squared() }
}

// The unit vector that's square to the flow, on its starboard side.
pub fn Flow.across(self) -> Vector { vec2(-@direction.y, @direction.x) }

// What a rope or a streamer is made of.
pub data Cable {
  diameter: F64,
  normal_drag: F64,  // The coefficient for flow across the cable, on its diameter.
  skin_drag: F64,    // The coefficient for flow along the cable, on its circumference.
  stiffness: F64,    // The tension that would double its length, often called EA.
  min_tension: F64,
  working_load: F64,
}

// The drag on one metre that lies square to the flow.
pub fn Cable.broadside_drag(self, flow: Flow) -> F64 { flow.pressure * @normal_drag * @diameter }

// The drag on one metre that lies along the flow.
pub fn Cable.trailing_drag(self, flow: Flow) -> F64 { flow.pressure * @skin_drag * pi * @diameter }

pub fn Cable.stretched(self, length: F64, tension: F64) -> F64 {
  length * (1.0 + tension / @stiffness)
}

// A place on a cable. `pull` is the force that the rest of the cable puts on the part before this
// place, so it points along the cable, and its length is the tension.
pub data Station { at: Vector, pull: Vector }

pub fn Station.tension(self) -> F64 { @pull.length() }

// Follows `length` metres of unstretched cable from `start`, and returns the station at its far
// end. `visit` sees each station after the start.
//
// Drag along a cable changes only its tension, and drag across it changes only its direction. Each
// step applies half of the first, all of the second and then the other half. The turn is exact, as
// it's an arc of a catenary.
pub fn Cable.follow(self, flow: Flow, length: F64, start: Station, visit: fn(Station)) -> Station {
  stage = length / F64(stage_count)
  shortest = stage / max_steps_per_stage
  (friction, broadside) = (@trailing_drag(flow), @broadside_drag(flow))
  var at = start.at, tangent = unit(start.pull), tension = start.pull.length()
  for _ in 0..stage_count {
    var left = stage
    while left > 0.0 {
      turning = broadside * tangent.cross(flow.direction).abs()

      // With equal steps, the far end would jump whenever a stage needed one more of them.
      longest = max_change * tension.abs() / (friction + turning)
      step = if longest < left { min(max(longest, shortest), left) } else { left }
      left -= step

      tension -= friction * step / 2.0 * signed_square(tangent.dot(flow.direction))
      turn = flow.direction.scale(turning * step / tension)
      middle = unit(tangent - turn.scale(0.5))
      last = unit(tangent - turn)

      // This is Simpson's rule. A tension below zero means that the cable has doubled back.
      mean_tangent = (tangent + middle.scale(4.0) + last).scale(tension.sign() / 6.0)
      at += mean_tangent.scale(@stretched(step, tension.abs()))
      tangent = last
      tension -= friction * step / 2.0 * signed_square(tangent.dot(flow.direction))
      visit(Station { at, pull: tangent.scale(tension) })
    }
  }

  Station { at, pull: tangent.scale(tension) }
}

fn signed_square(x: F64) -> F64 { x * x.abs() }

// A zero vector gives NaNs, which no later check accepts.
fn unit(vector: Vector) -> Vector { vector.scale(1.0 / vector.length()) }
