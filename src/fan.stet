// How much room there is around the ropes that fan out from the ship. Unlike the test for
// crossings, this changes smoothly with their lengths, so a search can steer by it.
import math { pi }
import ./cable { Flow, Vector }
import ./rig { Rig }
import ./rows { Rows }
import ./shape { Shape }

// Two ropes are compared at these many twelfths of their way from the ship.
const usual_samples: List<F64> = [1.0, 2.0, 3.0, 4.0, 5.0, 6.0, 7.0, 8.0, 9.0, 10.0, 11.0, 12.0]

// Ropes from one tow point can cross before the first of those, unless they're kept well apart.
const samples_near_ship: List<F64> = [0.05, 0.4]

// A rope or a row from the ship, with its path leading away from the ship. `rope` is its last.
type Ray { rope: Size, path: List<Vector>, far_joint: Size }

// Angles in radians, between each two neighbours and then at each rope's far joint. One is negative
// where two ropes have changed sides.
pub fn clearances(rig: Rig, rows: Rows, shape: Shape, looks_near_ship: Bool = false) -> List<F64> {
  twelfths = if looks_near_ship { samples_near_ship + usual_samples } else { copy usual_samples }
  var rays = find_rays(rig, rows, shape)
  stern = rays.map(ray => ray.start().x).max() else panic("the gear is joined to the ship")
  rays.sort_by(ray => (ray.offset_at(stern), bearing(ray.end() - ray.start())))
  var angles = List<F64>()
  for at in 1..rays.size {
    angles.extend(rays[at - 1].clearances_to(rays[at], twelfths))
  }

  for ray in rays { angles.extend(ray.leads(rig, rows, shape)) }
  angles
}

// A rope between two tow points doesn't lead away from the ship, and is left out.
fn find_rays(rig: Rig, rows: Rows, shape: Shape) -> List<Ray> {
  var rays = List<Ray>()
  for at, rope in rig.ropes {
    near = if rig.joints[rope.from].fixed_at is none { rope.to } else { rope.from }
    if rig.joints[near].fixed_at is none { continue }
    last = rows.last_step(near, at)
    if rig.joints[last.to].fixed_at is not none { continue }
    var path = shape.path_from(near, at)
    for step in rows.onward(near, at)[1..] {
      path.extend(shape.path_from(step.from, step.rope)[1..])
    }

    rays.push(Ray { rope: last.rope, path, far_joint: last.to })
  }

  rays
}

// How far to starboard the rope's chord is at `aft`, or at its nearer end if it doesn't get there.
fn Ray.offset_at(self, aft: F64) -> F64 {
  if @start().x >= aft { return @start().y }
  if @end().x <= aft { return @end().y }
  place_at(aft, @start(), @end()).y
}

// At several distances from the ship, the angle by which `next` is to starboard of this rope.
fn Ray.clearances_to(self, next: Ray, twelfths: [F64]) -> List<F64> {
  // They can't meet ahead of the after one's tow point.
  aft = max(@start().x, next.start().x)
  (some(port), some(starboard)) =
    (@part_from(aft), next.part_from(aft)) else return List.filled(twelfths.size, pi)

  origin = port.start().mix(starboard.start(), 0.5)
  reach = min((port.end() - origin).length(), (starboard.end() - origin).length())

  // The two legs of a bridle meet at their far ends, so they're only compared nearer the ship.
  extent = if port.far_joint == starboard.far_joint { reach / 2.0 } else { reach }
  twelfths.map(sample => {
    distance = extent * sample / 12.0
    starboard.bearing_at(origin, distance) - port.bearing_at(origin, distance)
  })
}

// The rest of the rope, from where it first gets as far aft as this. It's none if it never does.
fn Ray.part_from(self, aft: F64) -> Ray? {
  at = try @path.find_where(place => place.x >= aft)
  if at == 0 { return self }
  Ray { ..self, path: [place_at(aft, @path[at - 1], @path[at])] + @path[at..] }
}

// The place that's this far aft, on the straight line through two others.
fn place_at(aft: F64, from: Vector, to: Vector) -> Vector {
  from.mix(to, (aft - from.x) / (to.x - from.x))
}

// A rope has to pass ahead of a streamer's head, so at its far joint it has to lie ahead of any
// rope that leads from there to a head. These are the angles by which it does.
fn Ray.leads(self, rig: Rig, rows: Rows, shape: Shape) -> List<F64> {
  flow = rig.flow_at(rig.survey.speed)
  own = off_upstream(flow, shape.heading_from(@far_joint, @rope))
  var angles = List<F64>()
  for at, rope in rig.ropes {
    if rope.from != @far_joint and rope.to != @far_joint { continue }
    beyond = rows.last_step(@far_joint, at).to
    if not rig.streamers.any(streamer => streamer.head == beyond) { continue }
    other = off_upstream(flow, shape.heading_from(@far_joint, at))
    angles.push(other.sign() * (other - own))
  }

  angles
}

// This is 0 for straight into the flow, and positive to starboard.
fn off_upstream(flow: Flow, heading: Vector) -> F64 {
  heading.dot(flow.across()).atan2(-heading.dot(flow.direction))
}

fn Ray.start(self) -> Vector { @path[0] }

fn Ray.end(self) -> Vector { @path[@path.size - 1] }

// The bearing of the place where the rope first gets this far from `origin`.
fn Ray.bearing_at(self, origin: Vector, distance: F64) -> F64 {
  at = @path.find_where(place => (place - origin).length() >= distance)
    else return bearing(@end() - origin)
  if at == 0 { return bearing(@start() - origin) }
  (near, far) = (@path[at - 1] - origin, @path[at] - origin)
  bearing(near.mix(far, (distance - near.length()) / (far.length() - near.length())))
}

// This is 0 for dead astern, and positive to starboard.
fn bearing(vector: Vector) -> F64 { vector.y.atan2(vector.x) }
