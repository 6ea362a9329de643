// How much room there is between the ropes that fan out from the ship. Unlike the test for
// crossings, this changes smoothly with their lengths, so a search can steer by it.
import ./cable { Vector }
import ./rig { Rig }
import ./shape { Shape }

const samples_per_pair = 12

// A rope from the ship, with its path leading away from the ship.
type Ray { path: List<Vector>, far_joint: Size }

// For each two neighbours, at several distances from the ship, the angle in radians by which the
// starboard one is to starboard of the other. It's negative where they've changed sides.
pub fn clearances(rig: Rig, shape: Shape) -> List<F64> {
  rays = find_rays(rig, shape).sorted_by(ray => (ray.start().y, bearing(ray.end() - ray.start())))
  var angles = List<F64>()
  for at in 1..rays.size {
    (port, starboard) = (rays[at - 1], rays[at])
    origin = port.start().mix(starboard.start(), 0.5)
    reach = min((port.end() - origin).length(), (starboard.end() - origin).length())

    // The two legs of a bridle meet at their far ends, so they're only compared nearer the ship.
    extent = if port.far_joint == starboard.far_joint { reach / 2.0 } else { reach }
    for sample in 1..=samples_per_pair {
      distance = extent * F64(sample) / F64(samples_per_pair)
      angles.push(starboard.bearing_at(origin, distance) - port.bearing_at(origin, distance))
    }
  }

  angles
}

fn find_rays(rig: Rig, shape: Shape) -> List<Ray> {
  var rays = List<Ray>()
  for at, rope in rig.ropes {
    if rig.joints[rope.from].fixed_at is not none {
      rays.push(Ray { path: shape.path_from(rope.from, at), far_joint: rope.to })
    } else if rig.joints[rope.to].fixed_at is not none {
      rays.push(Ray { path: shape.path_from(rope.to, at), far_joint: rope.from })
    }
  }

  rays
}

fn Ray.start(self) -> Vector { @path[0] }

fn Ray.end(self) -> Vector { @path[@path.size - 1] }

// The bearing of the place where the rope first gets this far from `origin`.
fn Ray.bearing_at(self, origin: Vector, distance: F64) -> F64 {
  at = @path.find_where(place => (place - origin).length() >= distance)
    else return bearing(@end() - origin)
  if at == 0 { return bearing(@start() - origin) }
  (near, far) = (@path[at - 1] - origin, @path[at] - origin)
  bearing(near.mix(far, (distance - near.length()) / (far.length() - near.length())))
}

// This is 0 for dead astern, and positive to starboard.
fn bearing(vector: Vector) -> F64 { vector.y.atan2(vector.x) }
