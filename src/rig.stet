// The towed gear, as a net of ropes between joints, and the job that it has to do.
import ./cable { Cable, Flow, Vector }
import ./winch { Length, Winch }

// A place where ropes meet: a tow point, a deflector, a junction or a streamer's head.
pub data Joint {
  name: Text,
  fixed_at: Vector? = none,  // Only a tow point is fixed.
  drag_area: F64 = 0.0,      // An area times its coefficient.
  lift_area: F64 = 0.0,      // The same. It's negative for a lift to port.
}

pub type Payout = fixed(Length) | winched(Winch)

// `from` and `to` are positions in the rig's joints.
pub data Rope { name: Text, from: Size, to: Size, cable: Cable, payout: Payout }

// The length with no tension on it.
pub fn Rope.length(self) -> Length {
  match @payout {
    :fixed(length) => length
    :winched(winch) => winch.paid_out
  }
}

pub data Streamer { name: Text, head: Size, cable: Cable, length: F64, tail_drag_area: F64 }

// Every tenth of a knot up to the top speed is solved, so it needs some limit.
pub type TopSpeed = Decimal(1) where 0.1 <= it <= 100, "must be from 0.1 to 100"

// A speed and a cross current, in tenths of a knot.
pub data Point { speed: Int, current: Int }

// What a whole survey may meet: every point from `low` to `high` inclusive.
pub data Envelope { low: Point, high: Point, spacing_tolerance: F64 }

// Speeds are in knots.
pub data Survey {
  speed: F64,
  cross_current: F64,
  top_speed: TopSpeed,
  spacing: F64,
  spacing_tolerance: F64,
  envelope: Envelope? = none,
}

pub data Rig {
  survey: Survey,
  joints: List<Joint>,
  ropes: List<Rope>,
  streamers: List<Streamer>,  // These are in order from port to starboard.
}

// The rigs are the same, except that any of the ropes may have `from` and `to` exchanged.
pub spec fn Rig.is_same_but_for_ends(self, other: Rig) -> Bool {
  identical(other, Rig { ..self, ropes: other.ropes })
    and other.ropes.size == @ropes.size
    and every at, rope in @ropes {
      identical(other.ropes[at], rope)
        or identical(other.ropes[at], Rope { ..rope, from: rope.to, to: rope.from })
    }
}

pub fn Rig.flow_at(self, speed: F64) -> Flow { Flow.of(speed, @survey.cross_current) }

pub fn Rig.lengths(self) -> List<F64> { @ropes.map(rope => winch.to_float(rope.length())) }

// Lines are numbered with the ropes first, and the streamers after them.
pub fn Rig.line_name(self, line: Size) -> Str {
  if line < @ropes.size { @ropes[line].name } else { @streamers[line - @ropes.size].name }
}

// The positions of the ropes that are on winches.
pub fn Rig.winched_ropes(self) -> List<Size> {
  var found = List<Size>()
  for at, rope in @ropes {
    if rope.payout is :winched(_) { found.push(at) }
  }

  found
}

pub fn Rig.winch(self, rope: Size) -> Winch {
  :winched(winch) = @ropes[rope].payout else panic("only a rope on a winch has marks")
  winch
}
