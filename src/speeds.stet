// The speeds at which a rig works, found by solving it at each tenth of a knot.
import ./approval { assess }
import ./rig { Rig }

// The speeds from `low` to `high` inclusive, in tenths of a knot.
pub data Band { low: Int, high: Int }

pub data Speeds {
  approved: List<Band>,
  even: List<Band>,  // The approved speeds at which the spacing is also within its tolerance.
}

pub fn knots(tenths: Int) -> F64 {
  claim if 0 <= tenths <= 1000 { (result * 10.0 - F64(tenths)).abs() <= 1e-12 }

  F64(tenths) / 10.0
}

// Returns none for a speed or a current that isn't a whole number of tenths.
pub fn whole_tenths(exact_knots: F64) -> Int? {
  nearest = try (exact_knots * 10.0).round().to_int()
  if knots(nearest) == exact_knots { nearest } else { none }
}

expect whole_tenths(6.2) == 62
  and whole_tenths(-0.3) == -3
  and whole_tenths(4.55) is none
  and whole_tenths(1e300) is none

pub spec fn covers(bands: [Band], tenths: Int) -> Bool {
  any band in bands { band.low <= tenths <= band.high }
}

pub fn sweep(rig: Rig) -> Speeds {
  // The bands hold every approved speed up to the ship's top speed, and no other.
  claim every tenths: Int {
    covers(result.approved, tenths)
      == (1 <= tenths <= rig.survey.top_speed.units and assess(rig, knots(tenths)) is :approved(_))
  }

  // The even bands hold just those of them at which every gap is within its tolerance.
  claim every tenths: Int {
    if covers(result.even, tenths) { covers(result.approved, tenths) }
  }

  claim if rig.streamers.size >= 2 {
    every tenths: Int {
      covers(result.even, tenths)
        == (1 <= tenths <= rig.survey.top_speed.units
          and assess(rig, knots(tenths)) is :approved(shape)
          and shape.has_even_gaps(rig.survey))
    }
  }

  var approved = List<Band>(), even = List<Band>()
  for tenths in 1..rig.survey.top_speed.units + 1 {
    :approved(shape) = assess(rig, knots(tenths)) else continue
    include(edit approved, tenths)
    if shape.is_even(rig.survey) { include(edit even, tenths) }
  }

  Speeds { approved, even }
}

pub fn include(edit bands: List<Band>, tenths: Int) {
  claim every other: Int {
    covers(bands, other) == (other == tenths or covers(old bands, other))
  }

  if edit bands.last() is some(band) and band.low <= band.high and band.high == tenths - 1 {
    band.high = tenths
  } else {
    bands.push(Band { low: tenths, high: tenths })
  }
}
