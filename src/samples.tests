// Rigs for the tests of several modules.
import ./cable { Cable }
import ./description { Description, Drum, EnvelopeEntry, Junction, Positive, RopeEntry }
import ./rig { Joint, Rig, Rope, Streamer, TopSpeed }
import ./winch { Length, Metres, Winch }

pub const example_text: Str = embed "../examples/four-streamers.json"

pub fn example() -> Rig { Description.read(example_text).rig() }

// The example, with the named rope cut to another length.
pub fn example_with(name: Str, length: Length) -> Rig {
  var rig = example()
  edit rope = rig.ropes.first_where(rope => rope.name == name) else panic("no such rope")
  rope.payout = match rope.payout {
    :fixed(_) => :fixed(length)
    :winched(winch) => :winched(Winch.new(winch.mark, winch.capacity, length))
  }

  rig
}

pub type Ring = no_ring | at_from | at_to

// Lengthens a rope by a ring and a strop, at one end. The ring becomes the last joint, and the
// strop the last rope.
pub fn add_ring(edit rig: Rig, at: Size, ring: Ring, length: Length = 10, drag_area: F64 = 0.0) {
  joint = rig.joints.size
  var strop = Rope { ..rig.ropes[at], name: "strop {joint}", payout: :fixed(length) }
  match ring {
    :no_ring => return
    :at_from => (strop.to, rig.ropes[at].from) = (joint, joint)
    :at_to => (strop.from, rig.ropes[at].to) = (joint, joint)
  }

  rig.joints.push(Joint { name: "ring {joint}", drag_area })
  rig.ropes.push(strop)
}

// Puts a ring into a rope, this far from its `from` end, which leaves its curve as it was.
pub fn cut_at_ring(edit rig: Rig, at: Size, millimetres: Int) {
  strop = Length(Metres.units(millimetres))
  rig.ropes[at].payout = :fixed(rig.ropes[at].length() - strop)
  add_ring(edit rig, at, :at_from, strop)
}

const closed_spread_text: Str = embed "../test/closed-spread.json"

// Four streamers with a spreader between each two, so that a lead-in can be eased until it carries
// little but its own drag. `lengths` are for the six drums, from port to starboard.
pub fn closed_spread(lengths: [Int; 6], cross_current: F64 = 0.0) -> Description {
  var described = Description.read(closed_spread_text)
  described.cross_current_knots = cross_current
  for at, metres in lengths { described.ropes[at].length_m = Metres.units(metres * 1000) }
  described
}

pub const six_streamers_text: Str = embed "../examples/six-streamers.json"

// Settings for the six streamers' eight drums, from port to starboard.
pub const usual_lengths = [480, 460, 420, 400, 400, 420, 460, 480]    // The example has these.
pub const even_lengths = [490, 449, 428, 394, 395, 429, 450, 490]     // Adjusting it gives these.
pub const tangled_lengths = [490, 480, 424, 392, 386, 430, 440, 484]  // Two lines cross.
pub const loose_spreader = [456, 440, 400, 398, 385, 442, 477, 472]   // Spreader 2-3 is in a bight.

// The example with six streamers. Each default is the example's own figure.
pub fn six_streamers(
  lengths: [Int; 8] = usual_lengths,
  speed_knots: Positive = 4.5,
  top_speed_knots: TopSpeed = 10.0,
  deflector_m2: Positive = 15.0,
  envelope: EnvelopeEntry? = none,
) -> Description {
  var described = Description {
    ..Description.read(six_streamers_text),
    speed_knots,
    top_speed_knots,
    envelope,
  }

  for at, metres in lengths { described.ropes[at].length_m = Metres.units(metres * 1000) }
  for edit deflector in described.deflectors { deflector.area_m2 = deflector_m2 }
  described
}

expect six_streamers() == Description.read(six_streamers_text)

// The six streamers, with a middle spreader, no drum on lead-in 2, and a junction 20 m before each
// head.
pub fn with_cut_lead_ins() -> Description {
  var described = six_streamers(deflector_m2: 25.0)
  described.spacing_m = 95.0
  for _, edit cable in described.cables { cable.min_tension_kn = 0.3 }
  described.ropes[2].drum = none
  described.ropes.push(RopeEntry {
    ..described.ropes[10],
    name: "spreader 3-4",
    from: "S3",
    to: "S4",
  })

  for at in 1..=6 {
    (whole, link) = (described.ropes[at], "link S{at}")
    described.junctions.push(Junction { name: link })
    described.ropes.push(RopeEntry {
      ..whole,
      name: "end S{at}",
      from: link,
      length_m: 20,
      drum: none,
    })

    described.ropes[at] = RopeEntry { ..whole, to: link, length_m: whole.length_m - 20 }
  }

  described
}

// The six streamers, with spreader 2-3 described as 68 m and 40 m that meet at a junction.
pub fn with_cut_spreader(lengths: [Int; 8]) -> Description {
  var described = six_streamers(lengths)
  described.junctions.push(Junction { name: "link" })
  whole = described.ropes[10]
  described.ropes[10] = RopeEntry { ..whole, to: "link", length_m: 68 }
  strop = RopeEntry { ..whole, name: "strop 2-3", from: "S3", to: "link", length_m: 40 }
  described.ropes.insert(11, strop)
  described
}

// The six streamers, with spreaders 2-3 and 4-5 this long, of which the last 40 m is a strop. Every
// minimum tension is low, so that a spreader hangs in a bight before it's slack by its tension.
pub fn with_long_spreaders(metres: Length) -> Description {
  var described = six_streamers(top_speed_knots: 7)
  for _, edit cable in described.cables { cable.min_tension_kn = 0.3 }
  for (at, gap) in [(10, "2-3"), (11, "4-5")] {
    (whole, ring) = (described.ropes[at], "ring {gap}")
    described.junctions.push(Junction { name: ring })
    described.ropes.push(RopeEntry { ..whole, name: "strop {gap}", from: ring, length_m: 40 })
    described.ropes[at] = RopeEntry { ..whole, to: ring, length_m: metres - 40 }
  }

  described
}

const two_streamers_text: Str = embed "../test/two-streamers.json"

// Its only drum is on lead-in 1, the second rope. It has 5 m marks, and a least length of 312 m.
pub fn two_streamers() -> Description { Description.read(two_streamers_text) }

// The same, with a drum on lead-in 2 as well. Within their limits, only 320 m and 304 m are even.
pub fn two_winches() -> Description {
  var described = two_streamers()
  (described.spacing_m, described.spacing_tolerance_m) = (210.0, 0.5)
  described.ropes[1].drum = Drum { mark_m: 5, capacity_m: 400, least_m: 320 }
  described.ropes[2].drum = Drum { mark_m: 4, capacity_m: 400, least_m: 300 }
  described.ropes[2].length_m = 348
  described
}

// Two winches with 6 m marks. It's even as given, but lead-in 1 is overloaded at the envelope's top
// speed.
pub fn overloaded_when_fast() -> Description {
  var described = two_streamers()
  (described.spacing_m, described.spacing_tolerance_m) = (209.5, 0.5)
  described.envelope = EnvelopeEntry { speed_knots: (4.3, 4.7), cross_current_knots: (-0.3, 0.3) }
  described.cables["lead-in"].working_load_kn = 19.9
  for (rope, metres) in [(1, Length(306)), (2, 318)] {
    described.ropes[rope].length_m = metres
    described.ropes[rope].drum = Drum { mark_m: 6, capacity_m: 360, least_m: 280 }
  }

  described
}

// One winch with fine marks. No setting is even in every current of its envelope.
pub fn uneven_when_reversed() -> Description {
  var described = two_streamers()
  (described.spacing_m, described.spacing_tolerance_m) = (210.0, 0.25)
  described.cross_current_knots = 0.6
  described.envelope = EnvelopeEntry { speed_knots: (4.5, 4.5), cross_current_knots: (-0.6, 0.6) }
  described.ropes[1].length_m = 323.5
  described.ropes[1].drum = Drum { mark_m: 0.5, capacity_m: 340, least_m: 300 }
  described
}

// A rig of the example's gear with more streamers, whose lengths are a rough guess. `error` gives
// the number of metres to add to the guess for each drum.
pub fn wide_rig(pairs: Int, error: fn(Int) -> Int, has_centre_rope: Bool = false) -> Rig {
  model = example()
  var rig = Rig { survey: model.survey, joints: copy model.joints[..4], ropes: [], streamers: [] }
  setback = 300.0 + 50.0 * F64(pairs)
  area = 2.0 * F64(pairs * pairs) + 5.5
  stronger = F64(pairs * pairs) / 4.0 + 1.0
  (tow_rope, lead_in) = (model.ropes[0].cable, model.ropes[1].cable)
  spreader = model.ropes[6].cable

  // Deflectors and heads make one row, from port to starboard.
  last = 2 * pairs + 1
  for place in 0..=last {
    is_port = place <= pairs
    joint = rig.joints.size
    is_deflector = place == 0 or place == last
    offset = (F64(place - pairs) - 0.5).abs() * 100.0
    reach = if is_deflector {
      (offset - 58.0).hypot(setback)
    } else {
      (offset - 6.0).hypot(setback)
    }

    marks = ((reach * 1.005).round().to_int() else panic("it's small")) + error(place)
    payout = Winch.new(1, 3000, Metres.units(marks * 1000))
    if is_deflector {
      lift_area = if is_port { -area } else { area }
      rig.joints.push(Joint { name: "D{place}", drag_area: area / 4.0, lift_area })
    } else {
      rig.joints.push(Joint { name: "S{place}", drag_area: 0.4 })
      rig.streamers.push(Streamer { ..model.streamers[0], name: "S{place}", head: joint })
    }

    tow_point = if is_deflector { 0 } else { 1 }
    rig.ropes.push(Rope {
      name: "line {place}",
      from: if is_port { tow_point } else { 3 - tow_point },
      to: joint,
      cable: if is_deflector { strengthened(tow_rope, stronger) } else { lead_in },
      payout: :winched(payout),
    })

    if place == 0 or (place == pairs + 1 and not has_centre_rope) { continue }
    rig.ropes.push(Rope {
      name: "spreader {place}",
      from: joint - 1,
      to: joint,
      cable: strengthened(spreader, stronger),
      payout: :fixed(if place == 1 or place == last { 60 } else { 102 }),
    })
  }

  rig
}

fn strengthened(cable: Cable, factor: F64) -> Cable {
  Cable { ..cable, stiffness: cable.stiffness * factor, working_load: cable.working_load * factor }
}
