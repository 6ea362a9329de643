// The file in which the gear engineer describes a rig. README.md explains its fields.
import graph
import json { Json }
import vectors { vec2 }
import ./cable { Cable }
import ./rig { Envelope, Joint, Payout, Point, Rig, Rope, Streamer, Survey, TopSpeed }
import ./winch { Length, Winch }

const least_min_tension_kn = 0.01
const most_working_load_kn = 1e6
const most_points = 1000

pub type Positive = F64 where it > 0.0, "must be more than 0"
type NotNegative = F64 where it >= 0.0, "can't be negative"
type Name = Text where is_name(it), "has to be one line of text, and not blank"

// A name is printed in the report and in the plan, and XML has no way to write U+FFFE or U+FFFF.
fn is_name(text: Str) -> Bool {
  not text.is_blank()
    and not text.chars.any(char => char.is_unsafe_to_print() or Int(char) is 0xFFFE | 0xFFFF)
}

pub data Description {
  speed_knots: Positive,
  cross_current_knots: F64 = 0.0,
  top_speed_knots: TopSpeed = 10.0,
  spacing_m: Positive,
  spacing_tolerance_m: Positive,
  envelope: EnvelopeEntry? = none,
  cables: Map<Text, CableEntry>,
  tow_points: List<TowPoint>,
  deflectors: List<Deflector>,
  junctions: List<Junction> = [],
  streamers: List<StreamerEntry>,
  ropes: List<RopeEntry>,
}

pub Description is Json

pub type Knots = Decimal(1)

// Each pair is low and then high.
pub data EnvelopeEntry {
  speed_knots: (Knots, Knots),
  cross_current_knots: (Knots, Knots),
  spacing_tolerance_m: Positive? = none,
}

pub data CableEntry {
  diameter_mm: Positive,
  normal_drag: Positive,
  skin_drag: Positive,
  stiffness_kn: Positive,
  working_load_kn: Positive,
  min_tension_kn: Positive? = none,
}

pub data TowPoint { name: Name, starboard_m: F64, aft_m: F64 = 0.0 }
pub type Side = port | starboard
pub data Deflector { name: Name, side: Side, area_m2: Positive, lift: Positive, drag: NotNegative }
pub data Junction { name: Name, drag_m2: NotNegative = 0.0 }

pub data StreamerEntry {
  name: Name,
  cable: Text,
  length_m: Length,
  head_drag_m2: NotNegative = 0.0,
  tail_drag_m2: NotNegative = 0.0,
}

pub data RopeEntry {
  name: Name,
  from: Text,
  to: Text,
  cable: Text,
  length_m: Length,
  drum: Drum? = none,
}

pub data Drum { mark_m: Length, capacity_m: Length, least_m: Length? = none }

// A description that can't be read, or doesn't make a rig.
pub data Mistake { message: Text }

fn mistake(take message: Text) -> Mistake { Mistake { message } }

pub fn Description.read(source: [u8]) -> Description {
  json.decode_strict<Description>(source, accepts_non_finite: false) catch e { fail mistake("{e}") }
}

// The same description as JSON, but with the lengths that the ropes have in `rig`.
pub fn Description.written_with_lengths(self, rig: Rig) -> Text {
  require rig.ropes.size == @ropes.size

  ropes =
    List.filled_by(@ropes.size, at => RopeEntry { ..@ropes[at], length_m: rig.ropes[at].length() })
  json.pretty(json.encode(Description { ..self, ropes })) + "\n"
}

// The cable has the figures that the file gives under this name, in metres and newtons.
spec fn Description.sets_cable(self, name: Text, cable: Cable) -> Bool {
  @cables.get(name) is some(entry)
    and identical(cable.diameter, entry.diameter_mm / 1000.0)
    and identical(cable.normal_drag, entry.normal_drag)
    and identical(cable.skin_drag, entry.skin_drag)
    and identical(cable.stiffness, entry.stiffness_kn * 1000.0)
    and identical(cable.working_load, entry.working_load_kn * 1000.0)
    and identical(cable.min_tension, match entry.min_tension_kn {
      some(given) => given * 1000.0
      none => entry.working_load_kn / 100.0 * 1000.0
    })
}

spec fn has_real_limits(cable: Cable) -> Bool {
  10.0 <= cable.min_tension <= cable.working_load <= 1e9
}

spec fn RopeEntry.sets_payout(self, payout: Payout) -> Bool {
  match payout {
    :fixed(length) => @drum is none and length == @length_m
    :winched(winch) => @drum is some(drum)
      and winch.mark == drum.mark_m
      and winch.least == (drum.least_m else drum.mark_m)
      and winch.capacity == drum.capacity_m
      and winch.paid_out == @length_m
  }
}

spec fn Description.allows(self, entry: EnvelopeEntry) -> Bool {
  (slowest, fastest) = (entry.speed_knots.0.units, entry.speed_knots.1.units)
  (lowest, highest) = (entry.cross_current_knots.0.units, entry.cross_current_knots.1.units)
  1 <= slowest <= fastest <= @top_speed_knots.units
    and lowest <= highest
    and (fastest - slowest + 1) * (highest - lowest + 1) <= 1000
    and if entry.spacing_tolerance_m is some(given) { given >= @spacing_tolerance_m }
}

spec fn Description.sets_envelope(self, made: Envelope?) -> Bool {
  entry = @envelope else return made is none
  @allows(entry)
    and made is some(envelope)
    and envelope.low.speed == entry.speed_knots.0.units
    and envelope.high.speed == entry.speed_knots.1.units
    and envelope.low.current == entry.cross_current_knots.0.units
    and envelope.high.current == entry.cross_current_knots.1.units
    and identical(envelope.spacing_tolerance, entry.spacing_tolerance_m else @spacing_tolerance_m)
}

spec fn is_named(joints: [Joint], at: Int, name: Text) -> Bool {
  0 <= at < joints.size and joints[at].name == name
}

// If the joint has this name, it's free, and has this drag and no lift.
spec fn sets_drag(joint: Joint, name: Text, drag_area: F64) -> Bool {
  if joint.name == name { identical(joint, Joint { name, drag_area }) }
}

pub fn Description.rig(self) -> Rig {
  claim if succeeds { result.streamers.size >= 2 }

  // The rules are applied to the gear that was described: each rope has its own ends, cable and
  // drum, and the streamers have their own figures, in the order in which they were listed.
  claim if succeeds {
    result.ropes.size == @ropes.size and every at, rope in result.ropes {
      rope.name == @ropes[at].name
        and is_named(result.joints, rope.from, @ropes[at].from)
        and is_named(result.joints, rope.to, @ropes[at].to)
        and @sets_cable(@ropes[at].cable, rope.cable)
        and @ropes[at].sets_payout(rope.payout)
    }
  }

  claim if succeeds {
    result.streamers.size == @streamers.size and every at, streamer in result.streamers {
      streamer.name == @streamers[at].name
        and is_named(result.joints, streamer.head, @streamers[at].name)
        and @sets_cable(@streamers[at].cable, streamer.cable)
        and identical(streamer.length, F64(@streamers[at].length_m.units) / 1000.0)
        and identical(streamer.tail_drag_area, @streamers[at].tail_drag_m2)
    }
  }

  // Each junction is among the joints, and it and each streamer's head have their own drag.
  claim if succeeds {
    (every junction in @junctions {
      any joint in result.joints { joint.name == junction.name }
    })
      and every joint in result.joints {
        (every junction in @junctions { sets_drag(joint, junction.name, junction.drag_m2) })
          and every streamer in @streamers {
            sets_drag(joint, streamer.name, streamer.head_drag_m2)
          }
      }
  }

  // No line is judged by a minimum that's too fine for the solver, or a load that can't be printed.
  claim if succeeds {
    (every rope in result.ropes { has_real_limits(rope.cable) })
      and every streamer in result.streamers { has_real_limits(streamer.cable) }
  }

  claim if succeeds {
    identical(result.survey.speed, @speed_knots)
      and identical(result.survey.cross_current, @cross_current_knots)
      and result.survey.top_speed == @top_speed_knots
      and identical(result.survey.spacing, @spacing_m)
      and identical(result.survey.spacing_tolerance, @spacing_tolerance_m)
  }

  claim if succeeds { @sets_envelope(result.survey.envelope) }

  if @streamers.size < 2 { fail mistake("a spread needs at least two streamers") }
  check_bounds(@cables)
  joints = @joints()
  check_unique(joints.map(joint => joint.name) + @ropes.map(rope => rope.name))

  var ropes = List<Rope>()
  for entry in @ropes {
    if entry.from == entry.to { fail mistake("{entry.name} has both ends on {entry.to}") }
    ropes.push(Rope {
      name: entry.name,
      from: find_joint(joints, entry.from, entry.name),
      to: find_joint(joints, entry.to, entry.name),
      cable: @find_cable(entry.cable, entry.name),
      payout: entry.payout(),
    })
  }

  var streamers = List<Streamer>()
  for entry in @streamers {
    streamers.push(Streamer {
      name: entry.name,
      head: find_joint(joints, entry.name, entry.name),
      cable: @find_cable(entry.cable, entry.name),
      length: winch.to_float(entry.length_m),
      tail_drag_area: entry.tail_drag_m2,
    })
  }

  check_all_towed(joints, ropes)
  Rig { survey: @survey(), joints, ropes, streamers }
}

fn Description.survey(self) -> Survey {
  Survey {
    speed: @speed_knots,
    cross_current: @cross_current_knots,
    top_speed: @top_speed_knots,
    spacing: @spacing_m,
    spacing_tolerance: @spacing_tolerance_m,
    envelope: @checked_envelope(),
  }
}

fn Description.checked_envelope(self) -> Envelope? {
  claim succeeds == if @envelope is some(entry) { @allows(entry) }
  claim if succeeds { @sets_envelope(result) }

  entry = try @envelope
  low = Point { speed: entry.speed_knots.0.units, current: entry.cross_current_knots.0.units }
  high = Point { speed: entry.speed_knots.1.units, current: entry.cross_current_knots.1.units }
  if low.speed > high.speed or low.current > high.current {
    fail mistake("each of the envelope's pairs has to be low and then high")
  }

  if low.speed < 1 or high.speed > @top_speed_knots.units {
    fail mistake("the envelope's speeds have to be from 0.1 knots to the top speed")
  }

  // Two currents can be too far apart for an Int.
  current_count = i128(high.current) - i128(low.current) + 1
  if current_count * i128(high.speed - low.speed + 1) > most_points {
    fail mistake("the envelope can't have over 1,000 points")
  }

  if entry.spacing_tolerance_m is some(given) and not (given >= @spacing_tolerance_m) {
    fail mistake("the envelope's spacing tolerance can't be under the rig's")
  }

  Envelope { low, high, spacing_tolerance: entry.spacing_tolerance_m else @spacing_tolerance_m }
}

fn Description.joints(self) -> List<Joint> {
  @tow_points.map(point => Joint {
    name: point.name,
    fixed_at: vec2(point.aft_m, point.starboard_m),
  })
    + @deflectors.map(deflector => deflector.joint())
    + @junctions.map(junction => Joint { name: junction.name, drag_area: junction.drag_m2 })
    + @streamers.map(streamer => Joint { name: streamer.name, drag_area: streamer.head_drag_m2 })
}

fn Deflector.joint(self) -> Joint {
  lift_area = match @side {
    :port => -@area_m2 * @lift
    :starboard => @area_m2 * @lift
  }

  Joint { name: @name, drag_area: @area_m2 * @drag, lift_area }
}

fn RopeEntry.payout(self) -> Payout {
  drum = @drum else return :fixed(@length_m)
  :winched(Winch.new(drum.mark_m, drum.capacity_m, @length_m, drum.least_m) catch refusal {
    fail mistake(match refusal {
      :between_marks => "the length of {@name} isn't a whole number of marks"
      :under_least => "the length of {@name} is less than its drum's least_m"
      :over_capacity => "the length of {@name} is more than its drum holds"
    })
  })
}

fn CableEntry.minimum_kn(self) -> F64 { @min_tension_kn else @working_load_kn / 100.0 }

spec fn are_within_bounds(cables: Map<Text, CableEntry>) -> Bool {
  every _, entry in cables { entry.minimum_kn() >= 0.01 and entry.working_load_kn <= 1e6 }
}

fn check_bounds(cables: Map<Text, CableEntry>) {
  claim succeeds == are_within_bounds(cables)

  for name, entry in cables {
    if not (entry.working_load_kn <= most_working_load_kn) {
      fail mistake("the working load of {name} can't be over 1,000,000 kN")
    }

    if not (entry.minimum_kn() >= least_min_tension_kn) {
      fail mistake("the minimum tension of {name} has to be at least 0.01 kN")
    }
  }
}

fn Description.find_cable(self, name: Str, user: Str) -> Cable {
  proved require are_within_bounds(@cables)

  claim if succeeds { has_real_limits(result) }

  entry = @cables.get(name) else fail mistake("{user} is made of {name}, which isn't in cables")
  min_tension_kn = entry.minimum_kn()
  if min_tension_kn >= entry.working_load_kn {
    fail mistake("the minimum tension of {name} has to be below its working load")
  }

  Cable {
    diameter: entry.diameter_mm / 1000.0,
    normal_drag: entry.normal_drag,
    skin_drag: entry.skin_drag,
    stiffness: entry.stiffness_kn * 1000.0,
    min_tension: min_tension_kn * 1000.0,
    working_load: entry.working_load_kn * 1000.0,
  }
}

fn find_joint(joints: [Joint], name: Str, user: Str) -> Size {
  joints.find_where(joint => joint.name == name) else fail mistake(
    "{user} leads to {name}, which isn't a tow point, deflector, junction or streamer"
  )
}

fn check_unique(names: [Name]) {
  claim if succeeds {
    every i, name in names {
      every j in 0..i { names[j] != name }
    }
  }

  var seen = Set<Text>()
  for name in names {
    if seen.has(name) { fail mistake("the name {name} is used twice") }
    seen.add(name)
  }
}

fn check_all_towed(joints: [Joint], ropes: [Rope]) {
  var groups = graph.UnionFind.new()
  ship = joints.size
  for index, joint in joints {
    if joint.fixed_at is not none { _ = groups.union(index, ship) }
  }

  for rope in ropes { _ = groups.union(rope.from, rope.to) }
  for index, joint in joints {
    if groups.find(index) != groups.find(ship) {
      fail mistake("no ropes join {joint.name} to the ship")
    }
  }
}
