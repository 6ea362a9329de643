import math { pi }
import vectors { vec2 }
import ./description { CableEntry, Description }
import ./rig { Joint }
import ./samples
import ./winch { Length }

fn summary_of(rig: Rig) -> List<Text> { summary(rig, approval.assess(rig, rig.survey.speed)) }

test "names the streamers that have changed places" {
  var rig = samples.example()
  rig.streamers.swap(1, 2)
  expect summary_of(rig) == [
    "REJECTED at 4.5 knots with a cross current of 0.3 to starboard:",
    "- S3 isn't to port of S2",
  ]
  expect state_words(rig) == "the lines are tangled"
}

test "names a rope in a bight, and an overloaded streamer" {
  var rig = samples.example_with("spreader 1-2", 200)
  rig.ropes[7].cable.min_tension = 1.0
  rig.streamers[3].cable.working_load = 13_000.0
  expect summary_of(rig) == [
    "NOT APPROVED at 4.5 knots with a cross current of 0.3 to starboard:",
    "- spreader 1-2 is slack: it hangs in a bight",
    "- S4 is overloaded: 13.9 kN, over its working load of 13.0",
  ]
  expect state_words(rig) == "a line is slack or overloaded"
}

test "names a line that's too long to test for crossings" {
  var rig = samples.example()
  rig.streamers[1].length = 2e6
  rig.streamers[1].cable.skin_drag = 1.2e-5  // This leaves its drag as it was.
  expect summary_of(rig) == [
    "REJECTED at 4.5 knots with a cross current of 0.3 to starboard:",
    "- S2 reaches over 1,000 km, too far to test for crossings",
  ]
}

test "a rope that folds back on itself gives no shape, and no figures" {
  var rig = samples.example()
  rig.survey.cross_current = 0.0
  rig.joints.push(Joint { name: "boom", fixed_at: vec2(100.0, -18.0) })
  rig.ropes.push(Rope { ..rig.ropes[0], name: "boom line", to: 10, payout: :fixed(105) })
  expect summary_of(rig)
    == ["NOT APPROVED at 4.5 knots with no cross current: no steady shape was found."]
  expect figures(rig, approval.assess(rig, 4.5)) == []
  expect state_words(rig) == "no steady shape was found"
}

type StreamerMetres = Int where 2000 <= it <= 6000
type Millimetres = Int where 50 <= it <= 70
type Tenths = Int where 0 <= it <= 15  // This is in square metres.
type Kilonewtons = Int where 5 <= it <= 30
type Figures { length: StreamerMetres, diameter: Millimetres, tail_drag: Tenths, load: Kilonewtons }

// The tensions are worked out here by hand, from what the file says.
test "each streamer is worked out, judged and reported by its own figures" (drawn: [Figures; 4]) {
  var described = Description.read(samples.example_text)
  for at, edit streamer in described.streamers {
    streamer.cable = streamer.name
    streamer.length_m = Length(Metres.units(1000 * drawn[at].length))
    streamer.tail_drag_m2 = F64(drawn[at].tail_drag) / 10.0
    described.cables[streamer.name] = CableEntry {
      ..described.cables["streamer"],
      diameter_mm: F64(drawn[at].diameter),
      working_load_kn: F64(drawn[at].load),
    }
  }

  rig = described.rig()
  solved = shape.solve(rig, 4.5) else panic("no steady shape")
  rows = position_table(rig, solved).lines().map(row => row.words().map(word => "{word}"))
  pressure = 0.5 * 1025.0 * (4.5 * 4.5 + 0.3 * 0.3) * (1852.0 / 3600.0).powi(2)
  var overloads = List<Text>()
  for at, given in drawn {
    skin = pi * F64(given.diameter) / 1000.0 * F64(given.length)
    kn = pressure * (0.006 * skin + F64(given.tail_drag) / 10.0) / 1000.0
    (name, percent) = ("S{at + 1}", 100.0 * kn / F64(given.load))
    expect rows[at + 1][0] == name
    expect rows[at + 1].last_items(2) == [kn.to_fixed(1), "{percent.to_fixed(0)}%"]
    if percent > 100.0 {
      overloads.push(
        "- {name} is overloaded: {kn.to_fixed(1)} kN, over its working load of {given.load}.0"
      )
    }
  }

  // A tangle is reported in place of any overload.
  if approval.find_tangles(solved).is_empty() {
    expect summary_of(rig).filter(line => line.starts_with("- S")) == overloads
  }
}
