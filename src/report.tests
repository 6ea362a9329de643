import vectors { vec2 }
import ./rig { Joint }
import ./samples

fn summary_of(rig: Rig) -> List<Text> { summary(rig, approval.assess(rig, rig.survey.speed)) }

test "names the streamers that have changed places" {
  var rig = samples.example()
  rig.streamers.swap(1, 2)
  expect summary_of(rig) == [
    "REJECTED at 4.5 knots with a cross current of 0.3 to starboard:",
    "- S3 isn't to port of S2",
  ]
  expect state_words(rig) == "the lines are tangled"
}

test "names a rope in a bight, and an overloaded streamer" {
  var rig = samples.example_with("spreader 1-2", 200)
  rig.ropes[7].cable.min_tension = 1.0
  rig.streamers[3].cable.working_load = 13_000.0
  expect summary_of(rig) == [
    "NOT APPROVED at 4.5 knots with a cross current of 0.3 to starboard:",
    "- spreader 1-2 is slack: it hangs in a bight",
    "- S4 is overloaded: 13.9 kN, over its working load of 13.0",
  ]
  expect state_words(rig) == "a line is slack or overloaded"
}

test "names a line that's too long to test for crossings" {
  var rig = samples.example()
  rig.streamers[1].length = 2e6
  rig.streamers[1].cable.skin_drag = 1.2e-5  // This leaves its drag as it was.
  expect summary_of(rig) == [
    "REJECTED at 4.5 knots with a cross current of 0.3 to starboard:",
    "- S2 reaches over 1,000 km, too far to test for crossings",
  ]
}

test "a rope that folds back on itself gives no shape, and no figures" {
  var rig = samples.example()
  rig.survey.cross_current = 0.0
  rig.joints.push(Joint { name: "boom", fixed_at: vec2(100.0, -18.0) })
  rig.ropes.push(Rope { ..rig.ropes[0], name: "boom line", to: 10, payout: :fixed(105) })
  expect summary_of(rig)
    == ["NOT APPROVED at 4.5 knots with no cross current: no steady shape was found."]
  expect figures(rig, approval.assess(rig, 4.5)) == []
  expect state_words(rig) == "no steady shape was found"
}
