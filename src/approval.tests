import vectors
import ./samples

fn faults_at(rig: Rig, speed: F64) -> List<Fault> {
  match assess(rig, speed) {
    :unsolved => panic("no steady shape")
    :rejected(_, faults) | :strained(_, faults) => faults
    :approved(_) => []
  }
}

test "the example is approved at its own speed" {
  expect assess(samples.example(), 4.5) is :approved(_)
}

test "too slow, the spreaders go slack, and too fast, lines are overloaded" {
  var rig = samples.example()
  rig.survey.cross_current = 0.0
  expect faults_at(rig, 2.0) == [:slack(7), :slack(8)]

  // Loads grow with the square of the speed. The spurs reach theirs at 7 knots, and the streamers
  // at 7.65.
  expect faults_at(rig, 7.5) == [:rope_overloaded(6), :rope_overloaded(9)]
  expect faults_at(rig, 7.7)[2..] == List.filled_by(4, at => Fault.streamer_overloaded(at))
}

test "a rope may carry exactly its working load or its minimum, and no further" {
  var rig = samples.example()
  :approved(solved) = assess(rig, 4.5) else panic("not approved")
  rig.ropes[1].cable.working_load = solved.ropes[1].most_tension
  rig.ropes[2].cable.min_tension = solved.ropes[2].least_tension
  expect faults_at(rig, 4.5) == []
  rig.ropes[1].cable.working_load -= 0.001
  rig.ropes[2].cable.min_tension += 0.001
  expect faults_at(rig, 4.5) == [:rope_overloaded(1), :slack(2)]
}

test "a rope in a bight is slack, even if its own drag keeps its tension up" {
  var rig = samples.example_with("spreader 1-2", 200)
  rig.ropes[7].cable.min_tension = 1.0
  expect assess(rig, 4.5) is :strained(_, faults) and faults == [:bight(7)]
}

test "streamers that aren't in their listed order are rejected" {
  var rig = samples.example()
  rig.streamers.swap(1, 2)
  expect assess(rig, 4.5) is :rejected(_, faults) and faults == [:out_of_order(1)]
}

test "lead-ins that come from the wrong side of the stern are rejected" {
  var rig = samples.example()
  rig.ropes[2].from = 2
  rig.ropes[3].from = 1
  expect assess(rig, 4.5) is :rejected(_, faults) and faults == [:crossing(2, 3)]
}

test "a rope that sags over its neighbours and a streamer is rejected" {
  expect assess(samples.example_with("port tow", 600), 4.5) is :rejected(_, faults)
    and faults == [:crossing(0, 1), :crossing(0, 2), :crossing(0, 7), :crossing(0, 10)]
}

test "a rig that's too large to test for crossings isn't approved" {
  var rig = samples.example()
  rig.streamers[0].length = 2e6
  expect assess(rig, 0.1) is not :approved(_)
  expect find_crossings([
    Line {
      path: [vectors.vec2(0.0, 0.0), vectors.vec2(2e6, 0.0)],
      least_tension: 0.0,
      most_tension: 0.0,
    },
  ]) == [:out_of_reach(0)]
}
