import ./best { with_lengths }
import ./description { Drum }
import ./fit { aims }
import ./rig { Rig }
import ./samples
import ./standing { approved_error }

fn fitted(rig: Rig) -> Trial {
  Trial.fitted(Problem.of(rig), aims[0], rig.lengths(), 40) else panic("no steady shape")
}

test "gives different settings that are each on the drums' marks, the best first" {
  rig = samples.two_winches().rig()
  found = snap(Problem.of(rig), fitted(rig), 6)
  expect found.size == 6 and found.map(trial => trial.cost()).is_sorted()
  for at, trial in found {
    expect with_lengths(rig, trial.lengths).lengths() == trial.lengths
    expect found[..at].all(other => other.lengths != trial.lengths)
  }
}

test "a wide beam finds an even setting on coarse marks, where the nearest ones are uneven" {
  var described = samples.two_streamers()
  described.spacing_m = 218.0
  described.ropes[1].drum = Drum { mark_m: 10, capacity_m: 400 }
  described.ropes[2].drum = Drum { mark_m: 10, capacity_m: 400 }
  rig = described.rig()
  errors = [1, 24].map(width => {
    setting = with_lengths(rig, snap(Problem.of(rig), fitted(rig), width)[0].lengths)
    approved_error(setting) else panic("not approved")
  })

  expect errors[0] > 1.0 and errors[1] < 0.5
}
