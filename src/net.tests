import ./samples
import ./winch { Length, Metres }

fn knots_of(rig: Rig) -> List<Size> { Net.of(rig, rig.lengths(), 4.5).knots() }

test "a rope of 1 cm ties its two ends into one, and no longer one does" {
  (millimetres, is_tied) = each((1, true), (10, true), (11, false), (13_744, false))
  rig = samples.example_with("port spur", Length(Metres.units(millimetres)))
  (knots, spur) = (knots_of(rig), rig.ropes[6])
  expect (knots[spur.from] == knots[spur.to]) == is_tied
}

type Millimetres = Int where 1 <= it <= 20

// Any of the example's ten ropes may be cut to about the length of a tie.
test "joints are one just if the ship and ropes of up to 1 cm lead from one to the other" (
  cuts: [Millimetres?; 10],
) {
  var rig = samples.example()
  for at, cut in cuts {
    if cut is some(millimetres) { rig.ropes[at].payout = :fixed(Metres.units(millimetres)) }
  }

  knots = knots_of(rig)
  for start in 0..rig.joints.size {
    var reached = Set.of([start])
    for _ in rig.joints {
      if reached.any(joint => joint < 4) { reached.extend([0, 1, 2, 3]) }  // The tow points.
      for rope in rig.ropes {
        if rope.length() <= 0.01 and reached.has_any(Set.of([rope.from, rope.to])) {
          reached.extend([rope.from, rope.to])
        }
      }
    }

    for joint, knot in knots { expect (knot == knots[start]) == reached.has(joint) }
  }
}
