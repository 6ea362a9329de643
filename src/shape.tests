import math { pi }
import ./plain
import ./rig { Rope }
import ./samples

// A plain model, which shares no code with the solver. It makes each rope a chain of beads and
// springs, lets go of the rig and waits until it's still. The beads start on straight lines between
// `start`. A stiff rope would need tiny time steps, so it only suits soft ones.
fn let_go(rig: Rig, start: [Vector]) -> (List<Vector>, List<F64>, Vector) {
  links = 24
  water = vec2(rig.survey.speed, rig.survey.cross_current).scale(0.514444)
  var beads = copy start, chains = List<List<Size>>(), loads = List<Vector>()
  for joint in rig.joints {
    areas = water.scale(joint.drag_area) + vec2(-water.y, water.x).scale(joint.lift_area)
    loads.push(areas.scale(0.5 * 1025.0 * water.length()))
  }

  for streamer in rig.streamers {
    drag = plain.drag(streamer.cable, water, water.scale(1.0 / water.length()))
    loads[streamer.head] += drag.scale(streamer.length)
      + water.scale(0.5 * 1025.0 * water.length() * streamer.tail_drag_area)
  }

  for rope in rig.ropes {
    var chain: List<Size> = [rope.from]
    for link in 1..links {
      chain.push(beads.size)
      beads.push(start[rope.from].mix(start[rope.to], F64(link) / F64(links)))
      loads.push(vec2(0.0, 0.0))
    }

    chains.push(chain + [rope.to])
  }

  var velocities = beads.map(_ => vec2(0.0, 0.0)), on_ship = vec2(0.0, 0.0)
  var most_tensions = List<F64>()
  for _ in 0..20_000 {
    var forces = copy loads
    most_tensions.clear()
    for index, rope in rig.ropes {
      rest = F64(rope.length().units) / 1000.0 / F64(links)
      most_tensions.push(0.0)
      for link in 0..links {
        (a, b) = (chains[index][link], chains[index][link + 1])
        length = (beads[b] - beads[a]).length()
        tangent = (beads[b] - beads[a]).scale(1.0 / length)
        tension = max(0.0, rope.cable.stiffness * (length / rest - 1.0))
        half_drag = plain.drag(rope.cable, water, tangent).scale(rest / 2.0)
        forces[a] += half_drag + tangent.scale(tension)
        forces[b] += half_drag - tangent.scale(tension)
        most_tensions[index] = max(most_tensions[index], tension)
      }
    }

    on_ship = vec2(0.0, 0.0)
    for bead, force in forces {
      if bead < rig.joints.size and rig.joints[bead].fixed_at is not none {
        on_ship += force
      } else {
        velocities[bead] = velocities[bead].scale(0.998) + force.scale(1e-6)
        beads[bead] += velocities[bead]
      }
    }
  }

  (copy beads[..rig.joints.size], most_tensions, on_ship)
}

test "agrees with a chain of beads that's let go and comes to rest" {
  var rig = samples.example()
  rig.survey.cross_current = each(0.0, 0.3, -1.0)
  for edit rope in rig.ropes { rope.cable.stiffness = 1e6 }
  swap(edit rig.ropes[1].from, edit rig.ropes[1].to)  // One rope leads to the ship.

  start = rig.joints[..4].filter_map(joint => joint.fixed_at)
    + [-210.0, 210.0, -150.0, -50.0, 50.0, 150.0].map(y => vec2(410.0, y))
  (places, most_tensions, on_ship) = let_go(rig, start)
  shape = solve(rig, 4.5) else panic("no steady shape")
  for joint, place in places { expect (place - shape.places[joint]).length() < 0.05 }
  for index, tension in most_tensions {
    expect shape.ropes[index].most_tension.is_near(tension, 0.005 * tension)
  }

  expect (shape.towing_force - on_ship).length() < 20.0
}

type Trim = Int where -5 <= it <= 5  // This is in marks of the coarsest drum, which are 2 m.
type Current = Int where -10 <= it <= 10
type Tenths = Int where 20 <= it <= 70

// Each rope hands its ends the drag on its whole curve, so this needs none of the solver's pulls.
test "the towing force is the sum of the drag and lift on all the gear" (
  trims: [Trim; 6],
  current: Current,
  tenths: Tenths,
) {
  var lengths = [410, 370, 360, 360, 370, 410]
  for at, marks in trims { lengths[at] += 2 * marks }
  var rig = samples.closed_spread(lengths, F64(current) / 10.0).rig()
  rig.ropes.push(Rope { ..rig.ropes[7], name: "stern line", from: 1, to: 2, payout: :fixed(13) })
  shape = solve(rig, F64(tenths) / 10.0) else panic("no steady shape")

  water = vec2(F64(tenths), F64(current)).scale(0.0514444)
  per_square_metre = water.scale(0.5 * 1025.0 * water.length())
  var total = vec2(0.0, 0.0)
  for joint in rig.joints {
    total += per_square_metre.scale(joint.drag_area)
      + vec2(-per_square_metre.y, per_square_metre.x).scale(joint.lift_area)
  }

  for streamer in rig.streamers {
    total += plain.drag(streamer.cable, water, water.normalize_or_zero()).scale(streamer.length)
      + per_square_metre.scale(streamer.tail_drag_area)
  }

  for at, rope in rig.ropes {
    path = shape.ropes[at].path
    pieces = List.filled_by(path.size - 1, index => path[index + 1] - path[index])
    unstretched = F64(rope.length().units) / 1000.0 / pieces.sum(piece => piece.length())
    for piece in pieces {
      drag = plain.drag(rope.cable, water, piece.normalize_or_zero())
      total += drag.scale(piece.length() * unstretched)
    }
  }

  expect (shape.towing_force - total).length() < 0.0002 * total.length()
}

test "streamers trail with the flow, and their gaps are measured square to it" {
  var rig = samples.example()
  rig.survey.cross_current = 3.0
  shape = solve(rig, 4.0) else panic("no steady shape")
  for line in shape.streamers {
    expect line.least_tension.is_near(1695.4, 0.1)  // 0.5 square metres at 3,390.9 N each.
    expect line.most_tension.is_near(17_035.4, 0.1)
    expect (line.path[1] - line.path[0] - vec2(0.8, 0.6).scale(4012.49)).length() < 0.01
  }

  tail_to_tail = shape.streamers[1].path[1] - shape.streamers[0].path[1]
  expect shape.gaps()[0].is_near(tail_to_tail.dot(vec2(-0.6, 0.8)), 1e-6)
}

test "a rope's least tension may be partway along it" {
  rig = samples.example_with("spreader 1-2", 300)
  shape = solve(rig, 4.5) else panic("no steady shape")
  net = Net.of(rig, rig.lengths(), 4.5)
  pose = statics.settle(net) else panic("no steady pose")
  ends = [pose.pulls[7], net.spans[7].far_end(net.flow, pose.pulls[7]).pull]
  for pull in ends { expect shape.ropes[7].least_tension < pull.length() - 1.0 }
}

type Milliradians = Int where 1 <= it <= 3140
type Newtons = Int where 50 <= it <= 100_000
type Thousandths = Int where 5 <= it <= 100

// The drag law gives a rope's tension from its angle to the flow alone. It falls until the rope is
// square to the flow, and then rises. That place is seldom at a station, and may be in a tight
// loop.
test "a rope's least and most tension are those of its whole curve, to 0.1% and half a newton" (
  milliradians: Milliradians,
  newtons: Newtons,
  skin_drag: Thousandths,
) {
  cable = Cable { ..samples.example().ropes[0].cable, skin_drag: F64(skin_drag) / 1000.0 }
  span = Span { from: 0, to: 1, cable, length: 400.0 }
  net = Net { flow: Flow.of(4.5, 0.0), fixed_at: [], loads: [], spans: [span] }
  (angle, tension) = (F64(milliradians) / 1000.0, F64(newtons))
  pull = vec2(angle.cos(), angle.sin()).scale(tension)
  end = span.far_end(net.flow, pull)
  stations = net.stations(Pose { places: [vec2(0.0, 0.0)], pulls: [pull] }, 0)
  line = rope_line(stations, end.at, (:joint(0), :joint(1)))

  drag_ratio = pi * cable.skin_drag / cable.normal_drag
  least = if pull.x > 0.0 and end.pull.x < 0.0 {
    tension * (-drag_ratio * (1.0 / angle.tan() + angle - pi / 2.0)).exp()
  } else {
    min(tension, end.tension())
  }

  most = max(tension, end.tension())
  expect line.least_tension.is_near(least, 0.001 * least + 0.5)
  expect line.most_tension.is_near(most, 0.001 * most + 0.5)
}

fn with_offsets(offsets: [F64]) -> Shape {
  Shape { places: [], ropes: [], streamers: [], offsets, towing_force: vec2(0.0, 0.0) }
}

test "the spacing error is the worst gap's, whether that's wide or narrow" {
  shape = with_offsets([-100.0, -3.0, 99.0])
  expect shape.gaps() == [97.0, 102.0]
  expect shape.spacing_error(100.0) == 3.0 and shape.spacing_error(98.0) == 4.0
}

test "a gap may be out by exactly the tolerance, either way, and no further" {
  survey = samples.example().survey  // It wants 100 m, give or take 1.
  (last, is_even) = each(
    (99.0, true),
    (101.0, true),
    (98.999, false),
    (101.001, false),
    (-100.0, false),
    (F64.nan(), false),
  )
  expect with_offsets([-100.0, 0.0, last]).is_even(survey) == is_even
  expect with_offsets([-last, 0.0, 100.0]).is_even(survey) == is_even
}
