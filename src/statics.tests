import ./cable { Cable }
import ./description { Description, Junction, RopeEntry }
import ./plain
import ./rig { Joint, Rig, Rope }
import ./samples

fn settled(rig: Rig) -> Pose {
  settle(Net.of(rig, rig.lengths(), rig.survey.speed)) else panic("no steady pose")
}

test "a load on two threads hangs where a hand calculation puts it" {
  thread = Cable {
    diameter: 1e-9,
    normal_drag: 1.0,
    skin_drag: 0.01,
    stiffness: 1e4,
    min_tension: 1.0,
    working_load: 1e4,
  }

  // At 2,500 N each thread stretches from 40 m to 50 m, which makes a 3-4-5 triangle.
  net = Net {
    flow: Flow.of(4.0, 0.0),
    fixed_at: [vec2(0.0, -30.0), vec2(0.0, 30.0), none],
    loads: [vec2(0.0, 0.0), vec2(0.0, 0.0), vec2(4000.0, 0.0)],
    spans: [
      Span { from: 0, to: 2, cable: thread, length: 40.0 },
      Span { from: 2, to: 1, cable: thread, length: 40.0 },
    ],
  }

  pose = settle(net) else panic("no steady pose")
  expect (pose.places[2] - vec2(40.0, 0.0)).length() < 1e-4
  expect (pose.pulls[0] - vec2(2000.0, 1500.0)).length() < 0.01
  expect (pose.pulls[1] - vec2(-2000.0, 1500.0)).length() < 0.01
}

test "reversing the current mirrors a symmetric rig" {
  var mirrored = samples.example()
  mirrored.survey.cross_current = -0.3
  (pose, image) = (settled(samples.example()), settled(mirrored))
  for (joint, twin) in [(4, 5), (5, 4), (6, 9), (7, 8), (8, 7), (9, 6)] {
    expect (pose.places[joint] - image.places[twin].times(vec2(1.0, -1.0))).length() < 1e-4
  }
}

test "it doesn't matter which end of a rope is named first" {
  var rig = samples.example()
  for edit rope in rig.ropes { swap(edit rope.from, edit rope.to) }
  (pose, reversed) = (settled(samples.example()), settled(rig))
  for joint, place in pose.places { expect (place - reversed.places[joint]).length() < 1e-3 }
}

test "a pose that's slightly off isn't steady" {
  rig = samples.example()
  var net = Net.of(rig, rig.lengths(), 4.5), pose = settled(rig)
  expect is_steady(net, pose)
  match each(0..4) {
    0 => pose.places[7].x += 0.001
    1 => net.loads[7].y += 1.0
    2 => for edit place in pose.places { place.x += 1.0 }
    else => pose.pulls[0].x = F64.nan()
  }

  expect not is_steady(net, pose)
}

type LengthError = Int where -100 <= it <= 100

test "a rig settles even if its lengths are far out" (errors: [LengthError; 10]) {
  rig = samples.wide_rig(4, place => errors[place])
  expect settle(Net.of(rig, rig.lengths(), 4.5)) is not none
}

// Rounding in the linear solver once kept such nets from ever coming within the tolerance.
test "a net of stiff, taut ropes settles" {
  var rig = samples.wide_rig(each(2, 6, 12), _ => 0, has_centre_rope: true)
  stiffer = each(1.0, 100.0, 1000.0)
  for edit rope in rig.ropes { rope.cable.stiffness *= stiffer }
  for tenths in 30..60 {
    net = Net.of(rig, rig.lengths(), F64(tenths) / 10.0)
    pose = settle(net) else panic("no steady pose")
    expect settle_from(net, pose) is not none
  }
}

test "a short, nearly rigid strop far from the ship settles" {
  var rig = samples.example()
  steel = Cable { ..rig.ropes[0].cable, stiffness: each(1e9, 1e10, 1e12) }
  rig.ropes.push(Rope {
    name: "strop",
    from: rig.joints.size,
    to: 4,
    cable: steel,
    payout: :fixed(0.2),
  })

  rig.ropes[0].to = rig.joints.size
  rig.joints.push(Joint { name: "ring" })
  for tenths in 30..60 {
    expect settle(Net.of(rig, rig.lengths(), F64(tenths) / 10.0)) is not none
  }
}

type Tenths = Int where 0 <= it <= 20  // This is in square metres.

// The drags are worked out here from what the file says, and not from the net's loads.
test "the ropes at each junction and head hold just the drag that was given for it" (
  floats: [Tenths; 2],
  heads: [Tenths; 4],
  tails: [Tenths; 4],
) {
  var described = Description.read(samples.example_text)
  for side, at in [6, 9] {
    (spur, name) = (described.ropes[at], "float {side}")
    described.junctions.push(Junction { name, drag_m2: F64(floats[side]) / 10.0 })
    described.ropes[at] = RopeEntry { ..spur, to: name, length_m: 30 }
    described.ropes.push(RopeEntry { ..spur, name: "strop {side}", from: name, length_m: 30 })
  }

  for at, edit streamer in described.streamers {
    streamer.head_drag_m2 = F64(heads[at]) / 10.0
    streamer.tail_drag_m2 = F64(tails[at]) / 10.0
  }

  rig = described.rig()
  water = vec2(4.5, 0.3).scale(1852.0 / 3600.0)
  per_square_metre = water.scale(0.5 * 1025.0 * water.length())
  skin = plain.drag(rig.streamers[0].cable, water, water.normalize_or_zero()).scale(4000.0)
  drags = described.junctions.map(
    junction => (junction.name, per_square_metre.scale(junction.drag_m2))
  )
    + described.streamers.map(
      streamer => (
        streamer.name,
        skin + per_square_metre.scale(streamer.head_drag_m2 + streamer.tail_drag_m2),
      )
    )

  ties = find_ties(Net.of(rig, rig.lengths(), 4.5), settled(rig))
  for (name, drag) in drags {
    var left_over = drag
    for tie in ties {
      if rig.joints[tie.from].name == name { left_over += tie.near }
      if rig.joints[tie.to].name == name { left_over -= tie.far }
    }

    expect left_over.length() < 0.01
  }
}

test "reusing the springs of the other ropes makes no difference to a nudged pose" {
  rig = samples.example()
  before = Net.of(rig, rig.lengths(), 4.5)
  start = settle(before) else panic("no steady pose")
  rope = each(0..10)
  var after = copy before
  after.spans[rope].length += each(0.0004, 3.0)  // The second takes more than one step.
  nudged = settle_nudged(after, start, all_springs(before, start), rope)
  expect nudged is not none and nudged == settle_from(after, start)
}
