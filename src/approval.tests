import vectors
import ./cable { Cable, Vector }
import ./net { Pose }
import ./plain
import ./rig { Joint, Payout, Rope }
import ./samples { Ring, add_ring, cut_at_ring }
import ./trim
import ./winch { Metres }

fn faults_at(rig: Rig, speed: F64) -> List<Fault> {
  match assess(rig, speed) {
    :unsolved => panic("no steady shape")
    :rejected(_, faults) | :strained(_, faults) => faults
    :approved(_) => []
  }
}

test "the example is approved at its own speed" {
  expect assess(samples.example(), 4.5) is :approved(_)
}

test "too slow, the spreaders go slack, and too fast, lines are overloaded" {
  var rig = samples.example()
  rig.survey.cross_current = 0.0
  expect faults_at(rig, 2.0) == [:slack(7), :slack(8)]

  // Loads grow with the square of the speed. The spurs reach theirs at 7 knots, and the streamers
  // at 7.65.
  expect faults_at(rig, 7.5) == [:rope_overloaded(6), :rope_overloaded(9)]
  expect faults_at(rig, 7.7)[2..] == List.filled_by(4, at => Fault.streamer_overloaded(at))
}

test "a rope may carry exactly its working load or its minimum, and no further" {
  var rig = samples.example()
  :approved(solved) = assess(rig, 4.5) else panic("not approved")
  rig.ropes[1].cable.working_load = solved.ropes[1].most_tension
  rig.ropes[2].cable.min_tension = solved.ropes[2].least_tension
  expect faults_at(rig, 4.5) == []
  rig.ropes[1].cable.working_load -= 0.001
  rig.ropes[2].cable.min_tension += 0.001
  expect faults_at(rig, 4.5) == [:rope_overloaded(1), :slack(2)]
}

test "a rope in a bight is slack, even if its own drag keeps its tension up" {
  var rig = samples.example_with("spreader 1-2", 200)
  rig.ropes[7].cable.min_tension = 1.0
  expect assess(rig, 4.5) is :strained(_, faults) and faults == [:bight(7)]
}

// Its ends are 12 m apart, which is 90% of 13.33 m.
test "a rope is in a bight once its ends are closer than 90% of its length" {
  var rig = samples.example()
  (millimetres, is_bight) = each((13_320, false), (13_350, true))
  rig.ropes.push(Rope {
    name: "stern line",
    from: 1,
    to: 2,
    cable: Cable { ..rig.ropes[7].cable, min_tension: 1.0 },
    payout: :fixed(Metres.units(millimetres)),
  })

  expect faults_at(rig, 4.5) == if is_bight { [:bight(10)] } else { [] }
}

test "streamers that aren't in their listed order are rejected" {
  var rig = samples.example()
  rig.streamers.swap(1, 2)
  expect assess(rig, 4.5) is :rejected(_, faults) and faults == [:out_of_order(1)]
}

test "lead-ins that come from the wrong side of the stern are rejected" {
  var rig = samples.example()
  rig.ropes[2].from = 2
  rig.ropes[3].from = 1
  expect assess(rig, 4.5) is :rejected(_, faults) and faults == [:crossing(2, 3)]
}

test "a rope that sags over its neighbours and a streamer is rejected" {
  expect assess(samples.example_with("port tow", 600), 4.5) is :rejected(_, faults)
    and faults == [:crossing(0, 1), :crossing(0, 2), :crossing(0, 7), :crossing(0, 10)]
}

test "a deflector may be joined to a streamer's head by a tiny tie" {
  var rig = samples.example_with("port tow", 430)
  rig.ropes[6].payout = :fixed(Metres.units(each(1..12)))
  expect faults_at(rig, 4.5) == []
}

// Every ring is within 5 mm of the head. One that's further may count as touching the next line.
test "several tiny ties may meet at one head, or follow each other" {
  var rig = samples.example()
  millimetres = each(1, 2)
  for at in [6, 7, 7] { cut_at_ring(edit rig, at, millimetres) }
  expect faults_at(rig, 4.5) == []
}

test "two tow points in one place are one shared end" {
  var rig = samples.example()
  rig.ropes[1].from = rig.joints.size
  rig.joints.push(Joint { ..rig.joints[1], name: "second block" })
  expect faults_at(rig, 4.5) == []
}

test "a rig that's too large to test for crossings isn't approved" {
  var rig = samples.example()
  rig.streamers[0].length = 2e6
  expect assess(rig, 0.1) is not :approved(_)
  expect find_crossings([
    Line {
      path: [vectors.vec2(0.0, 0.0), vectors.vec2(2e6, 0.0)],
      headings: [vectors.vec2(1.0, 0.0); 2],
      knots: (:joint(0), :tail(0)),
      least_tension: 0.0,
      most_tension: 0.0,
    },
  ]) == [:out_of_reach(0)]
}

type LengthError = Int where -25 <= it <= 25
type Current = Int where -10 <= it <= 10

// Each speed is solved from nothing. That mustn't miss a good shape, or find a different one.
test "a shape that's reached by slowing down gently gets the same verdict" (
  errors: [LengthError; 8],
  current: Current,
  has_centre_rope: Bool,
) {
  var rig = samples.wide_rig(3, place => errors[place], has_centre_rope)
  rig.survey.cross_current = F64(current) / 10.0
  var pose = statics.settle(Net.of(rig, rig.lengths(), 6.0)) else panic("no steady pose")
  for halves in reverse 1..12 {
    speed = F64(halves) / 2.0
    net = Net.of(rig, rig.lengths(), speed)
    pose = statics.settle_from(net, pose) else return
    followed = Shape.of(rig, net, pose)
    if find_tangles(followed).is_empty() and find_strains(rig, followed).is_empty() {
      expect assess(rig, speed) is :approved(fresh)
        and (fresh.towing_force - followed.towing_force).length() < 0.01
    } else {
      expect assess(rig, speed) is not :approved(_)
    }
  }
}

fn water_of(rig: Rig) -> Vector {
  vectors.vec2(rig.survey.speed, rig.survey.cross_current).scale(1852.0 / 3600.0)
}

// Each rope's curve by the plain model, between the joints that the solver found.
fn plain_curves(rig: Rig) -> List<List<Vector>> {
  water = water_of(rig)
  net = Net.of(rig, rig.lengths(), rig.survey.speed)
  pose = statics.settle(net) else panic("no steady pose")
  List.filled_by(net.spans.size, at => {
    (span, pull) = (net.spans[at], pose.pulls[at])
    (from, to) = (pose.places[span.from], pose.places[span.to])
    if from.x > to.x {
      return plain.curve(span.cable, water, span.length, from, to, pull)
    }

    plain.curve(span.cable, water, span.length, to, from, -span.far_end(net.flow, pull).pull)
  })
}

// Ropes that cross are reported, but for less than 5 cm beside a shared end. Ropes that are
// reported cross, or come within a centimetre of each other away from any shared end.
fn check_crossings(rig: Rig, solved: Shape) {
  curves = plain_curves(rig)
  faults = find_tangles(solved)
  for j, second in rig.ropes {
    for i, first in rig.ropes[..j] {
      joints = [first.from, first.to].filter(joint => joint == second.from or joint == second.to)
      found = plain.separations(curves[i], curves[j], water_of(rig))
      if faults.has(:crossing(i, j)) {
        expect plain.overlap(found) > 0.0 or found.any(near => {
          near.astern.abs() < 0.01
            and joints.all(joint => (near.at - solved.places[joint]).length() > 5.0)
        })
      } else if joints.is_empty() {
        expect plain.overlap(found) == 0.0
      } else {
        expect plain.overlap(found) < 0.05
      }
    }
  }
}

type Drum = Int where 0 <= it <= 5
type Trim = Int where -4 <= it <= 4  // This is in marks of the coarsest drum, which are 2 m.

test "as a rope is paid out, it's reported to cross just the ropes that a plain model has it cross" (
  eased: Drum,
  trims: [Trim; 6],
  current: Current,
) {
  set_time_limit(120s)
  var lengths = [410, 370, 360, 360, 370, 410]
  for at, marks in trims { lengths[at] += 2 * marks }
  for _ in 0..12 {
    lengths[eased] += 4
    rig = samples.closed_spread(lengths, F64(current) / 20.0).rig()
    solved = shape.solve(rig, 4.5) else continue
    check_crossings(rig, solved)
  }
}

// Lines count as touching within 5 mm, which relies on this.
test "a rope's trace is within 2.5 mm of its curve, whether it's taut or loose" {
  rig = samples.closed_spread([410, 370, each(360, 380, 397, 420), 360, 370, 410], each(0.0, 0.5))
    .rig()
  solved = shape.solve(rig, 4.5) else panic("no steady shape")
  for at, curve in plain_curves(rig) {
    trace = solved.ropes[at].trace() else panic("it's within reach")
    middles = trace.segments.map(segment => {
      vectors.vec2(F64(segment.from.x + segment.to.x), F64(segment.from.y + segment.to.y))
        .scale(0.0005)
    })

    found = plain.separations_from(middles, curve, water_of(rig))
    expect found.size == middles.size
    for separation in found { expect separation.astern.abs() < 0.0025 }
  }
}

test "ropes that share no end are rejected for an overlap of 6 cm" {
  rig = samples.closed_spread([410, 370, 360, 362, 378, 440], 0.5).rig()
  check_crossings(rig, shape.solve(rig, 4.5) else panic("no steady shape"))
}

// From these lengths, the first even setting that the search finds has a lead-in over a spreader.
test "adjusting ends with even spacing and no crossing" {
  lengths = each([400, 374, 424, 406, 424, 384], [340, 400, 354, 390, 358, 426])
  rig = trim.trim(samples.closed_spread(lengths).rig())
  :approved(solved) = assess(rig, 4.5) else panic("not approved")
  expect solved.is_even(rig.survey)
  check_crossings(rig, solved)
}

// A rope may be shackled to a short strop at each end, and those rings listed in either order.
table Rings  | in_order: [Ring; 2] {
  no_rings   | [:no_ring, :no_ring]
  ship_first | [:at_from, :at_to]
  ship_last  | [:at_to, :at_from]
}

type Tenths = Int where 25 <= it <= 60

// Paying out a little at a time keeps hold of the steady shape, so here it's known to exist.
test "a good shape that's reached by paying out gently is approved, whichever ends are `from`" (
  eased: Drum,
  trims: [Trim; 6],
  current: Current,
  tenths: Tenths,
  rings: Rings,
  has_centre_rope: Bool,
  is_exchanged: [Bool; 13],
) {
  set_time_limit(120s)
  var metres = [360, 336, 310, 310, 336, 360]
  for at, marks in trims { metres[at] += 2 * marks }
  var rig = samples.closed_spread(metres, F64(current) / 20.0).rig()
  if not has_centre_rope { rig.ropes.remove(8) }
  for ring in rings.in_order { add_ring(edit rig, eased, ring, 5) }
  for at, edit rope in rig.ropes {
    rope.cable.min_tension = 300.0
    if is_exchanged[at] { swap(edit rope.from, edit rope.to) }
  }

  speed = F64(tenths) / 10.0
  var pose: Pose? = none
  for quarters in 4 * metres[eased] - 80..4 * metres[eased] + 240 {
    rig.ropes[eased].payout = :fixed(Metres.units(250 * quarters))
    net = Net.of(rig, rig.lengths(), speed)
    pose = if pose is some(last) { statics.settle_from(net, last) } else { statics.settle(net) }
    followed = Shape.of(rig, net, pose else continue)
    if quarters % 8 != 0 { continue }
    if find_tangles(followed).is_empty() and find_strains(rig, followed).is_empty() {
      expect assess(rig, speed) is :approved(fresh)
        and (fresh.towing_force - followed.towing_force).length() < 0.01
    }
  }
}

// With its rings listed this way, the lead-in is followed from the ship.
test "a loose lead-in between two rings is approved" {
  var rig = samples.closed_spread([362, 338, 306, 334, 338, 354], 0.25).rig()
  for ring in Rings.ship_last.in_order { add_ring(edit rig, 3, ring, 5) }
  for edit rope in rig.ropes { rope.cable.min_tension = 300.0 }
  expect assess(rig, 2.8) is :approved(_)
}

// Its inner lead-ins come from the wrong sides of the stern, and cross on the centre line.
fn crossed_rig() -> Rig {
  var rig = samples.example()
  rig.survey.cross_current = 0.0
  (rig.ropes[2].from, rig.ropes[3].from) = (2, 1)
  rig
}

test "lead-ins that cross just where each has a ring are rejected" {
  var rig = crossed_rig()
  for at in [2, 3] { cut_at_ring(edit rig, at, 26_720) }
  expect assess(rig, 4.5) is :rejected(_, faults)
    and faults == [:crossing(2, 3), :crossing(3, 10), :crossing(2, 11), :crossing(10, 11)]
}

fn slack_ropes(rig: Rig) -> List<Size> {
  faults_at(rig, 4.5).filter_map(fault => match fault {
    :slack(at) | :bight(at) => some(at)
    else => none
  })
}

type Percent = Int where 10 <= it <= 90
type Piece = Int where 0 <= it <= 11
type Cut { piece: Piece, share: Percent, is_exchanged: Bool }

// Puts rings into a rope, and returns the positions of its pieces.
fn cut_up(edit rig: Rig, at: Size, cuts: [Cut]) -> List<Size> {
  var pieces: List<Size> = [at]
  for cut in cuts {
    piece = pieces[cut.piece % pieces.size]
    cut_at_ring(edit rig, piece, rig.ropes[piece].length().units * cut.share / 100)
    edit rope = rig.ropes[piece]
    if cut.is_exchanged { swap(edit rope.from, edit rope.to) }
    pieces.push(rig.ropes.size - 1)
  }

  pieces
}

type Spreader = Int where 7 <= it <= 8
type SpreaderMetres = Int where 105 <= it <= 200
type CutCount = Int where 1 <= it <= 4

test "a rope is slack in every piece or in none, wherever its rings are and however it's listed" (
  at: Spreader,
  metres: SpreaderMetres,
  cuts: [Cut; 4],
  count: CutCount,
) {
  var rig = samples.example()
  rig.ropes[at].payout = :fixed(Metres.units(1000 * metres))
  rig.ropes[at].cable.min_tension = 1.0
  was_slack = slack_ropes(rig) == [at]
  pieces = cut_up(edit rig, at, cuts[..count])
  expect slack_ropes(rig) == if was_slack { pieces } else { [] }
}

// A long, thin rope leads on to a thick one that's in a bight. Their far ends are 93% of their
// length apart, so it's not enough to judge the whole row.
test "rings don't hide a bight in one stretch of a longer row" (cuts: [Cut; 4], count: CutCount) {
  var rig = samples.example()
  rig.survey.cross_current = 0.0
  rig.joints.extend([
    Joint { name: "near boom", fixed_at: vectors.vec2(0.0, -1000.0) },
    Joint { name: "far boom", fixed_at: vectors.vec2(304.0, -1040.0) },
    Joint { name: "shackle" },
  ])

  thick = Cable { ..rig.ropes[7].cable, min_tension: 1.0 }
  thin = Cable { ..thick, diameter: 0.001 }
  rig.ropes.push(Rope { name: "thin", from: 10, to: 12, cable: thin, payout: :fixed(300) })
  rig.ropes.push(Rope { name: "thick", from: 12, to: 11, cable: thick, payout: :fixed(30) })
  expect slack_ropes(rig) == [11]
  pieces = cut_up(edit rig, 11, cuts[..count])
  slack = slack_ropes(rig)
  expect pieces.all(piece => slack.has(piece))
}

// The example with spreader 1-2 in a bight, as two halves. The second is the last rope, and the
// ring between them is the last joint.
fn halved_bight() -> Rig {
  var rig = samples.example_with("spreader 1-2", 145)
  rig.ropes[7].cable.min_tension = 1.0
  cut_at_ring(edit rig, 7, 72_500)
  rig
}

test "any drag, a third rope, a deflector or a streamer's head ends a row" {
  var rig = halved_bight()
  solved = shape.solve(rig, 4.5) else panic("no steady shape")
  expect find_strains(rig, solved) == [:bight(7), :bight(10)]
  match each(0..4) {
    0 => rig.joints[10].drag_area = 1e-9
    1 => rig.ropes[0].to = 10
    2 => rig.joints[10].lift_area = 1e-9
    else => rig.streamers[0].head = 10
  }

  expect find_strains(rig, solved) == []
}

test "a rope in a row that's slack by its tension is only reported for that" {
  var rig = halved_bight()
  rig.ropes[10].cable.min_tension = 20_000.0
  expect faults_at(rig, 4.5) == [:bight(7), :slack(10)]
}

// Its ends are 12 m apart, which is 90% of 13.33 m.
test "a row is in a bight once its far ends are closer than 90% of its whole length" {
  var rig = samples.example()
  (millimetres, is_bight) = each((13_320, false), (13_350, true))
  cable = Cable { ..rig.ropes[7].cable, min_tension: 1.0 }
  payout = Payout.fixed(Metres.units(millimetres))
  rig.ropes.push(Rope { name: "stern line", from: 1, to: 2, cable, payout })
  for _ in 0..2 { cut_at_ring(edit rig, 10, 4000) }
  expect slack_ropes(rig) == if is_bight { [10, 11, 12] } else { [] }
}
