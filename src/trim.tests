import vectors { vec2 }
import ./approval { assess }
import ./best { with_lengths }
import ./fit { Trial, aims }
import ./net { Net }
import ./rig { Envelope, Payout, Point, Rope }
import ./samples { Ring, add_ring }
import ./shape { Shape }
import ./standing { approved_error }
import ./winch { Length, Metres, Winch }

// The example, with spreaders that are long enough to allow for their sag.
fn workable() -> Rig {
  var rig = samples.example()
  for spreader in [7, 8] { rig.ropes[spreader].payout = :fixed(108) }
  rig
}

fn is_even(rig: Rig) -> Bool {
  assess(rig, rig.survey.speed) is :approved(shape)
    and shape.gaps().all(gap => (gap - rig.survey.spacing).abs() <= rig.survey.spacing_tolerance)
}

fn works(rig: Rig) -> Bool { Best.new(Problem.of(rig)).works() }

fn set_marks(edit rig: Rig, rope: Size, marks: Int) {
  rig.ropes[rope].payout = :winched(rig.winch(rope).at_mark(marks) else panic("no such mark"))
}

test "evens out the spacing, whichever way the current sets" {
  var rig = workable()
  rig.survey.cross_current = each(-0.8, 0.0, 0.3)
  expect not is_even(rig) and is_even(trim(rig))
}

test "a rig that already works is left alone" {
  trimmed = trim(workable())
  expect trim(trimmed) == trimmed
}

test "the same lengths are found whichever end of each rope is `from`" (is_exchanged: [Bool; 10]) {
  var rig = workable()
  for at, edit rope in rig.ropes {
    if is_exchanged[at] { swap(edit rope.from, edit rope.to) }
  }

  expect trim(rig).lengths() == trim(workable()).lengths()
}

type Marks = Int where 1 <= it <= 400

test "finds a setting from any marks at all" (start: [Marks; 6]) {
  var rig = workable()
  for rope, marks in start { set_marks(edit rig, rope, marks) }
  expect is_even(trim(rig))
}

test "evens out twelve streamers from lengths that are far out" {
  errors = [40, -60, 10, 55, -35, 0, 70, -20, -75, 30, 65, -10, -45, 25]
  rig = samples.wide_rig(6, place => errors[place], has_centre_rope: true)
  expect assess(rig, 4.5) is not :approved(_) and is_even(trim(rig))
}

test "a short drum is made up for by the others" {
  var rig = workable()
  wanted = trim(rig).ropes[2].length()
  capacity = Length(wanted - 10.5)
  rig.ropes[2].payout = :winched(Winch.new(1, capacity, 200))
  trimmed = trim(rig)
  expect is_even(trimmed) and trimmed.ropes[2].length() <= capacity
}

test "the one even setting within the drums' limits is found from any marks" {
  var rig = samples.two_winches().rig()
  for first in 64..=80 {
    for second in 75..=100 {
      set_marks(edit rig, 1, first)
      set_marks(edit rig, 2, second)
      expect is_even(rig) == ((first, second) == (64, 76))
      expect trim(rig).lengths()[1..3] == [320.0, 304.0]
    }
  }
}

test "the other drums make up for a tow rope that can't be hauled in, as far as they can" {
  var rig = workable()
  expect trim(rig).ropes[0].length() == 330
  (least, most_error) = each((Length(359), 1.0), (369, 1.06))  // The second is out of their reach.
  rig.ropes[0].payout = :winched(Winch.new(2, 800, 480, least))
  trimmed = trim(rig)
  expect trimmed.ropes[0].length() == least + 1
  expect approved_error(trimmed) is some(error) and error <= most_error
}

type Room = Int where 0 <= it <= 30_000  // This is in millimetres.
type Extra = Int where 0 <= it <= 200    // This is in marks.

test "an even setting is found however close the drums' least lengths are to it" (
  drums: [(Room?, Extra); 6],
) {
  set_time_limit(120s)
  var rig = trim(workable())
  for rope, (room, extra) in drums {
    winch = rig.winch(rope)
    least = room.map(millimetres => Length(winch.paid_out - Metres.units(millimetres)))
    rig.ropes[rope].payout = :winched(Winch.new(winch.mark, winch.capacity, winch.paid_out, least))
    set_marks(edit rig, rope, rig.winch(rope).min_marks() + extra)
  }

  expect is_even(trim(rig))
}

// A search that ignored the least lengths, and was only held to them as it rounded, would miss it.
test "the search steers by the least lengths" {
  var rig = samples.two_winches().rig()
  rig.survey.spacing = 222.7
  rig.ropes[1].payout = :winched(Winch.new(5, 400, 335, 291.197))
  rig.ropes[2].payout = :winched(Winch.new(2, 400, 330, 329.368))
  expect is_even(trim(rig))
}

test "coarse marks give even spacing where rounding each winch by itself doesn't" {
  var rig = workable()
  rig.survey.spacing_tolerance = 0.3
  for rope in 0..6 {
    rig.ropes[rope].payout = :winched(Winch.new(10, 800, rig.ropes[rope].length()))
  }

  exact = Trial.fitted(Problem.of(rig), aims[0], rig.lengths(), 40) else panic("no steady shape")
  fitted = Shape.of(rig, Net.of(rig, exact.lengths, 4.5), exact.poses[0])
  expect fitted.spacing_error(100.0) < 0.02
  expect not is_even(with_lengths(rig, exact.lengths)) and is_even(trim(rig))
}

test "steers clear of a working load that the usual setting would exceed" {
  var rig = workable()
  :approved(shape) = assess(trim(rig), 4.5) else panic("not approved")
  rig.ropes[1].cable.working_load = 0.8 * shape.ropes[1].most_tension
  expect assess(trim(rig), 4.5) is :approved(_)
}

// Spreaders of 102 m sag too far to span 100. The gaps start out as much as 120 m wrong.
test "if the spacing can't be met, it's brought closer without tangling anything" {
  expect approved_error(trim(samples.example())) is some(error) and error.is_near(3.96, 0.01)
}

test "if no setting is approved, the lengths stay as they were" {
  var rig = workable()
  rig.survey.speed = 9.0  // The streamers' own drag is too much for them.
  expect trim(rig) == rig
}

test "a rig whose drums each allow just one mark stays as it is" {
  var rig = workable()
  for rope in 0..6 {
    length = rig.ropes[rope].length()
    rig.ropes[rope].payout = :winched(Winch.new(2, Length(length + 1), length, Length(length - 1)))
  }

  expect trim(rig) == rig
}

test "a rig with no winches stays as it is" {
  var rig = workable()
  for edit rope in rig.ropes { rope.payout = :fixed(rope.length()) }
  expect trim(rig) == rig
}

test "evens out the spacing if the deflectors are towed from amidships" {
  var rig = workable()
  for rope in [0, 5] {
    rig.joints[rig.ropes[rope].from].fixed_at = vec2(-40.0, 0.0)
    set_marks(edit rig, rope, 260)
  }

  expect assess(rig, 4.5) is :approved(_) and not is_even(rig)
  expect is_even(trim(rig))
}

type Ahead = Int where 0 <= it <= 80  // These two are in metres.
type Outboard = Int where 0 <= it <= 20
type TowPoint = Int where 0 <= it <= 3

// A stay between two tow points pulls on nothing but the ship, so it can only be in the way.
test "evens out a rig that's approved, wherever on the ship its ropes are made fast" (
  quarters: [(Ahead, Outboard); 2],
  stay: (TowPoint, TowPoint)?,
) {
  set_time_limit(120s)
  var rig = workable()
  for (rope, side, (ahead, outboard)) in [(0, -1, quarters[0]), (5, 1, quarters[1])] {
    rig.joints[rig.ropes[rope].from].fixed_at = vec2(F64(-ahead), F64(side * outboard))
    set_marks(edit rig, rope, 240 + ahead * 2 / 5)
  }

  places = rig.joints.filter_map(joint => joint.fixed_at)
  if stay is some((from, to)) and places[from] != places[to] {
    millimetres = (999.0 * (places[to] - places[from]).length()).to_int() else panic("it's small")
    payout = Payout.fixed(Metres.units(millimetres))
    rig.ropes.push(Rope { ..rig.ropes[1], name: "stay", from, to, payout })
  }

  if assess(rig, 4.5) is :approved(_) { expect is_even(trim(rig)) }
}

test "evens out the spacing where the nearest even setting has a tow rope over its own spur" {
  var rig = workable()
  for (rope, place, marks) in [(0, vec2(-16.0, -10.0), 246), (5, vec2(-79.0, 20.0), 271)] {
    rig.joints[rig.ropes[rope].from].fixed_at = place
    set_marks(edit rig, rope, marks)
  }

  expect is_even(trim(rig))
}

test "an overloaded rig is approved, even if that leaves it far from even" {
  set_time_limit(120s)
  described = samples.six_streamers(speed_knots: 6.2, deflector_m2: 25.0)
  expect approved_error(trim(described.rig())) is some(error) and error < 25.02
}

test "a slow rig is untangled, though its spacing is out of reach" {
  set_time_limit(120s)
  var rig = samples.example()
  (rig.survey.speed, rig.survey.spacing) = (2.0, 50.0)
  expect assess(rig, 2.0) is :rejected(_, _) and approved_error(trim(rig)) is not none
}

test "evens out the spacing with 1% to spare on the working loads, at a whole tenth or not" {
  described = samples.six_streamers(speed_knots: each(6.5, 6.49), deflector_m2: 20.0)
  expect is_even(trim(described.rig()))
}

test "evens out the spacing with a junction in each lead-in" {
  expect is_even(trim(samples.with_cut_lead_ins().rig()))
}

type Spare = Int where 1 <= it <= 30     // This is in thousandths of a working load.
type Offset = Int where -10 <= it <= 10  // This is in marks.
type Leeway = Int where 0 <= it <= 2     // This is in metres, beyond the rig's own tolerance.

// An even rig whose ropes are all close to their working loads, with its winches then moved.
fn barely_workable(spare: Spare, offsets: [Offset; 6]) -> Rig {
  var rig = trim(workable())
  :approved(shape) = assess(rig, 4.5) else panic("not approved")
  for at, edit rope in rig.ropes {
    rope.cable.working_load = shape.ropes[at].most_tension * (1.0 + F64(spare) / 1000.0)
  }

  for rope, offset in offsets { set_marks(edit rig, rope, rig.winch(rope).marks() + offset) }
  rig
}

test "an envelope of just the ship's own point is never needed for approval or even spacing" (
  spare: Spare,
  offsets: [Offset; 6],
  is_too_wide: Bool,
  leeway: Leeway,
) {
  set_time_limit(120s)
  var rig = barely_workable(spare, offsets)
  if is_too_wide { rig.survey.spacing = 120.0 }
  without = trim(rig)
  own = Point { speed: 45, current: 3 }
  rig.survey.envelope = Envelope { low: own, high: own, spacing_tolerance: 1.0 + F64(leeway) }
  helped = trim(rig)
  expect approved_error(without) is not none or approved_error(helped) is none
  expect is_even(without) or not is_even(helped)
}

type Tenths = Int where 18 <= it <= 21
type Spacing = Int where 40 <= it <= 70

test "a slow rig that has approved lengths gets some, whatever spacing is wanted" (
  tenths: Tenths,
  spacing: Spacing,
  offsets: [Offset; 6],
) {
  set_time_limit(120s)
  var rig = samples.example()
  (rig.survey.speed, rig.survey.spacing) = (F64(tenths) / 10.0, F64(spacing))
  known = [482.0, 475.0, 391.0, 390.0, 475.0, 482.0] + rig.lengths()[6..]
  expect approved_error(with_lengths(rig, known)) is not none
  for rope, offset in offsets {
    set_marks(edit rig, rope, rig.winch(rope).marks() + 4 * offset)
  }

  expect approved_error(trim(rig)) is not none
}

test "untangles and evens out ropes that each have a junction close to the ship" {
  var rig = workable()
  rig.survey.cross_current = -0.8
  for rope, marks in [250, 150, 200, 350, 250, 400] {
    add_ring(edit rig, rope, :at_from)
    set_marks(edit rig, rope, marks)
  }

  expect is_even(trim(rig))
}

type Current = Int where -8 <= it <= 8  // This is in tenths of a knot.

test "an even setting is found from any marks, wherever there are junctions, with drag or none" (
  from_ship: Ring,
  between_heads: Ring,
  has_drag: Bool,
  current: Current,
  start: [Marks; 6],
) {
  set_time_limit(120s)
  var rig = workable()
  rig.survey.cross_current = F64(current) / 10.0
  drag_area = if has_drag { 0.05 } else { 0.0 }
  for rope, marks in start {
    add_ring(edit rig, rope, from_ship, drag_area: drag_area)
    set_marks(edit rig, rope, marks)
  }

  for spreader in [7, 8] {
    if between_heads is not :no_ring { rig.ropes[spreader].payout = :fixed(98) }
    add_ring(edit rig, spreader, between_heads, drag_area: drag_area)
  }

  expect is_even(trim(rig))
}

test "a rig with junctions gets the first search's setting, if that works" {
  expect trim(samples.with_long_spreaders(111).rig()).lengths()[..8]
    == [480.0, 451.0, 429.0, 414.0, 413.0, 428.0, 449.0, 484.0]
}

test "the first search stops at its first even setting, though that hides a bight" {
  var apart = Best.new(Problem.of(samples.with_long_spreaders(116).rig()).rope_by_rope())
  nearby.search(edit apart, :one_by_one)
  expect apart.rig.lengths()[..8] == [482.0, 446.0, 424.0, 427.0, 426.0, 423.0, 445.0, 484.0]
}

test "if the first search's setting hides a bight, one that works is found, for any envelope too" {
  set_time_limit(120s)
  var rig = samples.with_long_spreaders(each(112, 116)).rig()
  (low, high) = (Point { speed: 44, current: 1 }, Point { speed: 45, current: 3 })
  rig.survey.envelope = each(none, some(Envelope { low, high, spacing_tolerance: 1.0 }))
  var apart = Best.new(Problem.of(rig).rope_by_rope())
  nearby.search(edit apart, :one_by_one)
  expect apart.works()
  hiding = apart.rig
  expect assess(hiding, 4.5) is :strained(_, faults) and faults.all(fault => fault is :bight(_))
  expect works(trim(rig)) and works(trim(hiding))
}
