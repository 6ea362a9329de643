// The rules that a rig has to meet at a speed.
import ./bight { has_no_bight, is_bight }
import ./crossing { Trace }
import ./net { Net, head_tension }
import ./rig { Rig }
import ./rows { Rows }
import ./shape { Line, Shape }
import ./statics

// Lines are numbered with the ropes first, and the streamers after them.
pub type Fault =
  | out_of_order(streamer: Size)  // It isn't to port of the next one.
  | crossing(first: Size, second: Size)
  | out_of_reach(line: Size)  // It's too far from the ship to be tested for crossings.
  | slack(rope: Size)
  | bight(rope: Size)
  | rope_overloaded(rope: Size)
  | streamer_overloaded(streamer: Size)

pub type Verdict =
  | unsolved
  // The lines are tangled, so the shape isn't one that gear can take.
  | rejected(Shape, List<Fault>)
  | strained(Shape, List<Fault>)  // Something is slack or overloaded.
  | approved(Shape)

pub spec fn is_in_order(shape: Shape) -> Bool {
  every at in 1..shape.offsets.size { shape.offsets[at - 1] < shape.offsets[at] }
}

pub spec fn has_no_crossing(lines: [Line]) -> Bool {
  every i in 0..lines.size {
    lines[i].trace() is some(first) and every j in 0..i {
      lines[j].trace() is some(second) and crossing.are_clear(second, first)
    }
  }
}

// A streamer's tail is free, so a streamer can be overloaded but can't be slack.
pub spec fn is_within_limits(rig: Rig, shape: Shape) -> Bool {
  shape.ropes.size == rig.ropes.size
    and shape.streamers.size == rig.streamers.size
    and every at, rope in rig.ropes {
      shape.ropes[at].least_tension >= rope.cable.min_tension
        and shape.ropes[at].most_tension <= rope.cable.working_load
    }
    and every at, streamer in rig.streamers {
      shape.streamers[at].most_tension <= streamer.cable.working_load
    }
}

pub spec fn is_untangled(shape: Shape) -> Bool {
  is_in_order(shape) and has_no_crossing(shape.ropes + shape.streamers)
}

pub fn assess(rig: Rig, speed: F64) -> Verdict {
  // A speed is approved if, and only if, its shape breaks no rule.
  claim (result is :approved(_))
    == (shape.solve(rig, speed) is some(solved)
      and is_untangled(solved)
      and is_within_limits(rig, solved)
      and has_no_bight(rig, solved))

  // A tangled shape is always rejected, whatever else is wrong with it.
  claim (result is :rejected(_, _))
    == (shape.solve(rig, speed) is some(solved) and not is_untangled(solved))
  claim if result is :approved(approved) { identical(shape.solve(rig, speed), some(approved)) }
  claim if result is :approved(approved) { approved.offsets.size == rig.streamers.size }

  // The harm that must never be approved: a rope that parts or goes limp, or any two streamers
  // that have changed places, whether or not they're neighbours.
  claim if result is :approved(approved) {
    every at, rope in rig.ropes {
      rope.cable.min_tension <= approved.ropes[at].least_tension
        and approved.ropes[at].most_tension <= rope.cable.working_load
    }
  }

  claim if result is :approved(approved) { has_no_swap(approved.offsets) }

  solved = shape.solve(rig, speed) else return :unsolved
  tangles = find_tangles(solved)
  if not tangles.is_empty() { return :rejected(solved, tangles) }
  strains = find_strains(rig, solved)
  if not strains.is_empty() { return :strained(solved, strains) }
  :approved(solved)
}

// At an approved speed, two lines only meet beside an end that they share, and overlap there by
// less than 5 cm.
pub proof fn no_overlap_reaches_5_cm(rig: Rig, speed: F64) {
  claim if assess(rig, speed) is :approved(approved) {
    lines = approved.ropes + approved.streamers
    every i in 0..lines.size {
      lines[i].trace() is some(later) and every j in 0..i {
        lines[j].trace() is some(earlier) and crossing.overlap_by_under_5_cm(earlier, later)
      }
    }
  }

  prove every first: Trace {
    every second: Trace {
      if crossing.are_clear(first, second) { crossing.overlap_by_under_5_cm(first, second) }
    }
  } by {
    crossing.lets_off_under_5_cm(first, second)
  }
}

// At an approved speed, no rope goes limp or is overloaded at any station along it.
pub proof fn no_station_is_strained(rig: Rig, speed: F64) {
  claim if assess(rig, speed) is :approved(_) {
    net = Net.of(rig, rig.lengths(), speed)
    statics.settle(net) is some(pose) and every at, rope in rig.ropes {
      every station in net.stations(pose, at) {
        rope.cable.min_tension <= station.pull.length() <= rope.cable.working_load
      }
    }
  }
}

// The same speeds are approved, whichever end of each rope is `from`.
pub proof fn either_end_may_be_from(given: Rig, exchanged: Rig, speed: F64) {
  require given.is_same_but_for_ends(exchanged)

  claim if assess(given, speed) returns first and assess(exchanged, speed) returns second {
    (first is :approved(_)) == (second is :approved(_))
  }

  shape.either_end_gives_same_shape(given, exchanged, speed)
  if shape.solve(given, speed) returns found and found is some(solved) {
    bight.either_end_gives_same_stretches(given, exchanged, solved)
  }
}

spec fn has_no_swap(offsets: [F64]) -> Bool {
  every starboard in 0..offsets.size {
    every port in 0..starboard { offsets[port] < offsets[starboard] }
  }
}

pub fn find_tangles(shape: Shape) -> List<Fault> {
  claim result.is_empty() == is_untangled(shape)

  find_swaps(shape) + find_crossings(shape.ropes + shape.streamers)
}

// Here and below, each test is written so that a NaN is a fault.
fn find_swaps(shape: Shape) -> List<Fault> {
  claim result.is_empty() == is_in_order(shape)

  var faults = List<Fault>()
  for at in 1..shape.offsets.size {
    if not (shape.offsets[at - 1] < shape.offsets[at]) { faults.push(:out_of_order(at - 1)) }
  }

  faults
}

spec fn are_all_clear(traces: [Trace]) -> Bool {
  every i in 0..traces.size {
    every j in 0..i { crossing.are_clear(traces[j], traces[i]) }
  }
}

fn find_crossings(lines: [Line]) -> List<Fault> {
  claim result.is_empty() == has_no_crossing(lines)

  var faults = List<Fault>(), traces = List<Trace>()
  for index, line in lines {
    invariant traces.size == index
    invariant every at in 0..index { lines[at].trace() == some(traces[at]) }

    trace = line.trace() else return [:out_of_reach(index)]
    for earlier, other in traces {
      invariant faults.is_empty()
        == (are_all_clear(traces)
          and every at in 0..earlier { crossing.are_clear(traces[at], trace) })

      if crossing.lines_cross(other, trace) { faults.push(:crossing(earlier, index)) }
    }

    traces.push(trace)
  }

  faults
}

fn find_strains(rig: Rig, shape: Shape) -> List<Fault> {
  require shape.ropes.size == rig.ropes.size, shape.streamers.size == rig.streamers.size

  claim result.is_empty() == (is_within_limits(rig, shape) and has_no_bight(rig, shape))

  straightness = bight.straightness(rig, Rows.of(rig), shape)
  var faults = List<Fault>()
  for at, rope in rig.ropes {
    invariant faults.is_empty() == every done in 0..at {
      shape.ropes[done].least_tension >= rig.ropes[done].cable.min_tension
        and not is_bight(straightness[done])
        and shape.ropes[done].most_tension <= rig.ropes[done].cable.working_load
    }

    line = shape.ropes[at]
    if not (line.least_tension >= rope.cable.min_tension) {
      faults.push(:slack(at))
    } else if is_bight(straightness[at]) {
      faults.push(:bight(at))
    }

    if not (line.most_tension <= rope.cable.working_load) { faults.push(:rope_overloaded(at)) }
  }

  for at, streamer in rig.streamers {
    if not (shape.streamers[at].most_tension <= streamer.cable.working_load) {
      faults.push(:streamer_overloaded(at))
    }
  }

  faults
}

// Returns false if a streamer is overloaded by its own drag, which no lengths can ease.
pub fn spares_streamers(rig: Rig) -> Bool {
  flow = rig.flow_at(rig.survey.speed)
  rig.streamers.all(streamer => head_tension(streamer, flow) <= streamer.cable.working_load)
}
