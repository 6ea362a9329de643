// A row is ropes that are joined end to end by splices, which are junctions with just two ropes.
import ./rig { Joint, Rig, Streamer }

// How the ropes are joined, whichever end of each is `from`.
pub type Rows { pub readonly ends: List<(Int, Int)>, is_splice: List<Bool> }

// One rope of a row, and the joints at which the row enters and leaves it.
pub data Step { rope: Size, from: Size, to: Size }

pub fn Rows.of(rig: Rig) -> Rows {
  claim result.ends.size == rig.ropes.size

  ends = find_ends(rig)
  Rows { is_splice: find_splices(rig.joints, rig.streamers, ends), ends }
}

// Each rope is a row by itself, however it's joined.
pub fn Rows.apart(rig: Rig) -> Rows {
  Rows { ends: find_ends(rig), is_splice: List.filled(rig.joints.size, false) }
}

fn find_ends(rig: Rig) -> List<(Int, Int)> {
  List.filled_by(rig.ropes.size, at => {
    rope = rig.ropes[at]
    (min(rope.from, rope.to), max(rope.from, rope.to))
  })
}

fn find_splices(joints: [Joint], streamers: [Streamer], ends: [(Int, Int)]) -> List<Bool> {
  List.filled_by(joints.size, at => {
    joints[at].fixed_at is none
      and joints[at].lift_area == 0.0
      and not streamers.any(streamer => streamer.head == at)
      and ends.count(pair => pair.0 == at or pair.1 == at) == 2
  })
}

pub fn Rows.has_splices(self) -> Bool { @is_splice.has(true) }

// The steps from `joint` along `rope`, and on to the end of its row.
pub fn Rows.onward(self, joint: Size, rope: Size) -> List<Step> {
  var steps: List<Step> = [@step(joint, rope)]
  while @step_after(steps[steps.size - 1]) is some(next) and next.rope != rope { steps.push(next) }
  steps
}

// The last of those.
pub fn Rows.last_step(self, joint: Size, rope: Size) -> Step {
  @onward(joint, rope).last() else panic("there's a first step")
}

// The whole row that `rope` is in, from one end to the other.
pub fn Rows.row_of(self, rope: Size) -> List<Step> {
  last = @last_step(@ends[rope].0, rope)
  @onward(last.to, last.rope)
}

fn Rows.step(self, from: Size, rope: Size) -> Step {
  (low, high) = @ends[rope]
  Step { rope, from, to: if low == from { high } else { low } }
}

fn Rows.step_after(self, last: Step) -> Step? {
  if not @is_splice[last.to] { return none }
  for at, (low, high) in @ends {
    if at != last.rope and (low == last.to or high == last.to) { return @step(last.to, at) }
  }

  none
}

pub proof fn either_end_gives_same_rows(given: Rig, exchanged: Rig) {
  require given.is_same_but_for_ends(exchanged)

  claim if Rows.of(given) returns first and Rows.of(exchanged) returns second {
    identical(first, second)
  }
}
