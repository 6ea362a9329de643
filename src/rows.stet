// Ropes that are joined end to end by splices hang as one rope would. A splice is a junction with
// just two ropes and no drag.
import ./rig { Joint, Rig, Streamer }
import ./shape { Shape }

// For each rope, the least straightness of any stretch of its row that has it and another rope.
// It's 1 for a rope with no splice. Every stretch counts, since any of them could have been
// described as one rope.
pub fn straightness(rig: Rig, shape: Shape) -> List<F64> {
  claim result.size == rig.ropes.size

  Links.of(rig).straightness(shape)
}

pub proof fn either_end_gives_same_rows(given: Rig, exchanged: Rig, shape: Shape) {
  require given.is_same_but_for_ends(exchanged)

  claim if straightness(given, shape) returns first
      and straightness(exchanged, shape) returns second {
    identical(first, second)
  }
}

// How the ropes are joined, whichever end of each is `from`.
type Links { ends: List<(Int, Int)>, is_splice: List<Bool> }

fn Links.of(rig: Rig) -> Links {
  ends = List.filled_by(rig.ropes.size, at => {
    rope = rig.ropes[at]
    (min(rope.from, rope.to), max(rope.from, rope.to))
  })

  Links { is_splice: find_splices(rig.joints, rig.streamers, ends), ends }
}

fn find_splices(joints: [Joint], streamers: [Streamer], ends: [(Int, Int)]) -> List<Bool> {
  List.filled_by(joints.size, at => {
    joint = joints[at]
    joint.fixed_at is none
      and joint.drag_area == 0.0
      and joint.lift_area == 0.0
      and not streamers.any(streamer => streamer.head == at)
      and ends.count(pair => pair.0 == at or pair.1 == at) == 2
  })
}

fn Links.straightness(self, shape: Shape) -> List<F64> {
  var least = List.filled(@ends.size, 1.0)
  for first, (low, high) in @ends {
    for start in [low, high] {
      var rope = first, joint = @far_end(first, start), stretch: List<Size> = [first]
      var length = shape.ropes[first].length()
      while @rope_after(rope, joint) is some(next) and next != first {
        (rope, joint) = (next, @far_end(next, joint))
        stretch.push(rope)
        length += shape.ropes[rope].length()
        share = (shape.places[joint] - shape.places[start]).length() / length
        for each in stretch { least[each] = min(least[each], share) }
      }
    }
  }

  least
}

fn Links.far_end(self, rope: Size, joint: Int) -> Int {
  if @ends[rope].0 == joint { @ends[rope].1 } else { @ends[rope].0 }
}

// The other rope at `joint`, if that's a splice.
fn Links.rope_after(self, rope: Size, joint: Int) -> Size? {
  if not @is_splice[joint] { return none }
  for at, (low, high) in @ends {
    if at != rope and (low == joint or high == joint) { return at }
  }

  none
}
