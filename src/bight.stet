// The rule for bights. A rope hangs in one, and so is slack, if its ends are closer than 90% of its
// length. So does every rope in a stretch of a row whose ends are that close.
import ./rig { Joint, Rig }
import ./rows { Rows }
import ./shape { Shape }

pub const min_straightness = 0.9

pub spec fn has_no_bight(rig: Rig, shape: Shape) -> Bool {
  in_row = straightness_in_rows(Rows.of(rig), rig.joints, shape)
  every at in 0..rig.ropes.size { shape.ropes[at].straightness() >= 0.9 and in_row[at] >= 0.9 }
}

// This is written so that a NaN is a bight.
pub fn is_bight(straightness: F64) -> Bool { not (straightness >= min_straightness) }

// For each rope, the straightness that it's judged by: its own, or its row's if that's less.
pub fn straightness(rig: Rig, rows: Rows, shape: Shape) -> List<F64> {
  in_row = straightness_in_rows(rows, rig.joints, shape)
  List.filled_by(rig.ropes.size, at => min(shape.ropes[at].straightness(), in_row[at]))
}

// For each rope, the least straightness of any stretch of its row that has it, another rope, and no
// drag on the splices between them. Every such stretch counts, since any of them could have been
// described as one rope. With none it's infinite, as a rope's own can be rounded to just over 1.
fn straightness_in_rows(rows: Rows, joints: [Joint], shape: Shape) -> List<F64> {
  claim result.size == rows.ends.size

  var least = List.filled(rows.ends.size, F64.infinity())
  if not rows.has_splices() { return least }
  for first, (low, high) in rows.ends {
    for start in [low, high] {
      steps = rows.onward(start, first)
      var length = shape.ropes[first].length()
      for at in 1..steps.size {
        if joints[steps[at].from].drag_area != 0.0 { break }
        length += shape.ropes[steps[at].rope].length()
        share = (shape.places[steps[at].to] - shape.places[start]).length() / length
        for step in steps[..at + 1] { least[step.rope] = min(least[step.rope], share) }
      }
    }
  }

  least
}
