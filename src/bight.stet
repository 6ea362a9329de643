// The rule for bights. A rope hangs in one, and so is slack, if its ends are closer than 90% of its
// length. So does every rope in a stretch of a row whose ends are that close.
import ./rig { Joint, Rig }
import ./rows { Rows }
import ./shape { Shape }

pub const min_straightness = 0.9

pub spec fn has_no_bight(rig: Rig, shape: Shape) -> Bool {
  (every line in shape.ropes { line.straightness() >= 0.9 })
    and every share in straightness_in_rows(Rows.of(rig), rig.joints, shape) { share >= 0.9 }
}

// This is written so that a NaN is a bight.
pub fn is_bight(straightness: F64) -> Bool { not (straightness >= min_straightness) }

// For each rope, the straightness that it's judged by: its own, or its row's if that's less.
pub fn straightness(rig: Rig, rows: Rows, shape: Shape) -> List<F64> {
  claim result.size == rig.ropes.size
  claim if shape.ropes.size == rig.ropes.size
      and Rows.of(rig) returns all
      and identical(rows, all) {
    (every share in result { not is_bight(share) }) == has_no_bight(rig, shape)
  }

  in_row = straightness_in_rows(rows, rig.joints, shape)
  List.filled_by(rig.ropes.size, at => min(shape.ropes[at].straightness(), in_row[at]))
}

// For each rope, the least straightness of any stretch of its row that has it, another rope, and no
// drag on the splices between them. Every such stretch counts, since any of them could have been
// described as one rope. With none it's infinite, as a rope's own can be rounded to just over 1.
fn straightness_in_rows(rows: Rows, joints: [Joint], shape: Shape) -> List<F64> {
  claim result.size == rows.ends.size

  var least = List.filled(rows.ends.size, F64.infinity())
  if not rows.has_splices() { return least }
  for first, (low, high) in rows.ends {
    for start in [low, high] {
      steps = rows.onward(start, first)
      var length = shape.ropes[first].length()
      for at in 1..steps.size {
        if joints[steps[at].from].drag_area != 0.0 { break }
        length += shape.ropes[steps[at].rope].length()
        share = (shape.places[steps[at].to] - shape.places[start]).length() / length
        for step in steps[..at + 1] { least[step.rope] = min(least[step.rope], share) }
      }
    }
  }

  least
}

pub proof fn either_end_gives_same_stretches(given: Rig, exchanged: Rig, shape: Shape) {
  require given.is_same_but_for_ends(exchanged)

  claim if straightness_in_rows(Rows.of(given), given.joints, shape) returns first
      and straightness_in_rows(Rows.of(exchanged), exchanged.joints, shape) returns second {
    identical(first, second)
  }

  rows.either_end_gives_same_rows(given, exchanged)
}
