// The best setting so far. A search only proposes lengths. Here they're put on the marks, solved
// afresh and judged. For `Problem.of` a rig, that's by the same rules as the engineer's own.
import ./marks
import ./problem { Problem }
import ./rig { Rig, Rope }
import ./standing { Standing }

// The ropes are the same, but for how much a winch has paid out.
spec fn is_same_rope(before: Rope, after: Rope) -> Bool {
  identical(after, Rope { ..before, payout: after.payout }) and match before.payout {
    :fixed(_) => after.payout == before.payout
    :winched(winch) => after.payout is :winched(moved)
      and moved.mark == winch.mark
      and moved.least == winch.least
      and moved.capacity == winch.capacity
  }
}

pub spec fn is_same_gear(before: Rig, after: Rig) -> Bool {
  identical(after, Rig { ..before, ropes: after.ropes })
    and after.ropes.size == before.ropes.size
    and every at in 0..before.ropes.size { is_same_rope(before.ropes[at], after.ropes[at]) }
}

pub type Best {
  pub readonly problem: Problem,
  pub readonly rig: Rig,
  pub readonly standing: Standing?,
}
  claim is_same_gear(@problem.rig, @rig)
  claim identical(@standing, @problem.standing_of(@rig))
  claim identical(@rig, @problem.rig)
    or (@standing is some(now)
      and if @problem.standing_of(@problem.rig) is some(first) { now.beats(first) })

pub fn Best.new(problem: Problem) -> Best {
  claim identical(result.problem, problem) and identical(result.rig, problem.rig)

  Best { problem, rig: problem.rig, standing: problem.standing_of(problem.rig) }
}

pub fn Best.is_approved(self) -> Bool { @standing is not none }

pub fn Best.is_even(self) -> Bool { @standing is some(standing) and standing.is_even }

pub fn Best.works(self) -> Bool { @standing is some(standing) and standing.works() }

// Takes the marks that are nearest to `lengths`, if they're strictly better.
pub fn Best.offer(edit self, lengths: [F64]) {
  claim identical(@problem, old @problem)

  candidate = with_lengths(@problem.rig, lengths)
  standing = @problem.standing_of(candidate) else return
  if @standing is some(held) and not standing.beats(held) { return }
  (@rig, @standing) = (candidate, standing)
}

// Sets each winch to the mark that's nearest to its rope's place in `lengths`.
pub fn with_lengths(rig: Rig, lengths: [F64]) -> Rig {
  claim is_same_gear(rig, result)

  Rig {
    ..rig,
    ropes: List.filled_by(rig.ropes.size, at => with_length(rig.ropes[at], lengths[at])),
  }
}

fn with_length(rope: Rope, length: F64) -> Rope {
  claim is_same_rope(rope, result)

  :winched(winch) = rope.payout else return rope
  moved = winch.at_mark(marks.nearest_mark(winch, length)) else panic("the mark is on the drum")
  Rope { ..rope, payout: :winched(moved) }
}
