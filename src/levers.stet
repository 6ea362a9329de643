// A linear model of how paying out ropes changes a list of misses, and the best move by that model.
// A miss costs its square if it's positive, and nothing otherwise.
import math
import ./linear { Matrix }

// A rope, and how much each miss changes for each metre of it that's paid out.
pub data Lever { rope: Size, slopes: List<F64> }

pub fn cost_of(misses: [F64]) -> F64 { math.sum_of(misses, miss => max(miss, 0.0).powi(2)) }

// The misses after each lever has paid out its change.
pub fn predict(misses: [F64], levers: [Lever], changes: [F64]) -> List<F64> {
  var predicted = copy misses
  for at, change in changes {
    for row, slope in levers[at].slopes { predicted[row] += slope * change }
  }

  predicted
}

// Returns the changes that make the predicted cost, plus `damping` times their own squares, least.
//
// A move can change which misses count, so this solves for those that count now, goes as far
// towards that answer as helps, and starts over.
pub fn best_changes(levers: [Lever], misses: [F64], damping: F64) -> List<F64>? {
  require damping > 0.0  // Without it, there's no one best move once every miss is negative.

  var changes = List.filled(levers.size, 0.0)
  for _ in 0..30 {
    counted = predict(misses, levers, changes).map(miss => miss > 0.0)
    var next = try least_squares(levers, misses, counted, damping)
    if predict(misses, levers, next).map(miss => miss > 0.0) == counted { return next }

    to_beat = damped_cost(levers, misses, changes, damping)
    var halvings = 0
    while not (damped_cost(levers, misses, next, damping) < to_beat) {
      if halvings == 20 { return changes }
      for at, edit change in next { change = (change + changes[at]) / 2.0 }
      halvings += 1
    }

    changes = next
  }

  changes
}

pub fn damped_cost(levers: [Lever], misses: [F64], changes: [F64], damping: F64) -> F64 {
  cost_of(predict(misses, levers, changes)) + damping * math.dot(changes, changes)
}

// Solves the normal equations for the misses that are counted.
fn least_squares(levers: [Lever], misses: [F64], counted: [Bool], damping: F64) -> List<F64>? {
  var matrix = Matrix.zero(levers.size), right = List.filled(levers.size, 0.0)
  for row, miss in misses {
    if not counted[row] { continue }
    for i, lever in levers {
      right[i] -= lever.slopes[row] * miss
      for j, other in levers { matrix.add(i, j, lever.slopes[row] * other.slopes[row]) }
    }
  }

  for i in 0..levers.size { matrix.add(i, i, damping) }
  matrix.solve(right)
}

test "a miss that stays negative is free, and one that turns positive holds the move back" {
  levers = [Lever { rope: 0, slopes: [-1.0, 1.0] }]
  expect best_changes(levers, [4.0, -10.0], 1.0) == [2.0]
  expect best_changes(levers, [4.0, -0.5], 1.0) == [1.5]
  expect best_changes(levers, [-4.0, -10.0], 1.0) == [0.0]
}
