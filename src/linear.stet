// Small systems of linear equations.

pub type Matrix { pub readonly size: Size, cells: List<F64> }

pub fn Matrix.zero(size: Size) -> Matrix { Matrix { size, cells: List.filled(size * size, 0.0) } }

pub fn Matrix.add(edit self, row: Size, column: Size, value: F64) {
  require row < @size, column < @size

  @cells[row * @size + column] += value
}

// Returns the vector that this matrix takes to `right`, or none if the matrix is singular or the
// answer isn't finite. This is Gaussian elimination with partial pivoting.
pub fn Matrix.solve(take self, take right: List<F64>) -> List<F64>? {
  require right.size == @size

  size = @size
  var cells = take @cells
  for column in 0..size {
    var pivot = column
    for row in column + 1..size {
      if cells[row * size + column].abs() > cells[pivot * size + column].abs() { pivot = row }
    }

    right.swap(column, pivot)
    for at in column..size { cells.swap(column * size + at, pivot * size + at) }
    for row in column + 1..size {
      // Most cells are zero, since a joint has few ropes.
      if cells[row * size + column] == 0.0 { continue }
      factor = cells[row * size + column] / cells[column * size + column]
      for at in column..size { cells[row * size + at] -= factor * cells[column * size + at] }
      right[row] -= factor * right[column]
    }
  }

  for row in reverse 0..size {
    for at in row + 1..size { right[row] -= cells[row * size + at] * right[at] }
    right[row] /= cells[row * size + row]
  }

  if right.all(value => value.is_finite()) { right } else { none }
}

test "solves a system that needs its rows swapped" {
  var matrix = Matrix.zero(3)
  for row, values in [[0.0, 2.0, 1.0], [4.0, 0.0, 0.0], [2.0, 1.0, 1.0]] {
    for column, value in values { matrix.add(row, column, value) }
  }

  expect matrix.solve([7.0, 4.0, 7.0]) == [1.0, 2.0, 3.0]
}

test "a singular system has no answer" {
  var matrix = Matrix.zero(2)
  matrix.add(0, 0, 1.0)
  matrix.add(1, 0, 2.0)
  expect matrix.solve([1.0, 2.0]) is none
}
