import random
import ./tree_matrix { Shape }

type RowCount = Int where 1 <= it <= 12

fn random_shape(edit rng: random.Rng, size: RowCount) -> Shape {
  var shape = Shape()
  for row in 0..size {
    _ = shape.add_row(if row == 0 { none } else { rng.below(row) })
  }

  shape
}

test "no variable can go downhill from the lowest point" (seed: Int, size: RowCount) {
  var rng = random.new(seed)
  shape = random_shape(edit rng, size)

  // A sum of outer products along paths is positive definite. `plain` is the same matrix in full.
  var curvature = Matrix.zeros(shape), plain = List.filled(size, List.filled(size, 0.0))
  for leaf in 0..size {
    path = shape.path(leaf)
    factors = List.filled_by(path.size, _ => rng.float() + 0.2)
    for depth, row in path {
      for other, column in path { plain[row][column] += factors[depth] * factors[other] }

      curvature.add_to_row(row, factors[..depth + 1], factor => factors[depth] * factor)
    }
  }

  gradient = List.filled_by(size, _ => 6.0 * rng.float() - 3.0)
  rooms = List.filled_by(size, _ => Room { low: -F64(rng.below(3)), high: F64(rng.below(3)) })
  x = Quadratic { gradient, curvature }.lowest_point(rooms) else panic("it curves upward")
  for row, room in rooms {
    var slope = gradient[row]
    for column, entry in plain[row] { slope += entry * x[column] }
    expect room.low <= x[row] <= room.high
    expect slope < 1e-9 or x[row] == room.low
    expect slope > -1e-9 or x[row] == room.high
  }
}

test "a function that curves downward has no lowest point, unless that variable is fixed" {
  var shape = Shape()
  _ = shape.add_row(shape.add_row(none))
  var curvature = Matrix.zeros(shape)
  curvature.add_to_diagonal(0, -1.0)
  curvature.add_to_diagonal(1, 2.0)

  saddle = Quadratic { gradient: [1.0, 1.0], curvature }
  free = Room { low: -1.0, high: 1.0 }
  expect saddle.lowest_point([free, free]) is none
  expect saddle.lowest_point([Room { low: 0.0, high: 0.0 }, free]) == some([0.0, -0.5])
  expect saddle.value_at([0.0, -0.5]) == -0.25
}
