// Finds the lowest point of a quadratic within a box, by the active set method.

import ./tree_matrix { Matrix }

// How far one variable may move. `low` is at most 0, and `high` is at least 0.
pub data Room { low: F64, high: F64 }

// The function x . gradient + x . curvature x / 2.
pub data Quadratic { gradient: List<F64>, curvature: Matrix }

pub fn Quadratic.has_size(self, size: Int) -> Bool {
  @gradient.size == size and @curvature.shape.size() == size
}

pub fn Quadratic.value_at(self, x: [F64]) -> F64 {
  require @has_size(x.size)

  var value = 0.0
  for row, curved in @curvature.times(x) { value += x[row] * (@gradient[row] + curved / 2.0) }
  value
}

fn Quadratic.downhill_at(self, x: [F64]) -> List<F64> {
  require @has_size(x.size)

  claim result.size == x.size

  var downhill = @curvature.times(x)
  for row, slope in @gradient { downhill[row] = -(downhill[row] + slope) }
  downhill
}

// Returns the lowest point, or none if the function doesn't curve upward in every direction that
// the search tried.
pub fn Quadratic.lowest_point(self, rooms: [Room]) -> List<F64>? {
  require @has_size(rooms.size)

  claim if result is some(point) { point.size == rooms.size }

  var x = List.filled(rooms.size, 0.0)
  var is_fixed = rooms.map(room => room.low == 0.0 or room.high == 0.0)
  var downhill = @downhill_at(x)

  // Rounding can fix and release one variable forever. No pass goes uphill, so it's safe to stop.
  for _ in 0..2 * rooms.size + 8 {
    step = try @curvature.solve(downhill, is_fixed)
    is_whole_step = advance(edit x, edit is_fixed, step, rooms)
    downhill = @downhill_at(x)
    if is_whole_step and not release(edit is_fixed, x, downhill, rooms) { break }
  }

  x
}

// Moves along the step until a variable meets its bound, and fixes that one. Returns true if none
// did.
fn advance(edit x: [F64], edit is_fixed: [Bool], step: [F64], rooms: [Room]) -> Bool {
  require x.size == rooms.size, is_fixed.size == rooms.size, step.size == rooms.size

  var fraction = 1.0
  for row, room in rooms {
    fraction = min(fraction, room.fraction_left(x[row], step[row]))
  }

  for row, room in rooms {
    if fraction < 1.0 and room.fraction_left(x[row], step[row]) == fraction {
      x[row] = room.bound_toward(step[row])
      is_fixed[row] = true
    } else {
      x[row] = (x[row] + fraction * step[row]).clamp(room.low, room.high)
    }
  }

  fraction == 1.0
}

// Frees each fixed variable that could go downhill. Returns true if there was one.
fn release(edit is_fixed: [Bool], x: [F64], downhill: [F64], rooms: [Room]) -> Bool {
  require is_fixed.size == rooms.size, x.size == rooms.size, downhill.size == rooms.size

  var has_released = false
  for row, room in rooms {
    if is_fixed[row] and downhill[row] != 0.0 and x[row] != room.bound_toward(downhill[row]) {
      is_fixed[row] = false
      has_released = true
    }
  }

  has_released
}

fn Room.bound_toward(self, direction: F64) -> F64 {
  if direction < 0.0 { @low } else { @high }
}

// Returns how many times the step fits between `value` and the bound that it heads for.
fn Room.fraction_left(self, value: F64, step: F64) -> F64 {
  if step == 0.0 { F64.infinity() } else { (@bound_toward(step) - value) / step }
}
