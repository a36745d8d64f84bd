// The library's vectors and rotations, which all have F64 components.

import vectors
import extra/space

pub type Vec3 = vectors.Vec3<F64>
pub type Quat = space.Quat<F64>

// A rotation (`turn`), followed by a move of the origin to `at`.
pub type Transform = space.Pose<F64>

pub type Axis = x | y | z

pub const zero = Vec3 { x: 0.0, y: 0.0, z: 0.0 }

pub fn vec3(x: F64, y: F64, z: F64) -> Vec3 { Vec3 { x, y, z } }

// A quaternion that isn't of length 1 scales whatever it turns.
pub fn is_unit(turn: Quat) -> Bool {
  [x, y, z, real] = turn.parts
  x.abs() <= 2.0
    and y.abs() <= 2.0
    and z.abs() <= 2.0
    and real.abs() <= 2.0
    and (x * x + y * y + z * z + real * real - 1.0).abs() <= 1e-13
}

pub spec fn is_rotation(turn: Quat) -> Bool {
  [x, y, z, real] = turn.parts
  (x.is_finite() and y.is_finite() and z.is_finite() and real.is_finite())
    and (x != 0.0 or y != 0.0 or z != 0.0 or real != 0.0)
}

// Scales a quaternion of any size to a length of 1. `normalize` alone squares the parts, so it
// refuses huge and tiny ones, and gets the length wrong for some that are nearly too tiny.
pub fn to_unit(turn: Quat) -> Quat? {
  claim (result is not none) == is_rotation(turn)
  claim if result is some(unit) { is_unit(unit) }

  [x, y, z, real] = turn.parts
  if not (x.is_finite() and y.is_finite() and z.is_finite() and real.is_finite()) { return none }
  largest = max(max(x.abs(), y.abs()), max(z.abs(), real.abs()))
  if largest == 0.0 { return none }

  normalize_shares(share(x, largest), share(y, largest), share(z, largest), share(real, largest))
}

// Rounding makes a product of rotations drift from a length of 1, which a long chain adds up. No
// product of them is 0, but if a bug gave one, a wrong turn is better than bones with no length.
pub fn without_drift(turn: Quat) -> Quat {
  claim is_unit(result)
  claim if is_unit(turn) { identical(result, turn) }

  if is_unit(turn) { turn } else { to_unit(turn) else Quat.identity() }
}

// The prover can't bound a quotient of numbers of any size, so the bounds are spelled out.
fn share(part: F64, largest: F64) -> F64 {
  claim result.abs() <= 1.0 and if part.abs() == largest { result.abs() == 1.0 }

  if part.abs() == largest {
    return if part < 0.0 { -1.0 } else { 1.0 }
  }

  (part / largest).max_ignoring_nan(-1.0).min_ignoring_nan(1.0)
}

fn normalize_shares(x: F64, y: F64, z: F64, real: F64) -> Quat {
  proved require x.abs() <= 1.0 and y.abs() <= 1.0 and z.abs() <= 1.0 and real.abs() <= 1.0
  proved require x.abs() == 1.0 or y.abs() == 1.0 or z.abs() == 1.0 or real.abs() == 1.0

  claim is_unit(result)

  square = x * x + y * y + z * z + real * real
  prove square >= 0.5
  length = square.sqrt()
  Quat { parts: [x / length, y / length, z / length, real / length] }
}

// Goes from 0 to 1 as the progress does, but sets out and arrives at rest.
pub fn smoothstep(progress: F64) -> F64 { progress * progress * (3.0 - 2.0 * progress) }

// Goes a share of the straight line. Both ends are exact.
pub fn partly_moved(from: Vec3, to: Vec3, share: F64) -> Vec3 {
  if share == 0.0 { from } else if share == 1.0 { to } else { from + (to - from) * share }
}

// Goes a share of the shorter turn. Both ends are exact.
pub fn partly_turned(from: Quat, to: Quat, share: F64) -> Quat {
  if share == 0.0 { from } else if share == 1.0 { to } else { from.slerp(to, share) }
}

pub fn Axis.of(self, vector: Vec3) -> F64 {
  match self {
    :x => vector.x
    :y => vector.y
    :z => vector.z
  }
}

// Returns the vector of that length along this axis.
pub fn Axis.times(self, length: F64) -> Vec3 {
  match self {
    :x => vec3(length, 0.0, 0.0)
    :y => vec3(0.0, length, 0.0)
    :z => vec3(0.0, 0.0, length)
  }
}

// The box between two corners, which are part of it.
pub data Range { low: Vec3, high: Vec3 }

pub fn Range.has(self, value: Vec3) -> Bool {
  @low.x <= value.x <= @high.x and @low.y <= value.y <= @high.y and @low.z <= value.z <= @high.z
}

pub spec fn Range.has_all(self, other: Range) -> Bool { @has(other.low) and @has(other.high) }

// Returns the nearest value that's in the range. Not even a NaN gets out, should a step overflow.
pub fn Range.nearest(self, value: Vec3) -> Vec3 {
  claim if not @is_empty() { @has(result) }
  claim if @has(value) { result == value }
  claim if not @is_empty() and value.is_finite() { @clamps(value, result) }

  Vec3 {
    x: value.x.max_ignoring_nan(@low.x).min_ignoring_nan(@high.x),
    y: value.y.max_ignoring_nan(@low.y).min_ignoring_nan(@high.y),
    z: value.z.max_ignoring_nan(@low.z).min_ignoring_nan(@high.z),
  }
}

// The same, but a value that's in the range keeps even the signs of its zeros.
pub fn Range.admitted(self, value: Vec3) -> Vec3 {
  if @has(value) { value } else { @nearest(value) }
}

// Whether each component stays as it is if it's in the range, and otherwise stops at the bound that
// it's past.
pub spec fn Range.clamps(self, value: Vec3, to: Vec3) -> Bool {
  to.x == clamped(value.x, @low.x, @high.x)
    and to.y == clamped(value.y, @low.y, @high.y)
    and to.z == clamped(value.z, @low.z, @high.z)
}

spec fn clamped(value: F64, low: F64, high: F64) -> F64 {
  if value < low { low } else if value > high { high } else { value }
}

// Returns the part of the range that's within `extent` of a value in it, along every axis.
pub fn Range.around(self, value: Vec3, extent: F64) -> Range {
  spec is_sound = @has(value) and value.is_finite() and extent > 0.0

  claim if is_sound { result.has(value) and @has(result.low) and @has(result.high) }
  claim if is_sound {
    is_step(value, result.low, extent) and is_step(value, result.high, extent)
  }

  reach = vec3(extent, extent, extent)
  Range { low: @nearest(value - reach), high: @nearest(value + reach) }
}

// Whether no component changes by more than `extent`.
pub spec fn is_step(from: Vec3, to: Vec3, extent: F64) -> Bool {
  from.x - extent <= to.x <= from.x + extent
    and from.y - extent <= to.y <= from.y + extent
    and from.z - extent <= to.z <= from.z + extent
}

// A range with a NaN in it is empty too.
pub fn Range.is_empty(self) -> Bool { not @has(@low) }

// Whether the range has something in it, and nothing beyond `extent` along any axis.
pub fn Range.is_within(self, extent: F64) -> Bool {
  not @is_empty() and cube(extent).has(@low) and cube(extent).has(@high)
}

// Whether no component of the value is outside the span of the other two's.
pub spec fn is_between(value: Vec3, from: Vec3, to: Vec3) -> Bool {
  (from.x <= value.x <= to.x or to.x <= value.x <= from.x)
    and (from.y <= value.y <= to.y or to.y <= value.y <= from.y)
    and (from.z <= value.z <= to.z or to.z <= value.z <= from.z)
}

pub fn cube(extent: F64) -> Range {
  Range { low: vec3(-extent, -extent, -extent), high: vec3(extent, extent, extent) }
}
