// The library's vectors and rotations, which all have F64 components.

import vectors
import extra/space

pub type Vec3 = vectors.Vec3<F64>
pub type Quat = space.Quat<F64>

// A rotation (`turn`), followed by a move of the origin to `at`.
pub type Transform = space.Pose<F64>

pub type Axis = x | y | z

pub const zero = Vec3 { x: 0.0, y: 0.0, z: 0.0 }

pub fn vec3(x: F64, y: F64, z: F64) -> Vec3 { Vec3 { x, y, z } }

pub fn Axis.of(self, vector: Vec3) -> F64 {
  match self {
    :x => vector.x
    :y => vector.y
    :z => vector.z
  }
}

// Returns the vector of that length along this axis.
pub fn Axis.times(self, length: F64) -> Vec3 {
  match self {
    :x => vec3(length, 0.0, 0.0)
    :y => vec3(0.0, length, 0.0)
    :z => vec3(0.0, 0.0, length)
  }
}

// The box between two corners, which are part of it.
pub data Range { low: Vec3, high: Vec3 }

pub fn Range.has(self, value: Vec3) -> Bool {
  @low.x <= value.x <= @high.x and @low.y <= value.y <= @high.y and @low.z <= value.z <= @high.z
}

// Returns the nearest value that's in the range.
pub fn Range.nearest(self, value: Vec3) -> Vec3 {
  Vec3 {
    x: value.x.clamp(@low.x, @high.x),
    y: value.y.clamp(@low.y, @high.y),
    z: value.z.clamp(@low.z, @high.z),
  }
}

// Returns the part of the range that's within `extent` of a value in it, along every axis.
pub fn Range.around(self, value: Vec3, extent: F64) -> Range {
  reach = cube(extent)
  Range { low: @nearest(value + reach.low), high: @nearest(value + reach.high) }
}

// A range with a NaN in it is empty too.
pub fn Range.is_empty(self) -> Bool { not @has(@low) }

// Whether the range has something in it, and nothing beyond `extent` along any axis.
pub fn Range.is_within(self, extent: F64) -> Bool {
  not @is_empty() and cube(extent).has(@low) and cube(extent).has(@high)
}

pub fn cube(extent: F64) -> Range {
  Range { low: vec3(-extent, -extent, -extent), high: vec3(extent, extent, extent) }
}
