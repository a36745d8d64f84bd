// Skeletons that the tests share. Lengths are in meters, y is up, and a character faces along z.

import ./geometry { Axis, Range, Vec3, cube, vec3, zero }
import ./skeleton { Joint, Skeleton }

pub fn joint(parent: Int?, offset: Vec3, limits: Range, stiffness: F64 = 1.0) -> Joint {
  Joint { parent, offset, twist_axis: :y, limits, stiffness }
}

pub fn hinge(axis: Axis, low: F64, high: F64) -> Range {
  Range { low: axis.times(low), high: axis.times(high) }
}

pub const locked = cube(0.0)
pub const arm_elbow = 1
pub const arm_hand = 2

// A shoulder at the origin, with bones of 0.3 and 0.25 that hang straight down.
pub fn arm_joints() -> List<Joint> {
  [
    joint(none, zero, cube(2.0)),
    joint(0, vec3(0.0, -0.3, 0.0), hinge(:x, -2.6, 0.0)),
    joint(1, vec3(0.0, -0.25, 0.0), locked),
  ]
}

pub fn arm() -> Skeleton { Skeleton(arm_joints(), locked) }

pub fn is_near(a: Vec3, b: Vec3, tolerance: F64 = 1e-12) -> Bool { (a - b).length() <= tolerance }
