// Skeletons that the tests share. Lengths are in meters, y is up, and a character faces along z.

import random
import ./geometry { Axis, Quat, Range, Vec3, cube, vec3, zero }
import ./skeleton { Joint, Pose, Skeleton }

pub fn joint(parent: Int?, offset: Vec3, limits: Range, stiffness: F64 = 1.0) -> Joint {
  Joint { parent, offset, twist_axis: :y, limits, stiffness }
}

pub fn hinge(axis: Axis, low: F64, high: F64) -> Range {
  Range { low: axis.times(low), high: axis.times(high) }
}

pub const no_range = cube(0.0)
pub const arm_elbow = 1
pub const arm_hand = 2

// A shoulder at the origin, with bones of 0.3 and 0.25 that hang straight down.
pub fn arm_joints() -> List<Joint> {
  [
    joint(none, zero, cube(2.0)),
    joint(0, vec3(0.0, -0.3, 0.0), hinge(:x, -2.6, 0.0)),
    joint(1, vec3(0.0, -0.25, 0.0), no_range),
  ]
}

pub fn arm() -> Skeleton { Skeleton(arm_joints(), no_range) }

pub fn is_near(a: Vec3, b: Vec3, tolerance: F64 = 1e-12) -> Bool { (a - b).length() <= tolerance }

pub fn random_vector(edit rng: random.Rng, range: Range) -> Vec3 {
  fractions = vec3(rng.float(), rng.float(), rng.float())
  range.nearest(range.low + (range.high - range.low).times(fractions))
}

pub type JointCount = Int where 1 <= it <= 10

// Returns a tree of any shape, with every kind of joint. Its limits needn't include 0.
pub fn random_skeleton(edit rng: random.Rng, size: JointCount) -> Skeleton {
  joints = List.filled_by(size, index => Joint {
    parent: if index == 0 { none } else { index - 1 - rng.below(min(index, 3)) },
    offset: if rng.below(6) == 0 { zero } else { random_vector(edit rng, cube(0.3)) },
    rest: Quat.from_rotation_vector(random_vector(edit rng, cube(2.0))),
    twist_axis: Axis.all[rng.below(3)],
    limits: random_range(edit rng),
    stiffness: 0.1 + 5.0 * rng.float(),
  })

  Skeleton(joints, random_range(edit rng))
}

fn random_range(edit rng: random.Rng) -> Range {
  middle = random_vector(edit rng, cube(0.5))
  is_free = vec3(F64(rng.below(2)), F64(rng.below(2)), F64(rng.below(2)))
  extent = random_vector(edit rng, cube(1.5)).abs().times(is_free)
  Range { low: middle - extent, high: middle + extent }
}

// Returns a pose that's within the limits.
pub fn random_pose(edit rng: random.Rng, skeleton: Skeleton) -> Pose {
  Pose {
    shift: random_vector(edit rng, skeleton.travel),
    angles: skeleton.joints.map(joint => random_vector(edit rng, joint.limits)),
  }
}
