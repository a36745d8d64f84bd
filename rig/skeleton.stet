// A skeleton, its poses, and where a pose puts each joint.

import math { pi, tau }
import ./geometry {
  Axis, Quat, Range, Transform, Vec3, cube, is_rotation, is_unit, to_unit, without_drift, zero,
}
import ./problem { Problem }

// A joint, with the bone that leads to it. A hinge is a joint whose limits are both 0 on two axes.
pub data Joint {
  // The position of an earlier joint in the list. The first joint is the root, and has none.
  parent: Int?,
  // The bone: where this joint is, in its parent's frame.
  offset: Vec3,
  // How this joint's frame is turned from its parent's while all of its angles are 0.
  rest: Quat = Quat.identity(),
  // The axis of this joint's frame that its limb runs along. The angle on this axis twists the
  // limb, and the other two swing it, as one rotation vector.
  twist_axis: Axis,
  // The least and greatest angle on each axis, in radians.
  limits: Range,
  // How reluctant this joint is to leave the animator's pose, compared with the other joints.
  stiffness: F64 = 1.0,
}

// All that can change about a skeleton. It has no lengths, so no pose can stretch a bone.
pub data Pose {
  // How far the root is from its offset, in the character's frame.
  shift: Vec3,
  // Each joint's angles, in radians.
  angles: List<Vec3>,
}

// Returns the pose with a share of the change between two others added to it.
pub fn Pose.plus_change(self, from: Pose, to: Pose, share: F64 = 1.0) -> Pose {
  require from.angles.size == @angles.size, to.angles.size == @angles.size

  claim result.angles.size == @angles.size

  Pose {
    shift: @shift + (to.shift - from.shift) * share,
    angles: List.filled_by(
      @angles.size,
      joint => @angles[joint] + (to.angles[joint] - from.angles[joint]) * share,
    ),
  }
}

// A character's joints, which have been checked. It never changes, so threads can share one.
pub type Skeleton {
  pub readonly joints: List<Joint>,
  pub readonly travel: Range,
  // The length of the longest chain of bones below the root. The solver measures in these, so it
  // does the same in meters as in centimeters.
  pub readonly span: F64,
}
  claim @joints.size > 0 and @travel.is_within(max_length)
  claim every index, joint in @joints {
    if joint.parent is some(parent) { 0 <= parent < index }
  }
  claim every joint in @joints { joint.limits.is_within(tau) }

pub spec fn Skeleton.has_joints_of(self, pose: Pose) -> Bool { pose.angles.size == @joints.size }

// Whether every angle is within its joint's limits, and the root is within its travel.
pub spec fn Skeleton.allows(self, pose: Pose) -> Bool {
  pose.angles.size == @joints.size
    and @travel.has(pose.shift)
    and every joint in 0..@joints.size { @joints[joint].limits.has(pose.angles[joint]) }
}

// Whether `to` is the pose, but for the numbers that were past a limit, which are now on it.
pub spec fn Skeleton.clamps(self, pose: Pose, to: Pose) -> Bool {
  pose.angles.size == @joints.size
    and to.angles.size == @joints.size
    and @travel.clamps(pose.shift, to.shift)
    and every joint in 0..@joints.size {
      @joints[joint].limits.clamps(pose.angles[joint], to.angles[joint])
    }
}

// Lengths get squared, and the squares have to fit in an F64.
pub const max_length = 1e150

// Checks a list of joints, in which parents come before their children. `travel` limits a pose's
// shift, so a range of zeros holds the root in place.
export fn Skeleton.new(joints: [Joint], travel: Range) -> Skeleton fails Problem {
  claim succeeds
    == (joints.size > 0
      and is_sound_range(travel, 1e150)
      and every index, joint in joints { is_sound_joint(joint, index) })

  // The bones and the limits are the caller's, and so are the rest rotations, but for their scale.
  claim if succeeds {
    identical(result.travel, travel)
      and result.joints.size == joints.size
      and every index in 0..joints.size {
        to_unit(joints[index].rest) is some(rest)
          and identical(result.joints[index], Joint { ..joints[index], rest })
      }
  }

  if joints.is_empty() { fail :no_joints }
  if not travel.is_within(max_length) { fail :bad_travel }

  var checked = List<Joint>()
  for index, joint in joints { checked.push(check_joint(joint, index)) }
  Skeleton { joints: checked, travel, span: span_of(checked) }
}

// These say what a skeleton needs in NOTES.md's own numbers, and share no test with the code.
spec fn is_sound_joint(joint: Joint, index: Int) -> Bool {
  (if joint.parent is some(parent) { 0 <= parent < index } else { index == 0 })
    and is_sound_range(Range { low: joint.offset, high: joint.offset }, 1e150)
    and is_rotation(joint.rest)
    and is_sound_range(joint.limits, tau)
    and 0.0 < joint.stiffness < F64.infinity()
}

spec fn is_sound_range(range: Range, extent: F64) -> Bool {
  (low, high) = (range.low, range.high)
  -extent <= low.x <= high.x <= extent
    and -extent <= low.y <= high.y <= extent
    and -extent <= low.z <= high.z <= extent
}

fn span_of(joints: [Joint]) -> F64 {
  proved require every index, joint in joints {
    if joint.parent is some(parent) { 0 <= parent < index }
  }

  var lengths = List<F64>()
  for joint in joints {
    lengths.push(
      if joint.parent is some(parent) { lengths[parent] + joint.offset.length() } else { 0.0 }
    )
  }

  // A skeleton with no bones has no length of its own to measure by.
  if lengths.max() is some(longest) and longest > 0.0 { longest } else { 1.0 }
}

fn check_joint(joint: Joint, index: Size) -> Joint fails Problem {
  claim succeeds == is_sound_joint(joint, index)

  has_good_parent = if joint.parent is some(parent) { 0 <= parent < index } else { index == 0 }
  if not has_good_parent { fail :bad_parent(index) }
  if not cube(max_length).has(joint.offset) { fail :bad_offset(index) }
  if not (joint.stiffness.is_finite() and joint.stiffness > 0.0) { fail :bad_stiffness(index) }

  // A limit beyond a full turn is most likely in degrees, and would limit nothing.
  if not joint.limits.is_within(tau) { fail :bad_limits(index) }

  // A quaternion that isn't of length 1 would scale the bones below it.
  Joint { ..joint, rest: to_unit(joint.rest) else fail :bad_rest(index) }
}

// Returns the part of the angles that swings the limb, as a rotation vector.
pub fn Joint.swing(self, angles: Vec3) -> Vec3 {
  angles - @twist_axis.times(@twist_axis.of(angles))
}

// Returns the joint's rotation from its parent's frame. Unlike Euler angles, a swing and a twist
// have no gimbal lock until the limb points straight backward, so a shoulder moves evenly.
pub fn Joint.rotation(self, angles: Vec3) -> Quat {
  claim is_unit(result)

  swing = @swing(angles)
  twist = Quat.from_rotation_vector(angles - swing)
  without_drift(@rest.times(Quat.from_rotation_vector(swing)).times(twist))
}

// Returns how many radians the joint really turns from one set of angles to the other.
pub fn Joint.turn_between(self, from: Vec3, to: Vec3) -> F64 {
  @rotation(from).inverse().times(@rotation(to)).to_rotation_vector().length()
}

// Returns the angles for a rotation from the parent's frame, which has a length of 1. Of those that
// give it, this picks the ones nearest to the limits.
pub fn Joint.angles_for(self, rotation: Quat) -> Vec3 {
  turn = @rest.inverse().times(rotation)
  [x, y, z, real] = turn.parts
  twist = @twist_axis.times(2.0 * @twist_axis.of(Vec3 { x, y, z }).atan2(real))
  swing = @swing(turn.times(Quat.from_rotation_vector(-twist)).to_rotation_vector())

  @best_alike(swing + twist, angles => @strain(angles))
}

// Of the angles that give the same rotation and are within the limits, returns the nearest to
// `last`.
pub fn Joint.angles_near(self, angles: Vec3, last: Vec3) -> Vec3 {
  if (angles - last).length() <= pi { return angles }
  @best_alike(angles, other => if @limits.has(other) {
    (other - last).length()
  } else {
    F64.infinity()
  })
}

// Angles that are a full turn apart give the same rotation. Returns the ones that cost least.
fn Joint.best_alike(self, angles: Vec3, cost: fn(Vec3) -> F64) -> Vec3 {
  swing = @swing(angles)
  var best = angles
  for other_swing in [swing, swing - swing.normalize_or_zero() * tau] {
    for turns in [0.0, -1.0, 1.0] {
      other = other_swing + (angles - swing) + @twist_axis.times(turns * tau)
      if cost(other) < cost(best) { best = other }
    }
  }

  best
}

// Returns how far past the limits the angles are, plus a little for their size, to settle ties.
fn Joint.strain(self, angles: Vec3) -> F64 {
  (angles - @limits.nearest(angles)).length() + 1e-9 * angles.length()
}

// Converts a pose that's kept as each joint's rotation from its parent's frame, which is how a
// Solution gives them.
export fn Skeleton.pose_from_rotations(self, shift: Vec3, rotations: [Quat]) -> Pose fails Problem {
  claim succeeds
    == (rotations.size == @joints.size
      and shift.is_finite()
      and every rotation in rotations { is_rotation(rotation) })

  if rotations.size != @joints.size or not shift.is_finite() { fail :bad_pose }

  var angles = List<Vec3>()
  for index, joint in @joints {
    angles.push(joint.angles_for(to_unit(rotations[index]) else fail :bad_pose))
  }

  Pose { shift, angles }
}

// Returns how fast the joint turns, and about what line of its parent's frame, as its angle on one
// axis grows.
pub fn Joint.spin(self, angles: Vec3, axis: Axis) -> Vec3 {
  (swing, unit) = (@swing(angles), axis.times(1.0))
  if axis == @twist_axis {
    return @rest.rotate(Quat.from_rotation_vector(swing).rotate(unit))
  }

  // This is the left Jacobian of a rotation vector. Its factors are 0 / 0 near no swing.
  angle = swing.length()
  (across, inward) = if angle < 1e-4 {
    (1.0 / 2.0, 1.0 / 6.0)
  } else {
    ((1.0 - angle.cos()) / (angle * angle), (angle - angle.sin()) / (angle * angle * angle))
  }

  @rest.rotate(unit + swing.cross(unit) * across + swing.cross(swing.cross(unit)) * inward)
}

// Returns the pose in which the shift and every angle are 0.
pub fn Skeleton.rest_pose(self) -> Pose {
  Pose { shift: zero, angles: List.filled(@joints.size, zero) }
}

// Returns the skeleton with each locked joint's limits closed in on its angles in the pose, or on
// the nearest that they allow. No search of it can bend those joints.
pub fn Skeleton.locked_at(self, is_locked: [Bool], pose: Pose) -> Skeleton {
  proved require is_locked.size == @joints.size and @has_joints_of(pose)

  claim result.is_locking(self, is_locked)
  claim every index, joint in @joints {
    if is_locked[index] {
      result.joints[index].limits.low == joint.limits.nearest(pose.angles[index])
    }
  }

  if not is_locked.has(true) { return self }
  joints = List.filled_by(@joints.size, index => {
    joint = @joints[index]
    angles = joint.limits.nearest(pose.angles[index])
    if is_locked[index] {
      Joint { ..joint, limits: Range { low: angles, high: angles } }
    } else {
      joint
    }
  })

  Skeleton { joints, travel: @travel, span: @span }
}

// Whether it's the other skeleton, but that each locked joint's limits are one point of the
// other's.
pub spec fn Skeleton.is_locking(self, other: Skeleton, is_locked: [Bool]) -> Bool {
  @joints.size == other.joints.size
    and is_locked.size == other.joints.size
    and identical(@travel, other.travel)
    and identical(@span, other.span)
    and every index, joint in other.joints {
      limits = @joints[index].limits
      if is_locked[index] {
        identical(@joints[index], Joint { ..joint, limits })
          and limits.low == limits.high
          and joint.limits.has(limits.low)
      } else {
        identical(@joints[index], joint)
      }
    }
}

// Returns the pose with each joint that's past its limits brought within them.
pub fn Skeleton.admitted(self, pose: Pose) -> Pose {
  proved require @has_joints_of(pose)

  claim @allows(result) and if @allows(pose) { identical(result, pose) }

  Pose {
    shift: @travel.admitted(pose.shift),
    angles: List.filled_by(
      @joints.size,
      joint => @joints[joint].limits.admitted(pose.angles[joint]),
    ),
  }
}

// Whether the pose is one of this skeleton's, and is all finite. It may be past the limits.
pub fn Skeleton.fits(self, pose: Pose) -> Bool {
  pose.angles.size == @joints.size
    and pose.shift.is_finite()
    and pose.angles.all(angles => angles.is_finite())
}

// Returns each joint's frame, within the character's own.
pub fn Skeleton.frames(self, pose: Pose) -> List<Transform> {
  require pose.angles.size == @joints.size

  claim result.size == @joints.size
  claim every index in 0..@joints.size {
    @is_joined(index, Transform { turn: Quat.identity(), at: pose.shift }, pose.angles, result)
  }

  claim never panics

  @frames_from(Transform { turn: Quat.identity(), at: pose.shift }, pose.angles)
}

// Returns each joint's frame, given the one that the root hangs from.
pub fn Skeleton.frames_from(self, base: Transform, angles: [Vec3]) -> List<Transform> {
  require angles.size == @joints.size

  claim result.size == @joints.size
  claim every index in 0..@joints.size { @is_joined(index, base, angles, result) }
  claim never panics

  var frames = List<Transform>()
  for index, joint in @joints {
    invariant frames.size == index
    invariant every done in 0..index { @is_joined(done, base, angles, frames) }

    above = if joint.parent is some(parent) { frames[parent] } else { base }
    turn = without_drift(above.turn.times(joint.rotation(angles[index])))
    frames.push(Transform { turn, at: above.transform_point(joint.offset) })
  }

  frames
}

// Whether a joint's frame is at the end of its bone, and is turned from its parent's by its angles.
pub spec fn Skeleton.is_joined(
  self,
  index: Int,
  base: Transform,
  angles: [Vec3],
  frames: [Transform],
) -> Bool {
  (joint, frame) = (@joints[index], frames[index])
  above = if joint.parent is some(parent) { frames[parent] } else { base }
  identical(frame.at, above.transform_point(joint.offset))
    and identical(frame.turn, without_drift(above.turn.times(joint.rotation(angles[index]))))
    and is_unit(frame.turn)
}
