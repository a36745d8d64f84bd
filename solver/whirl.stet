// As a limb swings past pointing straight backward, its angles change much faster than it turns,
// and the more so the nearer it passes. Such a whirl of keyed angles mustn't be taken for a jump.

import math { pi }
import ../rig/geometry { Vec3 }
import ../rig/skeleton { Joint, Pose, Skeleton }
import ./bounds { SpeedLimit, Speeds, Whirl }

// Angles whirl even within the speed limit if they change this many times as fast as their joint
// turns, or if its limb is within this many radians of pointing straight backward.
const least_ratio = 2.0
const nearly_behind = 1.0

// A joint that a target has over this many radians from its keys isn't playing them.
const greatest_gap = 0.2

// A turn whose angles jump is checked against the limits in this many parts.
const parts = 8

// Returns the speeds for a frame that takes the keys from `last_keyed` to `keyed`.
pub fn speeds_after(
  skeleton: Skeleton,
  limit: SpeedLimit,
  pose: Pose,
  last_keyed: Pose,
  keyed: Pose,
) -> Speeds {
  proved require skeleton.has_joints_of(pose)
  proved require skeleton.has_joints_of(last_keyed) and skeleton.has_joints_of(keyed)

  claim identical(result.turn, limit.turn) and identical(result.shift, limit.shift)
  claim every index, joint in skeleton.joints {
    identical(result.turn_of(index), limit.turn)
      or outruns(joint, last_keyed.angles[index], keyed.angles[index], limit)
  }

  whirls = List.filled_by(skeleton.joints.size, index => {
    whirl_of(
      skeleton.joints[index],
      limit,
      pose.angles[index],
      last_keyed.angles[index],
      keyed.angles[index],
    )
  })

  Speeds { turn: limit.turn, shift: limit.shift, whirls }
}

// Whether the angles change faster than the speed limit, though the joint really turns no faster.
pub spec fn outruns(joint: Joint, from: Vec3, to: Vec3, limit: SpeedLimit) -> Bool {
  joint.turn_between(from, to) <= limit.turn < (to - from).max_abs_component()
}

fn whirl_of(joint: Joint, limit: SpeedLimit, angles: Vec3, from: Vec3, to: Vec3) -> Whirl? {
  claim if result is some(whirl) and whirl.turn is not none { outruns(joint, from, to, limit) }

  if from == to { return none }
  (change, turn) = ((to - from).max_abs_component(), joint.turn_between(from, to))
  is_behind = (joint.swing(from).length() - pi).abs() < nearly_behind
  is_whirl = turn <= limit.turn and (is_behind or change > min(limit.turn, least_ratio * turn))
  if not (is_whirl and stays_within_limits(joint, from, to)) { return none }

  // What a target has added to the keys is kept as a rotation, and not as a gap in angles.
  gap = joint.rotation(from).inverse().times(joint.rotation(angles))
  carried = if angles == from { to } else { joint.angles_for(joint.rotation(to).times(gap)) }
  if not (change > limit.turn and joint.turn_between(from, angles) <= greatest_gap) {
    return Whirl { angles: joint.angles_near(carried, angles) }
  }

  nearest = joint.angles_near(carried, to)
  Whirl { angles: nearest, turn: max(change, (nearest - angles).max_abs_component()) }
}

// Angles that jump may have got to one limit, and come back in from the other. That's a hard stop,
// unless the limb is only passing behind, where a joint that can twist has many ways to put it.
fn stays_within_limits(joint: Joint, from: Vec3, to: Vec3) -> Bool {
  if (to - from).length() <= pi { return true }

  can_twist = joint.twist_axis.of(joint.limits.high - joint.limits.low) > 0.0
  if not (can_twist and joint.swing(from).length().cos() < 0.0) { return false }

  for part in 1..parts {
    rotation = joint.rotation(from).slerp(joint.rotation(to), F64(part) / F64(parts))
    if not joint.limits.has(joint.angles_for(rotation)) { return false }
  }

  true
}
