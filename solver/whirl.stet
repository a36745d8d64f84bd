// As a limb swings past pointing straight backward, its angles change much faster than it turns,
// and the more so the nearer it passes. Such a whirl of keyed angles mustn't be taken for a jump.

import math { pi }
import ../rig/geometry { Vec3 }
import ../rig/skeleton { Joint, Pose }

// Angles whirl even within the speed limit if they change this many times as fast as their joint
// turns, or if its limb is within this many radians of pointing straight backward.
const least_ratio = 2.0
const nearly_behind = 1.0

// A joint that a target has over this many radians from its keys isn't playing them.
const greatest_gap = 0.2

// A turn whose angles jump is checked against the limits in this many parts.
const parts = 8

// Where the keys take a joint, and how far its angles may change, if that's over the limit.
pub data Whirl { angles: Vec3, turn: F64? = none }

// Returns the pose with each joint that whirls where its keys take it.
pub fn whirled(pose: Pose, whirls: [Whirl?]) -> Pose {
  claim result.angles.size == pose.angles.size

  angles = List.filled_by(pose.angles.size, joint => {
    if joint < whirls.size and whirls[joint] is some(whirl) {
      whirl.angles
    } else {
      pose.angles[joint]
    }
  })

  Pose { shift: pose.shift, angles }
}

// Whether the angles change faster than the speed limit, though the joint really turns no faster.
pub spec fn outruns(joint: Joint, from: Vec3, to: Vec3, max_turn: F64) -> Bool {
  joint.turn_between(from, to) <= max_turn < (to - from).max_abs_component()
}

// Returns the whirl of a joint at `angles` whose keys go from one set to the other, if it has one.
pub fn find_whirl(joint: Joint, max_turn: F64, angles: Vec3, from: Vec3, to: Vec3) -> Whirl? {
  claim if result is some(whirl) and whirl.turn is not none { outruns(joint, from, to, max_turn) }

  if from == to { return none }
  (change, turn) = ((to - from).max_abs_component(), joint.turn_between(from, to))
  is_behind = (joint.swing(from).length() - pi).abs() < nearly_behind
  is_whirl = turn <= max_turn and (is_behind or change > min(max_turn, least_ratio * turn))
  if not (is_whirl and stays_within_limits(joint, from, to)) { return none }

  // What a target has added to the keys is kept as a rotation, and not as a gap in angles.
  gap = joint.rotation(from).inverse().times(joint.rotation(angles))
  carried = if angles == from { to } else { joint.angles_for(joint.rotation(to).times(gap)) }
  if not (change > max_turn and joint.turn_between(from, angles) <= greatest_gap) {
    return Whirl { angles: joint.angles_near(carried, angles) }
  }

  nearest = joint.angles_near(carried, to)
  Whirl { angles: nearest, turn: max(change, (nearest - angles).max_abs_component()) }
}

// Angles that jump may have got to one limit, and come back in from the other. That's a hard stop,
// unless the limb is only passing behind, where a joint that can twist has many ways to put it.
fn stays_within_limits(joint: Joint, from: Vec3, to: Vec3) -> Bool {
  if (to - from).length() <= pi { return true }

  can_twist = joint.twist_axis.of(joint.limits.high - joint.limits.low) > 0.0
  if not (can_twist and joint.swing(from).length().cos() < 0.0) { return false }

  for part in 1..parts {
    rotation = joint.rotation(from).slerp(joint.rotation(to), F64(part) / F64(parts))
    if not joint.limits.has(joint.angles_for(rotation)) { return false }
  }

  true
}
