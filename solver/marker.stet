// The solver sees every target as markers, which are vectors that move with a joint.

part proofs/marker

import ../rig/geometry { Axis, Quat, Transform, Vec3 }
import ../rig/skeleton { Joint, Pose, Skeleton }

// Either a joint's position, measured in spans, or one of its axes. Both are in the character's
// frame.
pub data Marker { joint: Int, axis: Axis? = none }

pub spec fn Marker.is_on(self, skeleton: Skeleton) -> Bool { 0 <= @joint < skeleton.joints.size }

pub spec fn are_on(markers: [Marker], skeleton: Skeleton) -> Bool {
  every marker in markers { marker.is_on(skeleton) }
}

pub fn Marker.value(self, skeleton: Skeleton, frames: [Transform]) -> Vec3 {
  require 0 <= @joint < frames.size

  frame = frames[@joint]
  if @axis is some(axis) { frame.turn.rotate(axis.times(1.0)) } else { frame.at / skeleton.span }
}

// Returns how far the marker is from one list of frames to the other.
pub fn Marker.move(self, skeleton: Skeleton, before: [Transform], after: [Transform]) -> F64 {
  require 0 <= @joint < before.size, after.size == before.size

  (@value(skeleton, after) - @value(skeleton, before)).length()
}

// Returns the lowest joint whose angles move the marker, or none if only the root's shift does.
pub fn Marker.carrier(self, skeleton: Skeleton) -> Int? {
  require 0 <= @joint < skeleton.joints.size

  claim if result is some(joint) { 0 <= joint <= @joint }

  if @axis is none { skeleton.joints[@joint].parent } else { @joint }
}

// Returns, for each joint, whether its angles move any of the markers.
pub fn carriers(skeleton: Skeleton, markers: [Marker]) -> List<Bool> {
  proved require are_on(markers, skeleton)

  claim are_carriers(result, skeleton, markers)

  var carries = List.filled(skeleton.joints.size, false)
  for done, marker in markers {
    invariant every each_marker in markers[..done] {
      if each_marker.carrier(skeleton) is some(joint) { carries[joint] }
    }

    if marker.carrier(skeleton) is some(joint) { carries[joint] = true }
  }

  for index, joint in reverse skeleton.joints {
    invariant every marker in markers {
      if marker.carrier(skeleton) is some(at) { carries[at] }
    }

    invariant every done in index..carries.size {
      if carries[done] and skeleton.joints[done].parent is some(parent) { carries[parent] }
    }

    if carries[index] and joint.parent is some(parent) { carries[parent] = true }
  }

  carries
}

// Whether each marker's carrier is marked, and every joint above it.
pub spec fn are_carriers(carries: [Bool], skeleton: Skeleton, markers: [Marker]) -> Bool {
  carries.size == skeleton.joints.size
    and are_on(markers, skeleton)
    and (every marker in markers {
      if marker.carrier(skeleton) is some(joint) { carries[joint] }
    })
    and every index, joint in skeleton.joints {
      if carries[index] and joint.parent is some(parent) { carries[parent] }
    }
}

// Whether only carriers move the joint, as for any on the way from the root to a marker.
pub spec fn is_carried(joint: Joint, carries: [Bool]) -> Bool {
  if joint.parent is some(parent) { carries.get(parent) == some(true) }
}

// Returns the cost of a miss. A small one costs half its square, so equal aims share a shortfall
// evenly. A large one costs its length, so no position pulls with a force over 1, however far it
// is.
pub fn Marker.cost(self, miss: Vec3) -> F64 { miss.length_squared() / (1.0 + @softening(miss)) }

// Returns how many times weaker than a plain spring's the pull is. The squares of a frame's three
// axes' misses add up to a measure of its angle alone, so those aren't softened.
pub fn Marker.softening(self, miss: Vec3) -> F64 {
  if @axis is none { (1.0 + miss.length_squared()).sqrt() } else { 1.0 }
}

// A marker, and where it should be.
pub data Aim { marker: Marker, goal: Vec3 }

pub spec fn are_for(aims: [Aim], skeleton: Skeleton) -> Bool {
  every aim in aims { aim.marker.is_on(skeleton) }
}

pub fn Aim.miss(self, skeleton: Skeleton, frames: [Transform]) -> Vec3 {
  require 0 <= @marker.joint < frames.size

  @marker.value(skeleton, frames) - @goal
}

// How far a lower rank may draw a marker from where it's held. That's 0.1 mm on a human. The usual
// slip is thousands of times less, and only nears this when the held limb is at full stretch.
pub const max_slip = 1e-4

pub fn are_held(holds: [Aim], skeleton: Skeleton, frames: [Transform]) -> Bool {
  proved require are_for(holds, skeleton) and frames.size == skeleton.joints.size

  // A place that overflowed can't be held, but that's no reason to let go of the others.
  holds.all(hold => not hold.goal.is_finite() or hold.miss(skeleton, frames).length() <= max_slip)
}

pub spec fn keeps(holds: [Aim], skeleton: Skeleton, pose: Pose) -> Bool {
  skeleton.has_joints_of(pose)
    and are_for(holds, skeleton)
    and are_held(holds, skeleton, skeleton.frames(pose))
}

// Whether the marker is in the same place in both poses, give or take `max_slip`.
pub spec fn Marker.stays(self, skeleton: Skeleton, before: Pose, after: Pose) -> Bool {
  @is_on(skeleton)
    and skeleton.has_joints_of(before)
    and skeleton.has_joints_of(after)
    and if @value(skeleton, skeleton.frames(before)).is_finite() {
      @move(skeleton, skeleton.frames(before), skeleton.frames(after)) <= max_slip
    }
}

// Returns how far the aims are from their goals, as one length. For one aim, it's the distance.
pub fn total_miss(aims: [Aim], skeleton: Skeleton, frames: [Transform]) -> F64 {
  proved require are_for(aims, skeleton) and frames.size == skeleton.joints.size

  cost = aims.sum(aim => aim.marker.cost(aim.miss(skeleton, frames)))
  (cost * (cost + 2.0)).sqrt()
}

// A body is fully at work once the keyed pose misses its targets by this many spans.
pub const full_effort = 0.3

// Returns how far the goal that moves most is from one list to the other.
pub fn goal_move(before: [Aim], after: [Aim]) -> F64 {
  require after.size == before.size

  claim every speed: F64 {
    if speed >= 0.0
        and every index, aim in after { (aim.goal - before[index].goal).length() <= speed } {
      result <= speed
    }
  }

  var longest = 0.0
  for index, aim in after {
    longest = max(longest, (aim.goal - before[index].goal).length())
  }

  longest
}
