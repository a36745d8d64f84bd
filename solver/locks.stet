// Turns a clip's locked joints from one frame to the next. Nothing here knows of any target.

import ../rig/geometry { Range, Vec3, box_between }
import ../rig/skeleton { Pose, Skeleton }
import ./bounds { SpeedLimit }
import ./leash { longest_change }

// A joint that's bent as it's locked would snap to its keyed angles, and throw pinned feet off. So
// its lock is closing until it has been eased there.
pub type Lock = open | closing | closed

// What the locks do in one frame.
pub data Locking {
  locks: List<Lock>,
  // The last frame's pose, with the locked joints' keyed animation played. Their easing isn't in
  // it, so that counts toward the frame's leash.
  played: Pose,
  // The skeleton for the frame to search, which holds those joints where they've been eased to.
  rig: Skeleton,
}

// A Follower's start may be as it was keyed a frame earlier, or have been bent by a target. It's
// taken to be as keyed if no locked angle is farther off than a calm joint turns in a frame.
const greatest_first_turn = 0.15

// Returns what the locks do in the frame after `pose`, which had `last_locks` and `last_keyed`.
pub fn Locking.new(
  skeleton: Skeleton,
  limit: SpeedLimit,
  pose: Pose,
  last_locks: [Lock],
  last_keyed: Pose?,
  is_locked: [Bool],
  keyed: Pose,
) -> Locking {
  proved require skeleton.has_joints_of(pose) and skeleton.has_joints_of(last_keyed else keyed)
  proved require skeleton.allows(keyed) and is_locked.size == skeleton.joints.size

  before = last_keyed else keyed
  starts_as_keyed = last_keyed is none and widest_gap(is_locked, pose, keyed) <= greatest_first_turn
  var locks = List.filled(is_locked.size, Lock.open), played = copy pose, goal = copy pose
  for joint, last in pose.angles {
    if not is_locked[joint] { continue }
    nearest = skeleton.joints[joint].limits.around(last, limit.turn).nearest(keyed.angles[joint])
    goal.angles[joint] = nearest
    if starts_as_keyed or last == before.angles[joint] or last_locks.get(joint) == some(:closed) {
      locks[joint] = :closed
      played.angles[joint] = nearest
    } else {
      // A key may have been set just where the joint already is, and mustn't push it on from there.
      moved = last + (keyed.angles[joint] - before.angles[joint])
      locks[joint] = :closing
      played.angles[joint] = box_between(last, nearest).nearest(moved)
    }
  }

  Locking { locks, played, rig: eased(skeleton, is_locked, played, keyed, goal) }
}

fn widest_gap(is_locked: [Bool], pose: Pose, keyed: Pose) -> F64 {
  proved require pose.angles.size == is_locked.size and keyed.angles.size == is_locked.size

  var widest = 0.0
  for joint, angles in pose.angles {
    if is_locked[joint] {
      widest = max(widest, (keyed.angles[joint] - angles).max_abs_component())
    }
  }

  widest
}

// In a frame, the easing closes this share of the widest gap, between so many radians.
const closing_share = 0.2
const least_turn = 0.002
const greatest_turn = 0.025

// It moves no joint over this many spans. The rest of a stride is for keeping the targets.
const greatest_move = 0.007
const max_tries = 8

// Returns the skeleton with its locked joints held a little nearer to `keyed` than they are in
// `played`, but not past `goal`. They all arrive together.
fn eased(skeleton: Skeleton, is_locked: [Bool], played: Pose, keyed: Pose, goal: Pose) -> Skeleton {
  proved require skeleton.has_joints_of(played) and is_locked.size == skeleton.joints.size
  proved require skeleton.has_joints_of(keyed) and skeleton.has_joints_of(goal)

  if played == goal { return skeleton.locked_at(is_locked, played) }

  gap = widest_gap(is_locked, played, keyed)
  var share = (closing_share * gap).clamp(least_turn, greatest_turn) / gap
  for _ in 0..max_tries {
    angles = List.filled_by(is_locked.size, joint => {
      (from, to) = (played.angles[joint], goal.angles[joint])
      if share >= 1.0 { return to }
      box_between(from, to).nearest(from + (keyed.angles[joint] - from) * share)
    })

    rig = skeleton.locked_at(is_locked, Pose { shift: played.shift, angles })
    move = longest_change(rig, rig.frames(played), rig.frames(rig.admitted(played)))
    if move <= greatest_move { return rig }
    share = min(share, 1.0) * 0.95 * greatest_move / move
  }

  skeleton.locked_at(is_locked, played)
}
