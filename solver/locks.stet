// Turns a clip's locked joints from one frame to the next. Nothing here knows of any target,
// though the easing may be slowed for one.

import math { tau }
import ../rig/geometry { Range, Vec3, is_between, is_step, zero }
import ../rig/skeleton { Pose, Skeleton }
import ./leash { Leash, longest_change }
import ./speeds { Speeds }

// A joint that's bent as it's locked would snap to its keyed angles, and throw pinned feet off. So
// its lock is closing until it has been eased there.
pub type LockState = open | closing | closed

// What one frame asks of the locked joints, and how the frame before it left them.
pub type LockRequest {
  pub readonly skeleton: read Skeleton,
  pub readonly speeds: read Speeds,
  pub readonly is_locked: [Bool],
  pub readonly keyed: read Pose,
  // These are the last frame's. Before a Follower's first, there's only a pose.
  pub readonly pose: read Pose,
  pub readonly last_states: [LockState],
  pub readonly last_keyed: read Pose?,
}
  claim @skeleton.allows(@pose) and @skeleton.allows(@keyed) and @speeds.limit.is_positive()
  claim if @last_keyed is some(before) { @skeleton.has_joints_of(before) }
  claim @is_locked.size == @skeleton.joints.size

pub fn LockRequest.new(
  skeleton: Skeleton,
  speeds: Speeds,
  is_locked: [Bool],
  keyed: Pose,
  pose: Pose,
  last_states: [LockState],
  last_keyed: Pose?,
) -> LockRequest {
  proved require skeleton.allows(pose) and skeleton.allows(keyed) and speeds.limit.is_positive()
  proved require if last_keyed is some(before) { skeleton.has_joints_of(before) }
  proved require is_locked.size == skeleton.joints.size

  LockRequest { skeleton, speeds, is_locked, keyed, pose, last_states, last_keyed }
}

// What the locked joints do in that frame.
pub data LockStep {
  states: List<LockState>,
  // The last frame's pose, with the locked joints' keyed animation played. Their easing isn't in
  // it, so that counts toward the frame's leash.
  played: Pose,
  // The skeleton for the frame to search, which has those joints fixed where they've been eased to.
  rig: Skeleton,
}

// The easing goes at the share `haste` of its usual speed.
pub fn LockRequest.step(self, haste: F64) -> LockStep {
  claim result.rig.is_locking(@skeleton, @is_locked) and @skeleton.allows(result.played)
  claim starts_gently(result.rig, result.played) and turns_only(@is_locked, @pose, result.played)
  claim locks_toward(result.rig, @speeds, @is_locked, @pose, @last_keyed else @keyed, @keyed)
  claim if @last_keyed is some(before)
      and have_nothing_to_play(@pose, @last_states, before, @is_locked, @keyed) {
    identical(result.played, @pose)
  }

  before = @last_keyed else @keyed
  states = if @last_keyed is none and @starts_as_keyed() {
    @is_locked.map(has_lock => if has_lock { LockState.closed } else { LockState.open })
  } else {
    @next_states()
  }

  goal = @goal()
  played = with_keys_played(states, @pose, goal, before, @keyed)
  prove if @last_keyed is not none
      and have_nothing_to_play(@pose, @last_states, before, @is_locked, @keyed) {
    every joint, last in @pose.angles { identical(played.angles[joint], last) }
  } by {
    prove every joint, last in @pose.angles {
      if states[joint] == :closing {
        @keyed.angles[joint] - before.angles[joint] == zero
      } else {
        identical(goal.angles[joint], last)
      }
    }
  }

  LockStep { states, played, rig: eased(@skeleton, @is_locked, played, @keyed, goal, haste) }
}

// A Follower's start may be as it was keyed a frame earlier, or have been bent by a target. It's
// taken to be as keyed if no locked angle is farther off than a calm joint turns in a frame.
const greatest_first_turn = 0.15

fn LockRequest.starts_as_keyed(self) -> Bool {
  every index, joint in @skeleton.joints {
    (last, wanted) = (@pose.angles[index], @keyed.angles[index])
    turn = if @speeds.whirl_of(index) is none {
      (wanted - last).max_abs_component()
    } else {
      joint.turn_between(last, wanted)
    }

    not @is_locked[index] or turn <= greatest_first_turn
  }
}

// Whether any lock has a joint to ease.
pub fn LockRequest.is_closing(self) -> Bool {
  @is_locked.has(true) and @next_states().has(:closing)
}

// Returns how many frames the easing would take at this frame's usual speed.
pub fn LockRequest.frames_left(self) -> F64 {
  LockStep { played, rig, .. } = @step(1.0)
  widest_gap(@is_locked, played, @keyed) / widest_gap(@is_locked, played, rig.admitted(played))
}

// Whether the poses are the same but for the locked joints.
pub spec fn turns_only(is_locked: [Bool], before: Pose, after: Pose) -> Bool {
  identical(after.shift, before.shift)
    and before.angles.size == is_locked.size
    and after.angles.size == is_locked.size
    and every joint, last in before.angles {
      is_locked[joint] or identical(after.angles[joint], last)
    }
}

// Whether the rig fixes each locked joint a step from the pose toward its keyed angles, and at them
// if it was on its keys and can keep up.
pub spec fn locks_toward(
  rig: Skeleton,
  speeds: Speeds,
  is_locked: [Bool],
  pose: Pose,
  last_keyed: Pose,
  keyed: Pose,
) -> Bool {
  require rig.has_joints_of(pose), rig.has_joints_of(last_keyed), rig.has_joints_of(keyed)
  require is_locked.size == rig.joints.size

  every joint, last in pose.angles {
    (fixed, wanted) = (rig.joints[joint].limits.low, keyed.angles[joint])
    if is_locked[joint] {
      is_between(fixed, last, wanted)
        and is_step(last, fixed, speeds.turn_of(joint))
        and if last == last_keyed.angles[joint] and is_step(last, wanted, speeds.turn_of(joint)) {
          fixed == wanted
        }
    }
  }
}

// A lock that has closed stays so, even if the speed limit leaves its joint behind the keys.
fn LockRequest.next_states(self) -> List<LockState> {
  last_keyed = @last_keyed else @keyed
  List.filled_by(@is_locked.size, joint => {
    if not @is_locked[joint] { return LockState.open }
    was_as_keyed = @pose.angles[joint] == last_keyed.angles[joint]
    if was_as_keyed or @last_states.get(joint) == some(:closed) { :closed } else { :closing }
  })
}

// Returns the pose that the locked joints would be turned to if none had to be eased.
fn LockRequest.goal(self) -> Pose {
  angles = List.filled_by(@is_locked.size, joint => {
    (limits, last) = (@skeleton.joints[joint].limits, @pose.angles[joint])
    if @is_locked[joint] {
      toward(limits, @speeds.turn_of(joint), last, @keyed.angles[joint])
    } else {
      last
    }
  })

  Pose { shift: @pose.shift, angles }
}

// Returns `goal`, but that a joint whose lock is closing only turns from `pose` as its keys do.
fn with_keys_played(
  states: [LockState],
  pose: Pose,
  goal: Pose,
  last_keyed: Pose,
  keyed: Pose,
) -> Pose {
  proved require pose.angles.size == states.size and goal.angles.size == states.size
  proved require last_keyed.angles.size == states.size and keyed.angles.size == states.size

  angles = List.filled_by(states.size, joint => {
    if states[joint] != :closing { return goal.angles[joint] }
    part_way(pose.angles[joint], goal.angles[joint], keyed.angles[joint] - last_keyed.angles[joint])
  })

  Pose { shift: goal.shift, angles }
}

// Returns the angles that are as near to the keyed ones as the speed limit lets them be.
fn toward(limits: Range, turn: F64, last: Vec3, keyed: Vec3) -> Vec3 {
  proved require limits.is_within(tau) and limits.has(last) and limits.has(keyed)
  proved require turn > 0.0

  claim is_between(result, last, keyed) and is_step(last, result, turn)
  claim if is_step(last, keyed, turn) { result == keyed }
  claim if last == keyed { identical(result, last) }

  if last == keyed { last } else { limits.around(last, turn).nearest(keyed) }
}

// Adds as much of the change as leads to the goal. A key may have been set just where the joint
// already is, and mustn't push it on from there.
fn part_way(from: Vec3, goal: Vec3, change: Vec3) -> Vec3 {
  claim if from.is_finite() and goal.is_finite() { is_between(result, from, goal) }
  claim if change == zero { identical(result, from) }

  if change == zero {
    from
  } else {
    Range { low: from.min(goal), high: from.max(goal) }.nearest(from + change)
  }
}

// Whether each locked joint's keys are still, and the speed limit hasn't left it behind them.
pub spec fn have_nothing_to_play(
  pose: Pose,
  last_states: [LockState],
  last_keyed: Pose,
  is_locked: [Bool],
  keyed: Pose,
) -> Bool {
  require pose.angles.size == is_locked.size, last_keyed.angles.size == is_locked.size
  require keyed.angles.size == is_locked.size

  every joint, last in last_keyed.angles {
    if is_locked[joint] {
      keyed.angles[joint] == last
        and if last_states.get(joint) == some(:closed) { pose.angles[joint] == last }
    }
  }
}

fn widest_gap(is_locked: [Bool], pose: Pose, keyed: Pose) -> F64 {
  proved require pose.angles.size == is_locked.size and keyed.angles.size == is_locked.size

  var widest = 0.0
  for joint, angles in pose.angles {
    if is_locked[joint] {
      widest = max(widest, (keyed.angles[joint] - angles).max_abs_component())
    }
  }

  widest
}

// In a frame, the easing closes this share of the widest gap, between so many radians.
const closing_share = 0.2
const least_turn = 0.002
const greatest_turn = 0.025

// It moves no joint over this many spans. The rest of a stride is for keeping the targets.
pub const greatest_move = 0.007
const max_tries = 8

// Whether it takes no more than that to bring the pose within the skeleton's limits.
pub spec fn starts_gently(rig: Skeleton, pose: Pose) -> Bool {
  rig.has_joints_of(pose)
    and Leash { anchors: rig.frames(pose), length: greatest_move }.is_kept(
      rig,
      pose,
      rig.admitted(pose),
    )
}

// Returns the skeleton with its locked joints fixed a little nearer to `keyed` than they are in
// `played`, but not past `goal`. They all arrive together.
fn eased(
  skeleton: Skeleton,
  is_locked: [Bool],
  played: Pose,
  keyed: Pose,
  goal: Pose,
  haste: F64,
) -> Skeleton {
  proved require skeleton.allows(played) and is_locked.size == skeleton.joints.size
  proved require skeleton.has_joints_of(keyed) and skeleton.allows(goal)

  claim result.is_locking(skeleton, is_locked) and starts_gently(result, played)
  claim every joint, from in played.angles {
    if is_locked[joint] {
      is_between(result.joints[joint].limits.low, from, goal.angles[joint])
    }
  }

  if played == goal { return skeleton.locked_at(is_locked, played) }

  gap = widest_gap(is_locked, played, keyed)
  allowed = greatest_move.min_ignoring_nan(haste * greatest_move)
  var share = haste * (closing_share * gap).clamp(least_turn, greatest_turn) / gap
  for _ in 0..max_tries {
    angles = List.filled_by(is_locked.size, joint => {
      (from, to) = (played.angles[joint], goal.angles[joint])
      if share >= 1.0 { return to }
      part_way(from, to, (keyed.angles[joint] - from) * share)
    })

    rig = skeleton.locked_at(is_locked, Pose { shift: played.shift, angles })
    move = longest_change(rig, rig.frames(played), rig.frames(rig.admitted(played)))
    if move <= allowed { return rig }
    share = min(share, 1.0) * 0.95 * allowed / move
  }

  skeleton.locked_at(is_locked, played)
}
