// How fast a pose may change: the tool's `limit`, and the `speeds` that it comes to in one frame.

import ../rig/geometry { is_step }
import ../rig/skeleton { Pose, Skeleton }
import ./whirl { Whirl, find_whirl, outruns }

// The most that a pose may change from one frame to the next. Either may be infinite.
pub data SpeedLimit {
  // For each angle of each joint, in radians. A lower limit also makes limbs ease more gently. A
  // keyed turn that's really no faster is played on time, however fast its angles change.
  turn: F64,
  // For the root's shift, along each axis.
  shift: F64,
}

pub fn SpeedLimit.is_positive(self) -> Bool { @turn > 0.0 and @shift > 0.0 }

pub data Speeds {
  limit: SpeedLimit,
  // For each joint, what it does if its keyed angles change much faster than it really turns.
  whirls: List<Whirl?> = [],
}

// Returns the speeds for a frame that takes the keys from `last_keyed` to `keyed`.
pub fn Speeds.after(
  skeleton: Skeleton,
  limit: SpeedLimit,
  pose: Pose,
  last_keyed: Pose,
  keyed: Pose,
) -> Speeds {
  proved require skeleton.has_joints_of(pose)
  proved require skeleton.has_joints_of(last_keyed) and skeleton.has_joints_of(keyed)

  claim identical(result.limit, limit)
  claim every index, joint in skeleton.joints {
    identical(result.turn_of(index), limit.turn)
      or outruns(joint, last_keyed.angles[index], keyed.angles[index], limit.turn)
  }

  whirls = List.filled_by(skeleton.joints.size, index => {
    find_whirl(
      skeleton.joints[index],
      limit.turn,
      pose.angles[index],
      last_keyed.angles[index],
      keyed.angles[index],
    )
  })

  Speeds { limit, whirls }
}

pub fn Speeds.whirl_of(self, joint: Int) -> Whirl? {
  if 0 <= joint < @whirls.size { @whirls[joint] } else { none }
}

pub fn Speeds.turn_of(self, joint: Int) -> F64 {
  claim if @limit.turn > 0.0 { result >= @limit.turn }

  if @whirl_of(joint) is some(whirl) and whirl.turn is some(turn) and turn > @limit.turn {
    turn
  } else {
    @limit.turn
  }
}

pub spec fn Speeds.allows(self, before: Pose, after: Pose) -> Bool {
  after.angles.size == before.angles.size
    and is_step(before.shift, after.shift, @limit.shift)
    and every joint in 0..before.angles.size {
      is_step(before.angles[joint], after.angles[joint], @turn_of(joint))
    }
}
