// Turns a clip's locked joints from one frame to the next. Nothing here knows of any target.

import ../rig/skeleton { Pose, Skeleton }
import ./bounds { SpeedLimit }

// Returns the pose with each locked joint as near to its keyed angles as the speed limit lets it
// be.
pub fn played(
  skeleton: Skeleton,
  limit: SpeedLimit,
  is_locked: [Bool],
  pose: Pose,
  keyed: Pose,
) -> Pose {
  proved require skeleton.allows(pose) and skeleton.has_joints_of(keyed)
  proved require is_locked.size == skeleton.joints.size

  angles = List.filled_by(is_locked.size, joint => {
    last = pose.angles[joint]
    if not is_locked[joint] { return last }
    skeleton.joints[joint].limits.around(last, limit.turn).nearest(keyed.angles[joint])
  })

  Pose { shift: pose.shift, angles }
}
