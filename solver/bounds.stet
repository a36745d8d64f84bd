// The poses that a search may choose from.

import ../rig/geometry { Range }
import ../rig/skeleton { Pose, Skeleton }

pub data Bounds { shift: Range, angles: List<Range> }

pub fn Bounds.of(skeleton: Skeleton) -> Bounds {
  Bounds { shift: skeleton.travel, angles: skeleton.joints.map(joint => joint.limits) }
}

// Returns the nearest pose that's within the bounds.
pub fn Bounds.nearest(self, pose: Pose) -> Pose {
  require pose.angles.size == @angles.size

  Pose {
    shift: @shift.nearest(pose.shift),
    angles: List.filled_by(@angles.size, joint => @angles[joint].nearest(pose.angles[joint])),
  }
}

// The most that a pose may change from one frame to the next. Either may be infinite.
pub data SpeedLimit {
  // For each angle of each joint, in radians. A lower limit also makes limbs ease more gently.
  turn: F64,
  // For the root's shift, along each axis.
  shift: F64,
}

// Returns the part of the bounds that's one frame from a pose within them.
pub fn Bounds.around(self, pose: Pose, limit: SpeedLimit) -> Bounds {
  require pose.angles.size == @angles.size

  Bounds {
    shift: @shift.around(pose.shift, limit.shift),
    angles: List.filled_by(
      @angles.size,
      joint => @angles[joint].around(pose.angles[joint], limit.turn),
    ),
  }
}
