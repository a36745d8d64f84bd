// The poses that a search may choose from.

import ../rig/geometry { Range }
import ../rig/skeleton { Pose, Skeleton }

pub data Bounds { shift: Range, angles: List<Range> }

pub fn Bounds.of(skeleton: Skeleton) -> Bounds {
  Bounds { shift: skeleton.travel, angles: skeleton.joints.map(joint => joint.limits) }
}

// Returns the nearest pose that's within the bounds.
pub fn Bounds.nearest(self, pose: Pose) -> Pose {
  require pose.angles.size == @angles.size

  Pose {
    shift: @shift.nearest(pose.shift),
    angles: List.filled_by(@angles.size, joint => @angles[joint].nearest(pose.angles[joint])),
  }
}
