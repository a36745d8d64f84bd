// The poses that a search may choose from.

import ../rig/geometry { Range }
import ../rig/skeleton { Pose, Skeleton }
import ./speeds { Speeds }

pub data Bounds { shift: Range, angles: List<Range> }

pub spec fn Bounds.allows(self, pose: Pose) -> Bool {
  pose.angles.size == @angles.size
    and @shift.has(pose.shift)
    and every joint in 0..@angles.size { @angles[joint].has(pose.angles[joint]) }
}

pub spec fn Bounds.has_room(self) -> Bool {
  not @shift.is_empty() and every range in @angles { not range.is_empty() }
}

// Whether they're a part of the skeleton's limits.
pub spec fn Bounds.is_for(self, skeleton: Skeleton) -> Bool {
  @has_room()
    and @angles.size == skeleton.joints.size
    and skeleton.travel.has_all(@shift)
    and every joint, range in @angles { skeleton.joints[joint].limits.has_all(range) }
}

pub fn Bounds.of(skeleton: Skeleton) -> Bounds {
  claim result.is_for(skeleton)
  claim every pose: Pose { result.allows(pose) == skeleton.allows(pose) }

  Bounds { shift: skeleton.travel, angles: skeleton.joints.map(joint => joint.limits) }
}

// Returns the nearest pose that's within the bounds.
pub fn Bounds.nearest(self, pose: Pose) -> Pose {
  require pose.angles.size == @angles.size

  claim if @has_room() { @allows(result) }

  Pose {
    shift: @shift.nearest(pose.shift),
    angles: List.filled_by(@angles.size, joint => @angles[joint].nearest(pose.angles[joint])),
  }
}

// Returns the bounds with a share of each angle's range taken off both its ends.
pub fn Bounds.narrowed(self, share: F64) -> Bounds {
  angles = @angles.map(range => {
    margin = (range.high - range.low) * share
    Range { low: range.low + margin, high: range.high - margin }
  })

  Bounds { shift: @shift, angles }
}

// Returns the part of the skeleton's limits that's one frame from a pose within them.
pub fn Bounds.around(skeleton: Skeleton, pose: Pose, speeds: Speeds) -> Bounds {
  proved require skeleton.allows(pose) and speeds.limit.is_positive()

  claim result.is_for(skeleton) and result.allows(pose)
  claim every next: Pose {
    if result.allows(next) { skeleton.allows(next) and speeds.allows(pose, next) }
  }

  joints = skeleton.joints
  Bounds {
    shift: skeleton.travel.around(pose.shift, speeds.limit.shift),
    angles: List.filled_by(
      joints.size,
      joint => joints[joint].limits.around(pose.angles[joint], speeds.turn_of(joint)),
    ),
  }
}
