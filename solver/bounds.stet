// The poses that a search may choose from.

import ../rig/geometry { Range, Vec3, is_step }
import ../rig/skeleton { Pose, Skeleton }

pub data Bounds { shift: Range, angles: List<Range> }

pub spec fn Bounds.allows(self, pose: Pose) -> Bool {
  pose.angles.size == @angles.size
    and @shift.has(pose.shift)
    and every joint in 0..@angles.size { @angles[joint].has(pose.angles[joint]) }
}

pub spec fn Bounds.has_room(self) -> Bool {
  not @shift.is_empty() and every range in @angles { not range.is_empty() }
}

// Whether they're a part of the skeleton's limits.
pub spec fn Bounds.is_for(self, skeleton: Skeleton) -> Bool {
  @has_room()
    and @angles.size == skeleton.joints.size
    and skeleton.travel.has_all(@shift)
    and every joint, range in @angles { skeleton.joints[joint].limits.has_all(range) }
}

pub fn Bounds.of(skeleton: Skeleton) -> Bounds {
  claim result.is_for(skeleton)
  claim every pose: Pose { result.allows(pose) == skeleton.allows(pose) }

  Bounds { shift: skeleton.travel, angles: skeleton.joints.map(joint => joint.limits) }
}

// Returns the nearest pose that's within the bounds.
pub fn Bounds.nearest(self, pose: Pose) -> Pose {
  require pose.angles.size == @angles.size

  claim if @has_room() { @allows(result) }

  Pose {
    shift: @shift.nearest(pose.shift),
    angles: List.filled_by(@angles.size, joint => @angles[joint].nearest(pose.angles[joint])),
  }
}

// Returns the bounds with a share of each angle's range taken off both its ends.
pub fn Bounds.narrowed(self, share: F64) -> Bounds {
  angles = @angles.map(range => {
    margin = (range.high - range.low) * share
    Range { low: range.low + margin, high: range.high - margin }
  })

  Bounds { shift: @shift, angles }
}

// The most that a pose may change from one frame to the next. Either may be infinite.
pub data SpeedLimit {
  // For each angle of each joint, in radians. A lower limit also makes limbs ease more gently. A
  // keyed turn that's really no faster is played on time, however fast its angles change.
  turn: F64,
  // For the root's shift, along each axis.
  shift: F64,
}

pub fn SpeedLimit.is_positive(self) -> Bool { @turn > 0.0 and @shift > 0.0 }

// The speed limit as it is in one frame.
pub data Speeds {
  turn: F64,
  shift: F64,
  // For each joint, what it does if its keyed angles change much faster than it really turns.
  whirls: List<Whirl?> = [],
}

// Where the keys take a joint, and how far its angles may change, if that's over the limit.
pub data Whirl { angles: Vec3, turn: F64? = none }

// Returns the pose with each joint that whirls where its keys take it.
pub fn whirled(pose: Pose, whirls: [Whirl?]) -> Pose {
  claim result.angles.size == pose.angles.size

  angles = List.filled_by(pose.angles.size, joint => {
    if joint < whirls.size and whirls[joint] is some(whirl) {
      whirl.angles
    } else {
      pose.angles[joint]
    }
  })

  Pose { shift: pose.shift, angles }
}

pub fn Speeds.whirl_of(self, joint: Int) -> Whirl? {
  if 0 <= joint < @whirls.size { @whirls[joint] } else { none }
}

pub fn Speeds.turn_of(self, joint: Int) -> F64 {
  claim if @turn > 0.0 { result >= @turn }

  if @whirl_of(joint) is some(whirl) and whirl.turn is some(turn) and turn > @turn {
    turn
  } else {
    @turn
  }
}

pub spec fn Speeds.allows(self, before: Pose, after: Pose) -> Bool {
  after.angles.size == before.angles.size
    and is_step(before.shift, after.shift, @shift)
    and every joint in 0..before.angles.size {
      is_step(before.angles[joint], after.angles[joint], @turn_of(joint))
    }
}

pub fn Speeds.is_positive(self) -> Bool { @turn > 0.0 and @shift > 0.0 }

// Returns the part of the skeleton's limits that's one frame from a pose within them.
pub fn Bounds.around(skeleton: Skeleton, pose: Pose, limit: Speeds) -> Bounds {
  proved require skeleton.allows(pose) and limit.is_positive()

  claim result.is_for(skeleton) and result.allows(pose)
  claim every next: Pose {
    if result.allows(next) { skeleton.allows(next) and limit.allows(pose, next) }
  }

  joints = skeleton.joints
  Bounds {
    shift: skeleton.travel.around(pose.shift, limit.shift),
    angles: List.filled_by(
      joints.size,
      joint => joints[joint].limits.around(pose.angles[joint], limit.turn_of(joint)),
    ),
  }
}
