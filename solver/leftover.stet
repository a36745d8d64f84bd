// A joint that moves no target takes its keyed angles at once. But a limb that has faded out is
// only near them, with its elbow still bent its own way, and would twitch. So what's left is eased
// out.

import ../rig/skeleton { Pose, Skeleton }
import ./leash { longest_change }

// That takes more frames if it would go over this many spans in each, on average. At its peak,
// that's 7 mm on a human. Only an arm that was wound the wrong way takes the most.
const gentle_speed = 0.004
const fewest_frames = 30.0
const most_frames = 90.0

pub type Leftover {
  // The keyed pose of the frame in which the joints were let go of, with their angles and without.
  start: Pose,
  end: Pose,
  // Progress goes from 0 to 1, by a step in each frame.
  step: F64,
  progress: F64 = 0.0,
}

pub spec fn Leftover.is_for(self, skeleton: Skeleton) -> Bool {
  skeleton.has_joints_of(@start) and skeleton.has_joints_of(@end)
}

// If the goal jumped by `drop` spans as it was let go of, the joints keep up with that.
pub fn Leftover.new(skeleton: Skeleton, start: Pose, end: Pose, drop: F64) -> Leftover {
  proved require skeleton.has_joints_of(start) and skeleton.has_joints_of(end)

  claim result.is_for(skeleton)

  halfway = skeleton.frames(start.plus_change(start, end, 0.5))
  length = longest_change(skeleton, skeleton.frames(start), halfway)
    + longest_change(skeleton, halfway, skeleton.frames(end))
  frames = (length / gentle_speed).clamp(fewest_frames, most_frames)
  Leftover { start, end, step: max(1.0 / frames, drop / length) }
}

// Returns it a frame later, or none once nothing is left.
pub fn Leftover.next(take self) -> Leftover? {
  claim if result is some(next) {
    identical(next, Leftover { ..self, progress: next.progress })
  }

  progress = @progress + @step
  if progress < 1.0 { Leftover { ..self, progress } } else { none }
}

// Returns the keyed pose with what's left added to it.
pub fn Leftover.on_top_of(self, keyed: Pose) -> Pose {
  proved require @start.angles.size == keyed.angles.size and @end.angles.size == keyed.angles.size

  claim result.angles.size == keyed.angles.size

  keyed.plus_change(@end, @start, 1.0 - @progress * @progress * (3.0 - 2.0 * @progress))
}
