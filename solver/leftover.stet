// A joint that moves no target takes its keyed angles at once. But a limb that has faded out is
// only near them, with its elbow still bent its own way, and would twitch. So would a joint that's
// unlocked on its way to them. So what's left is eased out.

import ../rig/skeleton { Pose, Skeleton }
import ./glide { Glide }

// That takes more frames if it would go over this many spans in each, on average. At its peak,
// that's 7 mm on a human. Only an arm that was wound the wrong way takes the most.
const gentle_speed = 0.004
const fewest_frames = 30.0
const most_frames = 90.0

pub type Leftover {
  // It goes from the keyed pose of the frame in which the joints were let go of, with their angles,
  // to that pose without them. There's none while nothing is left.
  glide: Glide? = none,
  // The glide's progress in each frame.
  step: F64 = 0.0,
}

pub spec fn Leftover.is_for(self, skeleton: Skeleton) -> Bool {
  if @glide is some(glide) { glide.is_for(skeleton) }
}

pub fn Leftover.new() -> Leftover { Leftover {} }

pub fn Leftover.is_empty(self) -> Bool { @glide is none }

// Adds the joints that are let go of in `pose` to any that are still being eased. If a goal jumped
// by `drop` spans as they were, they keep up with that.
pub fn Leftover.add(
  edit self,
  skeleton: Skeleton,
  is_let_go: [Bool],
  pose: Pose,
  keyed: Pose,
  drop: F64,
) {
  proved require @is_for(skeleton) and is_let_go.size == skeleton.joints.size
  proved require skeleton.has_joints_of(pose) and skeleton.has_joints_of(keyed)

  claim @is_for(skeleton)

  if not is_let_go.has(true) { return }
  resting = @on_top_of(skeleton, keyed)
  angles = List.filled_by(is_let_go.size, joint => {
    if is_let_go[joint] { pose.angles[joint] } else { resting.angles[joint] }
  })

  glide = Glide(skeleton, Pose { shift: keyed.shift, angles }, keyed)
  frames = (glide.length / gentle_speed).clamp(fewest_frames, most_frames)
  @step = max(1.0 / frames, drop / glide.length)
  @glide = glide
}

// Moves on by a frame.
pub fn Leftover.advance(edit self) {
  claim every skeleton: Skeleton {
    if (old self).is_for(skeleton) { @is_for(skeleton) }
  }

  var glide = @glide.take() else return
  glide.add_progress(@step)

  // A glide of no length can have a step that isn't a number, and that has to end it too.
  if glide.progress < 1.0 { @glide = glide }
}

// Returns the keyed pose with what's left added to it. Its angles are for the joints that move no
// target.
pub fn Leftover.on_top_of(self, skeleton: Skeleton, keyed: Pose) -> Pose {
  proved require @is_for(skeleton) and skeleton.has_joints_of(keyed)

  claim skeleton.has_joints_of(result)

  glide = @glide else return keyed
  keyed.plus_change(glide.end, glide.start, 1.0 - glide.share())
}
