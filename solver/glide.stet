// Takes a body from one pose to another by degrees, setting out and arriving at rest.

import ../rig/geometry { smoothstep }
import ../rig/skeleton { Pose, Skeleton }
import ./leash { longest_change }
import ./speeds { SpeedLimit }

// Even with no speed limit, a glide takes this many frames.
pub const fewest_frames = 12

// A glide takes up to this share of a stride each frame, on average.
const stride_share = 0.8

pub type Glide {
  pub readonly start: Pose,
  pub end: Pose,
  // About how many spans the joint that moves most has to go.
  pub readonly length: F64,
  // From 0 to 1.
  pub readonly progress: F64 = 0.0,
}

pub spec fn Glide.is_for(self, skeleton: Skeleton) -> Bool {
  skeleton.has_joints_of(@start) and skeleton.has_joints_of(@end)
}

pub fn Glide.new(skeleton: Skeleton, start: Pose, end: Pose) -> Glide {
  proved require skeleton.has_joints_of(start) and skeleton.has_joints_of(end)

  claim result.is_for(skeleton)

  halfway = skeleton.frames(start.plus_change(start, end, 0.5))
  length = longest_change(skeleton, skeleton.frames(start), halfway)
    + longest_change(skeleton, halfway, skeleton.frames(end))
  Glide { start, end, length }
}

// Returns the share of the way that it has gone.
pub fn Glide.share(self) -> F64 { smoothstep(@progress) }

pub fn Glide.is_over(self) -> Bool { @progress >= 1.0 }

pub fn Glide.add_progress(edit self, step: F64) {
  claim identical(self, Glide { ..old self, progress: @progress })

  @progress = min(@progress + step, 1.0)
}

// Moves on by a frame, as far as the speed limit and the stride allow, and returns the pose to be
// in.
pub fn Glide.advance(
  edit self,
  limit: SpeedLimit,
  stride: F64,
  least_frames: Int = fewest_frames,
) -> Pose {
  proved require @start.angles.size == @end.angles.size

  claim result.angles.size == @end.angles.size
  claim identical(self, Glide { ..old self, progress: @progress })

  @add_progress(min(@step_at(limit, least_frames), stride_share * stride / @length))
  @start.plus_change(@start, @end, @share())
}

// Returns the speed limit, raised so that the glide would take just the fewest frames.
pub fn Glide.brisk_limit(self, limit: SpeedLimit) -> SpeedLimit {
  proved require @start.angles.size == @end.angles.size

  claim if limit.is_positive() { result.is_positive() }

  haste = 1.0 / (@step_at(limit, fewest_frames) * F64(fewest_frames))
  SpeedLimit {
    turn: limit.turn.max_ignoring_nan(limit.turn * haste),
    shift: limit.shift.max_ignoring_nan(limit.shift * haste),
  }
}

// Returns the progress for one frame at that speed limit.
fn Glide.step_at(self, limit: SpeedLimit, least_frames: Int) -> F64 {
  proved require @start.angles.size == @end.angles.size

  var frames_at_limit = (@end.shift - @start.shift).max_abs_component() / limit.shift
  for joint, angles in @end.angles {
    frames_at_limit =
      max(frames_at_limit, (angles - @start.angles[joint]).max_abs_component() / limit.turn)
  }

  // The glide peaks at 1.5 times its mean speed, which this makes 60% of the limit. The rest is
  // for keeping the other targets.
  1.0 / max(2.5 * frames_at_limit, F64(least_frames))
}
