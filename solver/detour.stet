// A limb that follows its target can get trapped, as an arm is that has been led behind the back.
// Every small move then makes things worse. A detour lets go of the target, and glides to a pose
// that does better.

import ../rig/skeleton { Pose, Skeleton }
import ./bounds { SpeedLimit }
import ./marker { Marker, total_miss }
import ./search { Stages }

// A miss or a move of fewer spans than this isn't worth a detour. That's about 1 cm on a human.
const noticeable = 0.01

// A detour is a large motion that the animator didn't ask for. So it has to halve a stage's miss,
// or gain this many spans.
const large_gain = 0.1

// A stage's miss or a marker has to change by this much to count as changed.
const least_change = 1e-3

pub fn is_short(skeleton: Skeleton, stages: Stages, pose: Pose) -> Bool {
  frames = skeleton.frames(pose)
  stages.any(aims => total_miss(aims, skeleton, frames) > noticeable)
}

pub fn any_stage_gains(skeleton: Skeleton, stages: Stages, pose: Pose, other: Pose) -> Bool {
  (frames, other_frames) = (skeleton.frames(pose), skeleton.frames(other))
  stages.any(
    aims => total_miss(aims, skeleton, frames) - total_miss(aims, skeleton, other_frames)
      > least_change
  )
}

// Returns the first stage that's much better off in `other`, unless an earlier one is worse off.
pub fn improved_stage(skeleton: Skeleton, stages: Stages, pose: Pose, other: Pose) -> Int? {
  (frames, other_frames) = (skeleton.frames(pose), skeleton.frames(other))
  for stage, aims in stages {
    miss = total_miss(aims, skeleton, frames)
    gain = miss - total_miss(aims, skeleton, other_frames)
    if gain > (miss / 2.0).clamp(noticeable, large_gain) { return stage }
    if gain < -least_change { return none }
  }

  none
}

pub type Detour {
  start: Pose,
  // This goes on following the targets, so that the glide ends where they've got to.
  pub end: Pose,
  // The stages before this one keep all their goals, and the others keep all but the released ones.
  first_stage: Int,
  released: List<Marker>,
  // From 0 to 1.
  progress: F64 = 0.0,
}

// Returns none unless `end` is much better than `start`.
pub fn Detour.new(skeleton: Skeleton, stages: Stages, start: Pose, end: Pose) -> Detour? {
  first_stage = try improved_stage(skeleton, stages, start, end)
  (before, after) = (skeleton.frames(start), skeleton.frames(end))
  markers = stages[first_stage..].flat_map(aims => aims.map(aim => aim.marker))
  released = markers.filter(marker => {
    (marker.value(skeleton, after) - marker.value(skeleton, before)).length() > least_change
  })

  Detour { start, end, first_stage, released }
}

// Even with no speed limit, a detour takes this many frames.
pub const fewest_frames = 12

// Returns the speed limit, raised so that the glide would take just the fewest frames.
pub fn Detour.brisk_limit(self, limit: SpeedLimit) -> SpeedLimit {
  haste = 1.0 / (@pace(limit) * F64(fewest_frames))
  SpeedLimit { turn: limit.turn * haste, shift: limit.shift * haste }
}

// Returns the progress for one frame.
fn Detour.pace(self, limit: SpeedLimit) -> F64 {
  var frames_at_limit = (@end.shift - @start.shift).max_abs_component() / limit.shift
  for joint, angles in @end.angles {
    frames_at_limit =
      max(frames_at_limit, (angles - @start.angles[joint]).max_abs_component() / limit.turn)
  }

  // The glide peaks at 1.5 times its mean speed, which this makes 60% of the limit. The rest is
  // for keeping the other targets.
  1.0 / max(2.5 * frames_at_limit, F64(fewest_frames))
}

// Moves on by a frame, and returns the pose to be in.
pub fn Detour.advance(edit self, limit: SpeedLimit) -> Pose {
  @progress = min(@progress + @pace(limit), 1.0)
  share = @progress * @progress * (3.0 - 2.0 * @progress)
  @start.plus_change(@start, @end, share)
}

pub fn Detour.is_over(self) -> Bool { @progress >= 1.0 }

// Returns the stages without the aims that the detour lets go of.
pub fn Detour.kept(self, stages: Stages) -> Stages {
  List.filled_by(stages.size, stage => {
    stages[stage].filter(aim => stage < @first_stage or not @released.has(aim.marker))
  })
}
