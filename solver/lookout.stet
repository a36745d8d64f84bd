// Times the looks for a better pose, and judges what they find.

import ../rig/skeleton { Pose, Skeleton }
import ./marker { total_miss }
import ./search { thorough_restarts }
import ./stage { Stages, suit }

// A detour is a motion that the animator didn't ask for. So it has to halve a stage's miss and gain
// `noticeable` spans, or else gain `large_gain`. On a human, those are 12 and 120 mm while the
// targets move, and 0.8 and 3.6 mm once they rest. A routine look has few restarts, to save time.
pub table Look | noticeable: F64 | large_gain: F64 | restarts: Int {
  routine      | 0.01            | 0.1             | 4
  at_rest      | 7e-4            | 3e-3            | thorough_restarts
}

// A stage's miss or a marker has to change by this much to count as changed.
pub const least_change = 5e-4

// Looking for a detour takes as long as several frames do, so it's only done this often. Once the
// targets have been still for a few frames, and nothing is gaining on them, there's one last look.
const frames_between_looks = 10
const frames_to_rest = 4

pub type Lookout {
  frames_until_look: Int = 0,
  // Below 0 once the last look has been taken.
  frames_until_rest: Int = frames_to_rest,
  // Whether any rank had to defer to a higher one that was moving.
  was_deferring: Bool = false,
  // Whether that has just ended, with every target still.
  is_set_free: Bool = false,
}

pub fn Lookout.new() -> Lookout { Lookout {} }

pub fn Lookout.has_taken_last_look(self) -> Bool { @frames_until_rest < 0 }

// Something has changed, so a body that had come to rest may have a better pose to look for.
pub fn Lookout.stir(edit self) { @frames_until_rest = frames_to_rest }

// Takes note of a new frame, whether or not it will have time for a look.
pub fn Lookout.watch(edit self, is_still: Bool, is_deferring: Bool) {
  @is_set_free = @was_deferring and not is_deferring and is_still
  @was_deferring = is_deferring
  if is_deferring or not is_still { @stir() }
}

// Counts down by a frame that went from `previous` to `pose`, and returns the look that's due in
// it.
pub fn Lookout.due(
  edit self,
  skeleton: Skeleton,
  stages: Stages,
  previous: Pose,
  pose: Pose,
) -> Look? {
  proved require suit(stages, skeleton)
  proved require skeleton.has_joints_of(previous) and skeleton.has_joints_of(pose)

  // A rank that has deferred may have far to go, so it looks for the best pose before it goes back.
  if @is_set_free { return :at_rest }

  if @frames_until_rest < 0 { return none }
  if not any_stage_gains(skeleton, stages, previous, pose) { @frames_until_rest -= 1 }
  if @frames_until_rest < 0 { return :at_rest }

  if @frames_until_look > 0 {
    @frames_until_look -= 1
    return none
  }

  if not is_short(skeleton, stages, pose, :routine) { return none }
  @frames_until_look = frames_between_looks
  :routine
}

pub fn is_short(skeleton: Skeleton, stages: Stages, pose: Pose, look: Look) -> Bool {
  proved require suit(stages, skeleton) and skeleton.has_joints_of(pose)

  frames = skeleton.frames(pose)
  stages.any(stage => total_miss(stage.aims, skeleton, frames) > look.noticeable)
}

fn any_stage_gains(skeleton: Skeleton, stages: Stages, pose: Pose, other: Pose) -> Bool {
  proved require suit(stages, skeleton)
    and skeleton.has_joints_of(pose)
    and skeleton.has_joints_of(other)

  (frames, other_frames) = (skeleton.frames(pose), skeleton.frames(other))
  stages.any(
    stage => total_miss(stage.aims, skeleton, frames)
        - total_miss(stage.aims, skeleton, other_frames)
      > least_change
  )
}

// Returns the first stage that's much better off in `other`, unless an earlier one is worse off.
pub fn improved_stage(
  skeleton: Skeleton,
  stages: Stages,
  pose: Pose,
  other: Pose,
  look: Look,
) -> Int? {
  proved require suit(stages, skeleton)
    and skeleton.has_joints_of(pose)
    and skeleton.has_joints_of(other)

  claim if result is some(index) { 0 <= index < stages.size }

  (frames, other_frames) = (skeleton.frames(pose), skeleton.frames(other))
  for index, stage in stages {
    miss = total_miss(stage.aims, skeleton, frames)
    gain = miss - total_miss(stage.aims, skeleton, other_frames)
    if gain > (miss / 2.0).clamp(look.noticeable, look.large_gain) { return index }
    if gain < -least_change { return none }
  }

  none
}
