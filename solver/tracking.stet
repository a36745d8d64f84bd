// Solves each frame from the one before, so that limbs move smoothly.

part preparing, trail_rules, proofs/tracking

import math { pi }
import ../rig/geometry { Transform }
import ../rig/skeleton { Pose, Skeleton }
import ./bounds { Bounds }
import ./detour { Detour, find_detour }
import ./easing { EasingPlan }
import ./frame {
  Frame, a_longer_stride_is_kept, is_stride, longest_stride, outset_after, restraint_of, unlimited,
}
import ./leftover { Leftover }
import ./locks {
  LockRequest, LockState, LockStep, have_nothing_to_play, locks_toward, starts_gently, turns_only,
}
import ./lookout { Lookout }
import ./pace { Pace, keyed_pace, lower_ranks_change_no_stride }
import ./search { Round, doubling_keeps_order, rounds_of, search_afresh, thorough_restarts }
import ./speeds { SpeedLimit, Speeds }
import ./stage { Part, Stage, Stages, carriers_in, suit }
import ./whirl { whirled }

// What one frame leaves for the next.
pub type Trail {
  pub readonly pose: Pose,
  pub readonly keyed: Pose? = none,
  pace: Pace = Pace(),
  pub readonly detour: Detour? = none,
  lookout: Lookout = Lookout(),
  leftover: Leftover = Leftover(),
  // One for each joint, unless none was locked.
  pub readonly locks: List<LockState> = [],
  plan: EasingPlan = EasingPlan(),
}

pub spec fn Trail.is_for(self, skeleton: Skeleton) -> Bool {
  skeleton.has_joints_of(@pose)
    and (if @keyed is some(keyed) { skeleton.has_joints_of(keyed) })
    and @pace.is_for(skeleton)
    and @leftover.is_for(skeleton)
    and @plan.is_for(skeleton)
    and if @detour is some(detour) { detour.is_for(skeleton) }
}

pub fn Trail.new(start: Pose) -> Trail { Trail { pose: start } }

// Returns the trail of a body that was posed alone for these stages, a frame before `keyed`.
pub fn Trail.afresh(
  self,
  skeleton: Skeleton,
  stages: Stages,
  keyed: Pose,
  is_locked: [Bool],
) -> Trail {
  proved require @is_for(skeleton) and suit(stages, skeleton) and skeleton.has_joints_of(keyed)
  proved require is_locked.size == skeleton.joints.size

  claim result.is_for(skeleton) and skeleton.allows(result.pose)

  last_keyed = @keyed else keyed
  rig = skeleton.locked_at(is_locked, last_keyed)
  Trail { pose: search_afresh(rig, stages, last_keyed, thorough_restarts), keyed: last_keyed }
}

// Whether a frame like this one would give it nothing new to do.
pub fn Trail.is_idle_in(self, stages: Stages, keyed: Pose) -> Bool {
  @lookout.has_taken_last_look()
    and (@detour is none and @plan.route is none and @leftover.is_empty() and not @is_brisk())
    and (@keyed == some(keyed) and @pace.is_still(stages))
}

pub fn Trail.is_brisk(self) -> Bool { @pace.is_brisk() }

// Returns a keyed pose as the next frame takes it, within the limits. Angles that were worked out
// from a rotation can jump by a full turn between frames, which mustn't be played as a spin.
pub fn Trail.keyed_from(self, skeleton: Skeleton, given: Pose) -> Pose {
  proved require @is_for(skeleton) and skeleton.has_joints_of(given)

  claim skeleton.allows(result)
  claim every joint, angles in given.angles {
    is_near = (angles - (@keyed else @pose).angles[joint]).length() <= pi
    if is_near and skeleton.joints[joint].limits.has(angles) { result.angles[joint] == angles }
  }

  (joints, last) = (skeleton.joints, @keyed else @pose)
  angles = List.filled_by(joints.size, index => {
    joint = joints[index]
    joint.angles_near(joint.limits.nearest(given.angles[index]), last.angles[index])
  })

  Bounds.of(skeleton).nearest(Pose { shift: given.shift, angles })
}

// Moves on by one frame, once it has been prepared for that.
pub fn Trail.advance(
  edit self,
  skeleton: Skeleton,
  speeds: Speeds,
  stages: Stages,
  placement: Transform,
  keyed: Pose,
) {
  proved require @is_for(skeleton) and speeds.limit.is_positive()
  proved require suit(stages, skeleton) and skeleton.has_joints_of(keyed)
  proved require starts_gently(skeleton, @pose)

  claim @is_for(skeleton) and skeleton.allows(@pose) and identical(@locks, old @locks)
  claim speeds.allows(skeleton.admitted(old @pose), @pose)
  claim if not (old self).goes_around(stages) {
    is_stride(
      skeleton,
      stages,
      keyed,
      old @pose,
      @pose,
      longest_stride(@pace.strides(), @pace.roles(skeleton, keyed)),
    )
  }

  claim @remembers(stages, placement, keyed)
  claim every speed: F64 {
    if (old self).is_steady(speed, skeleton, stages, keyed) {
      @is_calm(speed)
        and is_stride(
          skeleton,
          stages,
          keyed,
          old @pose,
          @pose,
          (old self).steady_stride(speed, placement),
        )
    }
  }

  claim every count in 1..=stages.size {
    if every stage in stages[..count] { (old self).spares(stage.rank, stages) } {
      (old self).keeps_stages(@pose, skeleton, speeds, stages, placement, keyed, count)
    }
  }

  spec before = self
  is_still = @pace.is_still(stages)
  last_keyed = @keyed else keyed
  @pace = @pace.next(skeleton, stages, placement, @pose, last_keyed, keyed)
  @leftover.advance()
  resting = @leftover.on_top_of(skeleton, keyed)
  frame = Frame(skeleton, speeds, stages, keyed, resting, @pace)
  @move_on(frame, last_keyed, is_still)

  prove every count in 1..=stages.size {
    if every stage in stages[..count] { before.spares(stage.rank, stages) } {
      before.keeps_stages(@pose, skeleton, speeds, stages, placement, keyed, count)
    }
  } by {
    a_frame_keeps_its_stages(before, @pace, frame, placement, @pose, count)
  }

  prove every speed: F64 {
    if before.is_steady(speed, skeleton, stages, keyed) {
      is_stride(skeleton, stages, keyed, before.pose, @pose, before.steady_stride(speed, placement))
    }
  } by {
    doubling_keeps_order(frame.strides[stages.size], 6.0 * speed)
    a_longer_stride_is_kept(frame, before.pose, @pose, before.steady_stride(speed, placement))
  }

  @keyed = keyed
}

// Takes the frame's step or glide, and looks for a detour if that's due.
fn Trail.move_on(edit self, frame: Frame, last_keyed: Pose, is_still: Bool) {
  proved require @is_for(frame.skeleton) and frame.skeleton.has_joints_of(last_keyed)
  proved require starts_gently(frame.skeleton, @pose)

  claim @is_for(frame.skeleton) and frame.may_follow(old @pose, @pose)
  claim identical(@pace, old @pace) and identical(@locks, old @locks)
  claim if not (old self).goes_around(frame.stages) { frame.keeps_stride(old @pose, @pose) }
  claim every count in 1..=frame.stages.size {
    if every stage in frame.stages[..count] { (old self).spares(stage.rank, frame.stages) } {
      frame.as_taken((old self).goes_around(frame.stages)).keeps_stage(old @pose, @pose, count)
    }
  }

  @lookout.watch(is_still, frame.has_deference())
  if @detour is some(detour) and not detour.release.is_needed(frame.stages) { @detour = none }

  if edit @detour is some(detour) {
    @pose = detour.follow(frame, @pose, last_keyed)
    if detour.is_over() { @detour = none }
  } else if @plan.follow_route(frame, @pose, last_keyed) is some(pose) {
    @pose = pose
  } else {
    // Only the solver's own corrections are eased, so the keyed animation keeps its timing.
    previous = copy @pose
    expected = whirled(previous.plus_change(last_keyed, frame.keyed), frame.speeds.whirls)
    @pose = frame.step(previous, expected)
    if @lookout.due(frame.skeleton, frame.stages, previous, @pose) is some(look) {
      @detour = find_detour(frame, @pose, look)
    }
  }
}
