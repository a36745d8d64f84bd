// Slows a lock's easing down where it would knock a limb off its target, or has it wait for a
// route. This goes by the last frame's targets, so the next frame's have no say in its locked
// joints. rehearsal.stet makes the plans, and haste.stet tries the speeds.

import random
import ../rig/skeleton { Pose, Skeleton }
import ./frame { Frame }
import ./haste { Trial }
import ./locks { LockRequest }
import ./met { ranks_within }
import ./pace { Pace }
import ./rehearsal { Occasion, Rehearsal }
import ./route { Route }

// Nothing is waited for once the easing might no longer be over in 400 frames. The frames that it
// has left are only an estimate, since they depend on how the limbs are posed.
const deadline = 380
const caution = 1.5

// A rank counts as met if its positions are within this many spans, which is 18 mm on a human.
const met_within = 0.015

// Planning takes as long as many frames do.
const frames_between_plans = 40

type FrameCount = Int where 0 <= it <= deadline

// What's remembered while locks are closing. It's forgotten, with its route, once none is.
pub type EasingPlan {
  frames: FrameCount = 0,
  // The locks that were last planned for, and the met ranks that they leave in reach.
  is_locked: List<Bool> = [],
  ranks: List<Int> = [],
  next_revision: Int = 0,
  pub readonly route: Route? = none,
}

pub spec fn EasingPlan.is_for(self, skeleton: Skeleton) -> Bool {
  if @route is some(route) { route.is_for(skeleton) }
}

pub fn EasingPlan.new() -> EasingPlan { EasingPlan {} }

// Moves on by a frame, and returns the share of its usual speed that the easing goes at in it.
// `pace` is the last frame's.
pub fn EasingPlan.advance(edit self, request: LockRequest, pace: Pace) -> F64 {
  proved require @is_for(request.skeleton) and pace.is_for(request.skeleton)

  claim @is_for(request.skeleton)

  if not request.is_closing() {
    self = EasingPlan()
    return 1.0
  }

  @frames = min(@frames + 1, deadline)
  frames_left = request.frames_left()
  stages = pace.last_stages()
  met = ranks_within(request.skeleton, stages, request.pose, met_within)
  if met.is_empty() or not @has_time_for(frames_left) { return 1.0 }

  rehearsal = Rehearsal(request, stages, met, frames_left)
  if @is_locked != request.is_locked { @revise(rehearsal, :locks_changed) }
  ranks = met.filter(rank => @ranks.has(rank))
  if ranks.is_empty() { return 1.0 }
  if @route is some(route) and route.is_setting_out() { return 0.0 }

  trial = Trial(request, pace, ranks)
  if trial.harmless_haste() is some(haste) { return haste }
  if not @is_gliding() { @revise(rehearsal, :body_is_stuck) }
  if @is_gliding() { 0.0 } else { trial.forced_haste() }
}

fn EasingPlan.has_time_for(self, frames_left: F64) -> Bool {
  F64(@frames) + caution * frames_left <= F64(deadline)
}

fn EasingPlan.is_gliding(self) -> Bool { @route is some(route) and not route.has_arrived() }

// Plans again, unless the last plan is too recent. Any route is kept until there's a better one.
fn EasingPlan.revise(edit self, rehearsal: Rehearsal, occasion: Occasion) {
  proved require @is_for(rehearsal.request.skeleton)

  claim @is_for(rehearsal.request.skeleton)

  if @frames < @next_revision { return }

  // Each plan draws other poses than the last, or it would only fail in the same way.
  var rng = random.new(@frames)
  advice = rehearsal.advise(occasion, edit rng)

  // A rehearsal can be wrong, so a first plan that has no route may be made over at any time.
  is_open = @is_locked.is_empty() and advice.route is none
  @next_revision = @frames + (if is_open { 0 } else { frames_between_plans })
  @is_locked = rehearsal.request.is_locked
  @ranks = advice.ranks
  if advice.route is some(route) { @route = route }
}

// Returns the frame's pose on the route. It's none if there's no route, or if the stage that it was
// for is gone, which ends it.
pub fn EasingPlan.follow_route(edit self, frame: Frame, previous: Pose, last_keyed: Pose) -> Pose? {
  proved require @is_for(frame.skeleton)
  proved require frame.skeleton.has_joints_of(previous) and frame.skeleton.has_joints_of(last_keyed)

  claim @is_for(frame.skeleton)
  claim if result is some(pose) {
    (old @route) is some(route)
      and route.release.is_needed(frame.stages)
      and frame.is_led(route.release, previous, pose)
  }

  if edit @route is some(route) and route.release.is_needed(frame.stages) {
    return route.follow(frame, previous, last_keyed)
  }

  @route = none
  none
}
