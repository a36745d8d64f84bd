// Solves each frame from the one before, so that limbs move smoothly.

part proofs/tracking

import math { pi }
import ../rig/geometry { Transform }
import ../rig/skeleton { Pose, Skeleton }
import ./bounds { Bounds }
import ./detour { Detour, find_detour }
import ./easing { EasingPlan }
import ./frame {
  Frame, a_longer_stride_is_kept, is_stride, longest_stride, outset_after, restraint_of, unlimited,
}
import ./leftover { Leftover }
import ./locks {
  LockRequest, LockState, LockStep, have_nothing_to_play, locks_toward, starts_gently, turns_only,
}
import ./lookout { Lookout }
import ./pace { Pace, keyed_pace, lower_ranks_change_no_stride }
import ./search { Outset, Round, doubling_keeps_order, rounds_of, search_afresh, thorough_restarts }
import ./speeds { SpeedLimit, Speeds }
import ./stage { Part, Stage, Stages, carriers_in, suit }
import ./whirl { whirled }

// What one frame leaves for the next.
pub type Trail {
  pub readonly pose: Pose,
  pub readonly keyed: Pose? = none,
  pace: Pace = Pace(),
  pub readonly detour: Detour? = none,
  lookout: Lookout = Lookout(),
  leftover: Leftover = Leftover(),
  // One for each joint, unless none was locked.
  pub readonly locks: List<LockState> = [],
  plan: EasingPlan = EasingPlan(),
}

pub spec fn Trail.is_for(self, skeleton: Skeleton) -> Bool {
  skeleton.has_joints_of(@pose)
    and (if @keyed is some(keyed) { skeleton.has_joints_of(keyed) })
    and @pace.is_for(skeleton)
    and @leftover.is_for(skeleton)
    and @plan.is_for(skeleton)
    and if @detour is some(detour) { detour.is_for(skeleton) }
}

pub fn Trail.new(start: Pose) -> Trail { Trail { pose: start } }

// Returns the trail of a body that was posed alone for these stages, a frame before `keyed`.
pub fn Trail.afresh(
  self,
  skeleton: Skeleton,
  stages: Stages,
  keyed: Pose,
  is_locked: [Bool],
) -> Trail {
  proved require @is_for(skeleton) and suit(stages, skeleton) and skeleton.has_joints_of(keyed)
  proved require is_locked.size == skeleton.joints.size

  claim result.is_for(skeleton) and skeleton.allows(result.pose)

  last_keyed = @keyed else keyed
  rig = skeleton.locked_at(is_locked, last_keyed)
  Trail { pose: search_afresh(rig, stages, last_keyed, thorough_restarts), keyed: last_keyed }
}

// Plays the locked joints' keyed animation for the next frame, and returns the skeleton for that
// frame to search.
pub fn Trail.lock(
  edit self,
  skeleton: Skeleton,
  speeds: Speeds,
  is_locked: [Bool],
  keyed: Pose,
  last: Trail,
) -> Skeleton {
  proved require @is_for(skeleton) and skeleton.allows(@pose) and speeds.limit.is_positive()
  proved require is_locked.size == skeleton.joints.size and skeleton.allows(keyed)

  claim result.is_locking(skeleton, is_locked) and @is_for(result) and starts_gently(result, @pose)
  claim skeleton.allows(@pose) and turns_only(is_locked, old @pose, @pose)
  claim locks_toward(result, speeds, is_locked, old @pose, @keyed else keyed, keyed)
  claim if is_locked.has(true)
      and last.next_locks(skeleton, speeds, is_locked, keyed) returns next {
    identical(result, next.0.rig)
  }

  claim if not is_locked.has(true) {
    @locks.is_empty()
      and if (old @locks).is_empty() { identical(self, old self) and identical(result, skeleton) }
  }

  claim if (old self).has_nothing_to_play(is_locked, keyed) {
    identical(@pose, old @pose) and identical(@pace, old @pace)
  }

  claim identical(@keyed, old @keyed)

  has_lock = is_locked.has(true)
  if not has_lock and @locks.is_empty() { return skeleton }

  (step, plan) = last.next_locks(skeleton, speeds, is_locked, keyed)
  LockStep { states, played, rig } = step
  @plan = plan
  @let_go(skeleton, @left_halfway(skeleton, is_locked), 0.0)

  start = rig.admitted(played)
  if start != @pose or states != @locks { @lookout.stir() }
  @locks = if has_lock { states } else { [] }

  if @detour.take() is some(detour) and @plan.route is none {
    @detour = detour.with_locks(is_locked, @pose, start)
  }

  if played != @pose {
    @pace = @pace.carried(skeleton, skeleton.frames(@pose), skeleton.frames(played))
  }

  @pose = played
  rig
}

// Returns what the locked joints do in the next frame, and the plan for the frame after it.
pub fn Trail.next_locks(
  self,
  skeleton: Skeleton,
  speeds: Speeds,
  is_locked: [Bool],
  keyed: Pose,
) -> (LockStep, EasingPlan) {
  proved require @is_for(skeleton) and skeleton.allows(@pose) and speeds.limit.is_positive()
  proved require is_locked.size == skeleton.joints.size and skeleton.allows(keyed)

  request = LockRequest(skeleton, speeds, is_locked, keyed, @pose, @locks, @keyed)
  var plan = copy @plan
  haste = plan.advance(request, @pace)
  (request.step(haste), plan)
}

pub spec fn Trail.has_nothing_to_play(self, is_locked: [Bool], keyed: Pose) -> Bool {
  @keyed is some(last) and have_nothing_to_play(@pose, @locks, last, is_locked, keyed)
}

// Returns, for each joint, whether it's unlocked away from its resting angles, with no target to
// keep it from snapping to them.
fn Trail.left_halfway(self, skeleton: Skeleton, is_locked: [Bool]) -> List<Bool> {
  proved require @is_for(skeleton) and is_locked.size == skeleton.joints.size

  claim result.size == skeleton.joints.size

  resting = @leftover.on_top_of(skeleton, @keyed else @pose)
  carried = carriers_in(skeleton, @pace.last_stages())
  List.filled_by(is_locked.size, joint => {
    is_unlocked = @locks.get(joint) is some(:closing | :closed) and not is_locked[joint]
    is_unlocked and not carried[joint] and @pose.angles[joint] != resting.angles[joint]
  })
}

// Returns the trail as if the last frame had had these stages, as `Pace.recalling` says. A joint
// that moved one of its real stages, and moves none of these, is eased to its keyed angles. And a
// limb that's about to swing around takes its time.
pub fn Trail.recalling(
  self,
  skeleton: Skeleton,
  stages: Stages,
  changing: [Part],
  drop: F64,
) -> Trail {
  proved require @is_for(skeleton) and suit(stages, skeleton)

  claim result.is_for(skeleton)
  claim result.has_past_of(self)

  pace = @pace.recalling(stages, changing, drop)
  carried = carriers_in(skeleton, @pace.last_stages())
  carries = carriers_in(skeleton, stages)
  is_let_go = List.filled_by(carries.size, joint => carried[joint] and not carries[joint])
  var trail = Trail { ..self, pace }
  trail.let_go(skeleton, is_let_go, drop)
  if edit trail.detour is some(detour) { detour.soften() }
  trail
}

// Whether it has all of the other's that a lock goes by.
pub spec fn Trail.has_past_of(self, other: Trail) -> Bool {
  identical(@pose, other.pose) and identical(@keyed, other.keyed) and identical(@locks, other.locks)
}

pub spec fn Trail.has_pace_of(self, other: Trail) -> Bool { identical(@pace, other.pace) }

fn Trail.let_go(edit self, skeleton: Skeleton, is_let_go: [Bool], drop: F64) {
  proved require @is_for(skeleton) and is_let_go.size == skeleton.joints.size

  claim @is_for(skeleton) and identical(self, Trail { ..old self, leftover: @leftover })

  if @keyed is some(keyed) { @leftover.add(skeleton, is_let_go, @pose, keyed, drop) }
}

// Whether a frame like this one would give it nothing new to do.
pub fn Trail.is_idle_in(self, stages: Stages, keyed: Pose) -> Bool {
  @lookout.has_taken_last_look()
    and (@detour is none and @plan.route is none and @leftover.is_empty() and not @is_brisk())
    and (@keyed == some(keyed) and @pace.is_still(stages))
}

pub fn Trail.is_brisk(self) -> Bool { @pace.is_brisk() }

// Whether the next frame's detour or route, if it has one, is only for a rank below this one.
pub spec fn Trail.spares(self, rank: Int, stages: [Stage]) -> Bool {
  (if @detour is some(detour) { detour.release.spares(rank, stages) })
    and if @plan.route is some(route) { route.release.spares(rank, stages) }
}

// Whether a limb is swinging around in the next frame, which then has no leash.
pub spec fn Trail.goes_around(self, stages: Stages) -> Bool {
  @detour is some(detour) and detour.goes_around and detour.release.is_needed(stages)
}

// Whether nothing has lately moved over `speed` spans in a frame.
pub spec fn Trail.is_calm(self, speed: F64) -> Bool { @pace.is_under(speed) }

pub spec fn Trail.has_no_past(self) -> Bool {
  @keyed is none
    and @pace.stages.size == 0
    and @is_calm(0.0)
    and @detour is none
    and @plan.route is none
    and @locks.is_empty()
}

// Whether it's calm, the next frame's goals and keyed pose move no more than `speed`, and no limb
// is swinging around.
pub spec fn Trail.is_steady(
  self,
  speed: F64,
  skeleton: Skeleton,
  stages: Stages,
  keyed: Pose,
) -> Bool {
  require @is_for(skeleton), suit(stages, skeleton), skeleton.has_joints_of(keyed)

  not @goes_around(stages)
    and @pace.is_steady(speed, skeleton, stages, @pose)
    and keyed_pace(skeleton, stages, @keyed else keyed, keyed) <= speed
}

// Returns how far a joint may move in a steady frame. That's twice as far if the placement moves.
pub spec fn Trail.steady_stride(self, speed: F64, placement: Transform) -> F64 {
  if @pace.placement is some(last) and last != placement {
    2.0 * (6.0 * speed)
  } else {
    6.0 * speed
  }
}

// Whether the next frame's goals, placement and keyed pose will be compared with these.
pub spec fn Trail.remembers(self, stages: Stages, placement: Transform, keyed: Pose) -> Bool {
  identical(@keyed, some(keyed))
    and identical(@pace.placement, some(placement))
    and @pace.stages.size == stages.size
    and every index, stage in stages { identical(@pace.stages[index].stage, stage) }
}

// Returns the rounds that the next frame would have with just these stages, for claims to compare.
pub fn Trail.rounds(
  self,
  skeleton: Skeleton,
  speeds: Speeds,
  stages: Stages,
  placement: Transform,
  keyed: Pose,
  goes_around: Bool,
) -> List<Round> {
  proved require @is_for(skeleton) and suit(stages, skeleton) and skeleton.has_joints_of(keyed)

  pace = @pace.next(skeleton, stages, placement, @pose, @pose, @pose)
  strides = if goes_around { unlimited(pace.strides()) } else { pace.strides() }
  rounds_of(stages, restraint_of(skeleton, speeds, @pose, strides, pace.roles(skeleton, keyed)))
}

// Returns a keyed pose as the next frame takes it, within the limits. Angles that were worked out
// from a rotation can jump by a full turn between frames, which mustn't be played as a spin.
pub fn Trail.keyed_from(self, skeleton: Skeleton, given: Pose) -> Pose {
  proved require @is_for(skeleton) and skeleton.has_joints_of(given)

  claim skeleton.allows(result)
  claim every joint, angles in given.angles {
    is_near = (angles - (@keyed else @pose).angles[joint]).length() <= pi
    if is_near and skeleton.joints[joint].limits.has(angles) { result.angles[joint] == angles }
  }

  (joints, last) = (skeleton.joints, @keyed else @pose)
  angles = List.filled_by(joints.size, index => {
    joint = joints[index]
    joint.angles_near(joint.limits.nearest(given.angles[index]), last.angles[index])
  })

  Bounds.of(skeleton).nearest(Pose { shift: given.shift, angles })
}

// Returns the speed limit as it is for the next frame, whose keyed pose this is.
pub fn Trail.speeds(self, skeleton: Skeleton, limit: SpeedLimit, keyed: Pose) -> Speeds {
  proved require @is_for(skeleton) and skeleton.has_joints_of(keyed)

  Speeds.after(skeleton, limit, @pose, @keyed else @pose, keyed)
}

// Moves on by one frame.
pub fn Trail.advance(
  edit self,
  skeleton: Skeleton,
  speeds: Speeds,
  stages: Stages,
  placement: Transform,
  keyed: Pose,
) {
  proved require @is_for(skeleton) and speeds.limit.is_positive()
  proved require suit(stages, skeleton) and skeleton.has_joints_of(keyed)
  proved require starts_gently(skeleton, @pose)

  claim @is_for(skeleton) and skeleton.allows(@pose) and identical(@locks, old @locks)
  claim speeds.allows(skeleton.admitted(old @pose), @pose)
  claim if not (old self).goes_around(stages) {
    is_stride(
      skeleton,
      stages,
      keyed,
      old @pose,
      @pose,
      longest_stride(@pace.strides(), @pace.roles(skeleton, keyed)),
    )
  }

  claim @remembers(stages, placement, keyed)
  claim every speed: F64 {
    if (old self).is_steady(speed, skeleton, stages, keyed) {
      @is_calm(speed)
        and is_stride(
          skeleton,
          stages,
          keyed,
          old @pose,
          @pose,
          (old self).steady_stride(speed, placement),
        )
    }
  }

  claim every count in 1..=stages.size {
    if every stage in stages[..count] { (old self).spares(stage.rank, stages) } {
      (old self).keeps_stages(@pose, skeleton, speeds, stages, placement, keyed, count)
    }
  }

  spec before = self
  is_still = @pace.is_still(stages)
  last_keyed = @keyed else keyed
  @pace = @pace.next(skeleton, stages, placement, @pose, last_keyed, keyed)
  @leftover.advance()
  resting = @leftover.on_top_of(skeleton, keyed)
  frame = Frame(skeleton, speeds, stages, keyed, resting, @pace)
  @move_on(frame, last_keyed, is_still)

  prove every count in 1..=stages.size {
    if every stage in stages[..count] { before.spares(stage.rank, stages) } {
      before.keeps_stages(@pose, skeleton, speeds, stages, placement, keyed, count)
    }
  } by {
    a_frame_keeps_its_stages(before, @pace, frame, placement, @pose, count)
  }

  prove every speed: F64 {
    if before.is_steady(speed, skeleton, stages, keyed) {
      is_stride(skeleton, stages, keyed, before.pose, @pose, before.steady_stride(speed, placement))
    }
  } by {
    doubling_keeps_order(frame.strides[stages.size], 6.0 * speed)
    a_longer_stride_is_kept(frame, before.pose, @pose, before.steady_stride(speed, placement))
  }

  @keyed = keyed
}

// Takes the frame's step or glide, and looks for a detour if that's due.
fn Trail.move_on(edit self, frame: Frame, last_keyed: Pose, is_still: Bool) {
  proved require @is_for(frame.skeleton) and frame.skeleton.has_joints_of(last_keyed)
  proved require starts_gently(frame.skeleton, @pose)

  claim @is_for(frame.skeleton) and frame.may_follow(old @pose, @pose)
  claim identical(@pace, old @pace) and identical(@locks, old @locks)
  claim if not (old self).goes_around(frame.stages) { frame.keeps_stride(old @pose, @pose) }
  claim every count in 1..=frame.stages.size {
    if every stage in frame.stages[..count] { (old self).spares(stage.rank, frame.stages) } {
      frame.as_taken((old self).goes_around(frame.stages)).keeps_stage(old @pose, @pose, count)
    }
  }

  @lookout.watch(is_still, frame.has_deference())
  if @detour is some(detour) and not detour.release.is_needed(frame.stages) { @detour = none }

  if edit @detour is some(detour) {
    @pose = detour.follow(frame, @pose, last_keyed)
    if detour.is_over() { @detour = none }
  } else if @plan.follow_route(frame, @pose, last_keyed) is some(pose) {
    @pose = pose
  } else {
    // Only the solver's own corrections are eased, so the keyed animation keeps its timing.
    previous = copy @pose
    expected = whirled(previous.plus_change(last_keyed, frame.keyed), frame.speeds.whirls)
    @pose = frame.step(previous, expected)
    if @lookout.due(frame.skeleton, frame.stages, previous, @pose) is some(look) {
      @detour = find_detour(frame, @pose, look)
    }
  }
}

// Whether the pose has the markers of each of the first stages where the next frame would put
// them with no later stages.
pub spec fn Trail.keeps_stages(
  self,
  pose: Pose,
  skeleton: Skeleton,
  speeds: Speeds,
  stages: Stages,
  placement: Transform,
  keyed: Pose,
  count: Int,
) -> Bool {
  require @is_for(skeleton),
    speeds.limit.is_positive(),
    suit(stages, skeleton),
    0 <= count <= stages.size
  require skeleton.has_joints_of(keyed)

  if @rounds(
    skeleton,
    speeds,
    stages[..count],
    placement,
    keyed,
    @goes_around(stages),
  ) returns rounds {
    outset = outset_after(@pose, skeleton, speeds)
    every first in 1..=count { outset.is_kept_by(pose, skeleton, rounds[..first]) }
  }
}
