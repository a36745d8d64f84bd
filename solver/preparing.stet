// Gets a trail ready for its next frame, by recalling the fades and playing the locks.

part of tracking

// How the last frame is to be remembered while shares fade, as `Pace.recalling` says.
pub data Recall { stages: Stages, changing: List<Part>, drop: F64 }

// What a frame's search has to keep within. The rig is the skeleton with its locked joints fixed.
pub data Leeway { rig: Skeleton, speeds: Speeds }

// This comes before each `advance`, which is given what it returns.
pub fn Trail.prepare(
  edit self,
  skeleton: Skeleton,
  limit: SpeedLimit,
  is_locked: [Bool],
  keyed: Pose,
  recall: Recall?,
) -> Leeway {
  proved require @is_for(skeleton) and skeleton.allows(@pose) and limit.is_positive()
  proved require is_locked.size == skeleton.joints.size and skeleton.allows(keyed)
  proved require if recall is some(past) { suit(past.stages, skeleton) }

  claim identical(result.speeds, (old self).speeds(skeleton, limit, keyed))
  claim result.rig.is_locking(skeleton, is_locked) and @is_for(result.rig)
  claim skeleton.allows(@pose) and starts_gently(result.rig, @pose)
  claim turns_only(is_locked, old @pose, @pose) and identical(@keyed, old @keyed)
  claim locks_toward(result.rig, result.speeds, is_locked, old @pose, @keyed else keyed, keyed)
  claim if is_locked.has(true)
      and (old self).next_locks(skeleton, result.speeds, is_locked, keyed) returns next {
    identical(result.rig, next.0.rig)
  }

  claim if not is_locked.has(true) {
    @locks.is_empty()
      and if (old @locks).is_empty() {
        identical(self, (old self).recalling(skeleton, recall)) and identical(result.rig, skeleton)
      }
  }

  claim if (old self).has_nothing_to_play(is_locked, keyed) {
    identical(@pose, old @pose) and @has_pace_of((old self).recalling(skeleton, recall))
  }

  speeds = @speeds(skeleton, limit, keyed)
  if @locks.is_empty() and not is_locked.has(true) {
    self = @recalling(skeleton, recall)
    return Leeway { rig: skeleton, speeds }
  }

  // What's recalled depends on this frame's targets, so the locks are worked out before it.
  (step, plan) = @next_locks(skeleton, speeds, is_locked, keyed)
  self = @recalling(skeleton, recall)
  @plan = plan
  Leeway { rig: @play(skeleton, is_locked, step), speeds }
}

// Returns the speed limit as it is for the next frame, whose keyed pose this is.
pub fn Trail.speeds(self, skeleton: Skeleton, limit: SpeedLimit, keyed: Pose) -> Speeds {
  proved require @is_for(skeleton) and skeleton.has_joints_of(keyed)

  Speeds.after(skeleton, limit, @pose, @keyed else @pose, keyed)
}

// Returns what the locked joints do in the next frame, and the plan for the frame after it.
pub fn Trail.next_locks(
  self,
  skeleton: Skeleton,
  speeds: Speeds,
  is_locked: [Bool],
  keyed: Pose,
) -> (LockStep, EasingPlan) {
  proved require @is_for(skeleton) and skeleton.allows(@pose) and speeds.limit.is_positive()
  proved require is_locked.size == skeleton.joints.size and skeleton.allows(keyed)

  request = LockRequest(skeleton, speeds, is_locked, keyed, @pose, @locks, @keyed)
  var plan = copy @plan
  haste = plan.advance(request, @pace)
  (request.step(haste), plan)
}

// Takes the locked joints as far as their keyed animation does, and returns the step's rig. The
// frame's search does the easing.
fn Trail.play(edit self, skeleton: Skeleton, is_locked: [Bool], take step: LockStep) -> Skeleton {
  proved require @is_for(skeleton) and step.rig.is_locking(skeleton, is_locked)
  proved require skeleton.has_joints_of(step.played)

  claim @is_for(skeleton) and identical(@pose, step.played) and identical(@keyed, old @keyed)
  claim identical(result, step.rig)
  claim is_locked.has(true) or @locks.is_empty()
  claim if step.played == old @pose { identical(@pace, old @pace) }

  LockStep { states, played, rig } = take step
  @let_go(skeleton, @left_halfway(skeleton, is_locked), 0.0)

  start = rig.admitted(played)
  if start != @pose or states != @locks { @lookout.stir() }
  @locks = if is_locked.has(true) { states } else { [] }

  // A route takes the place of any detour.
  if @detour.take() is some(detour) and @plan.route is none {
    @detour = detour.with_locks(is_locked, @pose, start)
  }

  if played != @pose {
    @pace = @pace.carried(skeleton, skeleton.frames(@pose), skeleton.frames(played))
  }

  @pose = played
  rig
}

// Returns, for each joint, whether it's unlocked away from its resting angles, with no target to
// keep it from snapping to them.
fn Trail.left_halfway(self, skeleton: Skeleton, is_locked: [Bool]) -> List<Bool> {
  proved require @is_for(skeleton) and is_locked.size == skeleton.joints.size

  claim result.size == skeleton.joints.size

  resting = @leftover.on_top_of(skeleton, @keyed else @pose)
  carried = carriers_in(skeleton, @pace.last_stages())
  List.filled_by(is_locked.size, joint => {
    is_unlocked = @locks.get(joint) is some(:closing | :closed) and not is_locked[joint]
    is_unlocked and not carried[joint] and @pose.angles[joint] != resting.angles[joint]
  })
}

// Returns the trail as if the last frame had been as recalled. A joint that moved one of its real
// stages, and moves none of those, is eased to its keyed angles. And a limb that's about to swing
// around takes its time.
pub fn Trail.recalling(take self, skeleton: Skeleton, recall: Recall?) -> Trail {
  proved require @is_for(skeleton) and if recall is some(past) { suit(past.stages, skeleton) }

  claim result.is_for(skeleton) and result.has_past_of(self)
  claim if recall is none { identical(result, self) }

  Recall { stages, changing, drop } = recall else return self
  carried = carriers_in(skeleton, @pace.last_stages())
  carries = carriers_in(skeleton, stages)
  is_let_go = List.filled_by(carries.size, joint => carried[joint] and not carries[joint])

  pace = @pace.recalling(stages, changing, drop)
  var trail = Trail { ..self, pace }
  trail.let_go(skeleton, is_let_go, drop)
  if edit trail.detour is some(detour) { detour.soften() }
  trail
}

// Starts to ease those joints to their keyed angles.
fn Trail.let_go(edit self, skeleton: Skeleton, is_let_go: [Bool], drop: F64) {
  proved require @is_for(skeleton) and is_let_go.size == skeleton.joints.size

  claim @is_for(skeleton) and identical(self, Trail { ..old self, leftover: @leftover })

  if @keyed is some(keyed) { @leftover.add(skeleton, is_let_go, @pose, keyed, drop) }
}
