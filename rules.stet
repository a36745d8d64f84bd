// The terms of posing.stet's claims. README.md says them in plain words.

part of posing

// No target is too far to be accepted.
spec fn is_sound(skeleton: Skeleton, request: Request) -> Bool {
  skeleton.fits(request.pose)
    and cube(max_length).has(request.placement.at)
    and is_rotation(request.placement.turn)
    and are_joints(request.locks, skeleton)
    and every target in request.targets { is_sound_target(skeleton, target) }
}

spec fn are_joints(locks: [Int], skeleton: Skeleton) -> Bool {
  every joint in locks { 0 <= joint < skeleton.joints.size }
}

spec fn is_sound_target(skeleton: Skeleton, target: Target) -> Bool {
  0 <= target.joint < skeleton.joints.size
    and target.position.is_finite()
    and (if target.rotation is some(rotation) { is_rotation(rotation) })
    and (if target.weight is some(weight) { 0.0 <= weight <= 1.0 })
    and if target.rotation_weight is some(weight) { 0.0 <= weight <= 1.0 }
}

// Whether all else in the solution is true of its pose.
spec fn is_true_account(skeleton: Skeleton, request: Request, solution: Solution) -> Bool {
  has_true_rotations(skeleton, solution)
    and has_true_world(skeleton, request.placement, solution)
    and has_true_bones(skeleton, solution.world)
    and solution.shortfalls.size == request.targets.size
    and every index, target in request.targets {
      0 <= target.joint < solution.world.size
        and is_gap(solution.shortfalls[index], target, solution.world[target.joint])
    }
}

// The tool draws with these, so one that isn't of length 1 would stretch a bone.
spec fn has_true_rotations(skeleton: Skeleton, solution: Solution) -> Bool {
  joints = skeleton.joints
  solution.rotations.size == joints.size
    and solution.pose.angles.size == joints.size
    and every index, rotation in solution.rotations {
      identical(rotation, joints[index].rotation(solution.pose.angles[index])) and is_unit(rotation)
    }
}

spec fn has_true_world(skeleton: Skeleton, placement: Transform, solution: Solution) -> Bool {
  turn = to_unit(placement.turn) else return false
  base = Transform {
    turn,
    at: Transform { ..placement, turn }.transform_point(solution.pose.shift),
  }

  solution.world.size == skeleton.joints.size
    and solution.pose.angles.size == skeleton.joints.size
    and every index in 0..skeleton.joints.size {
      skeleton.is_joined(index, base, solution.pose.angles, solution.world)
    }
}

spec fn is_gap(shortfall: Shortfall, target: Target, reached: Transform) -> Bool {
  (from, to) = (reached.at, target.position)
  identical(shortfall.distance, (to.x - from.x).hypot(to.y - from.y).hypot(to.z - from.z))
    and if target.rotation is some(rotation) {
      to_unit(rotation) is some(wanted)
        and identical(
          shortfall.angle,
          wanted.inverse().times(reached.turn).to_rotation_vector().length(),
        )
    } else {
      shortfall.angle == 0.0
    }
}

// Whether a weight of 0 asks for nothing, and one of 1 asks for just what was given. No other
// weight changes a target's joint or rank.
spec fn is_asked_of(targets: [Target], asked: [Target]) -> Bool {
  kept = targets.filter(target => (target.weight else 1.0) > 0.0)
  asked.size == kept.size and every index, target in kept { asks_as_given(target, asked[index]) }
}

spec fn asks_as_given(target: Target, asked: Target) -> Bool {
  (weight, rotation_weight) = (target.weight else 1.0, target.rotation_weight else 1.0)
  asked.joint == target.joint
    and asked.rank == target.rank
    and (if weight == 1.0 { identical(asked.position, target.position) })
    and (if weight == 1.0 and rotation_weight == 1.0 { identical(asked.rotation, target.rotation) })
    and if rotation_weight == 0.0 { asked.rotation is none }
}

// Whether the next frame asks for that. And once two frames in a row have no fade, the second sets
// out from just what the first one left.
spec fn Follower.heeds_weights(self, targets: [Target], outlook: Outlook, after: Fader) -> Bool {
  is_asked_of(targets, outlook.asked)
    and if every target in targets { is_all_or_nothing(target) } {
      after.is_at_rest() and if @fader.is_at_rest() { outlook.recall is none }
    }
}

spec fn is_all_or_nothing(target: Target) -> Bool {
  (weight, rotation_weight) = (target.weight else 1.0, target.rotation_weight else 1.0)
  weight == 0.0
    or (weight == 1.0
      and (target.rotation is none or rotation_weight == 0.0 or rotation_weight == 1.0))
}

// Returns the request with each target as it asks in a frame that stands alone.
fn as_asked(skeleton: Skeleton, request: Request) -> Request {
  proved require have_joints(request.targets, skeleton) and skeleton.has_joints_of(request.pose)

  claim is_asked_of(request.targets, result.targets)

  targets = asked_alone(skeleton, request.targets, request.placement, request.pose)
  proof shares_follow_weights(request.targets, targets)
  Request { ..request, targets }
}

// Whether each target's joint is where the search would put it if there were no lower ranks.
spec fn serves_ranks(skeleton: Skeleton, request: Request, pose: Pose) -> Bool {
  skeleton.has_joints_of(request.pose) and every target in request.targets {
    if rounds_without_lower(skeleton, request, target.rank) returns rounds {
      target.is_served(
        pose,
        skeleton,
        Outset.afresh(skeleton, request.pose, thorough_restarts),
        rounds,
      )
    }
  }
}

fn rounds_without_lower(skeleton: Skeleton, request: Request, rank: Int) -> List<Round> {
  rounds_of(stages_of(at_least(request.targets, rank), skeleton, request.placement), none)
}

// Whether each locked joint has its keyed angles, as far as its limits allow.
spec fn keeps_locks(skeleton: Skeleton, request: Request, pose: Pose) -> Bool {
  are_joints(request.locks, skeleton)
    and skeleton.has_joints_of(request.pose)
    and skeleton.has_joints_of(pose)
    and every joint in request.locks {
      skeleton.joints[joint].limits.clamps(request.pose.angles[joint], pose.angles[joint])
    }
}

// Whether nothing changes faster than the speed limit, but the angles of a joint whose keyed ones
// do so while it really turns no faster.
spec fn Follower.keeps_speed_limit(self, given: Pose, pose: Pose) -> Bool {
  require @skeleton.has_joints_of(given)

  (last, last_keyed) = (@trail.pose, @trail.keyed else @trail.pose)
  keyed = @trail.keyed_from(@skeleton, given)
  @trail.speeds(@skeleton, @limit, keyed).allows(last, pose)
    and is_step(last.shift, pose.shift, @limit.shift)
    and every index, joint in @skeleton.joints {
      is_step(last.angles[index], pose.angles[index], @limit.turn)
        or outruns(joint, last_keyed.angles[index], keyed.angles[index], @limit.turn)
    }
}

// Whether each locked joint has angles that are worked out without this frame's targets, and are
// on the way from its last ones to its keyed ones. If it was on its keys, it stays on them wherever
// its limits and the speed limit allow.
spec fn Follower.plays_locks(self, locks: [Int], given: Pose, pose: Pose) -> Bool {
  require are_joints(locks, @skeleton),
    @skeleton.has_joints_of(given),
    @skeleton.has_joints_of(pose)

  every joint in locks {
    (last, wanted, angles) = (@trail.pose.angles[joint], given.angles[joint], pose.angles[joint])
    was_as_keyed = @trail.keyed is some(keyed)
      and keyed.angles[joint] == last
      and (wanted - keyed.angles[joint]).length() <= pi
    is_allowed = @skeleton.joints[joint].limits.has(wanted) and is_step(last, wanted, @limit.turn)

    (if @locked_rig(locks, given) returns rig { angles == rig.joints[joint].limits.low })
      and is_between(angles, last, @trail.keyed_from(@skeleton, given).angles[joint])
      and if was_as_keyed and is_allowed { angles == wanted }
  }
}

fn Follower.locked_rig(self, locks: [Int], given: Pose) -> Skeleton {
  proved require are_joints(locks, @skeleton) and @skeleton.has_joints_of(given)

  keyed = @trail.keyed_from(@skeleton, given)
  speeds = @trail.speeds(@skeleton, @limit, keyed)
  @trail.next_locks(@skeleton, speeds, locked_joints(@skeleton, locks), keyed).0.rig
}

// Whether the setup differs from the outlook only as the locks need. Once two frames in a row have
// none, it doesn't differ at all.
spec fn Follower.is_set_up(self, request: Request, outlook: Outlook, setup: Setup) -> Bool {
  require are_joints(request.locks, @skeleton), @skeleton.has_joints_of(request.pose)
  require outlook.is_for(@skeleton)

  before = if outlook.recall is none { @trail } else { @trail.recalling(@skeleton, outlook.recall) }
  after = setup.trail
  identical(setup.speeds, @trail.speeds(@skeleton, @limit, setup.keyed))
    and identical(setup.placement, request.placement)
    and identical(setup.keyed, @trail.keyed_from(@skeleton, request.pose))
    and identical(setup.asked, outlook.asked)
    and identical(setup.fader, outlook.fader)
    and identical(after.keyed, @trail.keyed)
    and (if locked_joints(@skeleton, request.locks) returns is_locked {
      setup.rig.is_locking(@skeleton, is_locked)
        and turns_only(is_locked, @trail.pose, after.pose)
        and if @trail.has_nothing_to_play(is_locked, setup.keyed) {
          identical(after.pose, @trail.pose) and after.has_pace_of(before)
        }
    })
    and if request.locks.is_empty() {
      after.locks.is_empty()
        and if @trail.locks.is_empty() {
          identical(after, before) and identical(setup.rig, @skeleton)
        }
    }
}

spec fn Setup.is_sound(self) -> Bool {
  @speeds.limit.is_positive()
    and @trail.is_for(@rig)
    and starts_gently(@rig, @trail.pose)
    and have_joints(@asked, @rig)
    and @rig.has_joints_of(@keyed)
}

// Whether each asked target's joint is where the next frame's search would put it if there were no
// lower ranks. That leaves out only a target that may be let go of, for its own rank or a higher
// one.
spec fn Setup.serves_ranks(self, pose: Pose) -> Bool {
  require @is_sound()

  stages = stages_of(@asked, @rig, @placement)
  outset = outset_after(@trail.pose, @rig, @speeds)
  every target in @asked {
    if @trail.spares(target.rank, stages) {
      if @rounds_without_lower(target.rank, @trail.goes_around(stages)) returns rounds {
        target.is_served(pose, @rig, outset, rounds)
      }
    }
  }
}

fn Setup.rounds_without_lower(self, rank: Int, goes_around: Bool) -> List<Round> {
  proved require @is_sound()

  stages = stages_of(at_least(@asked, rank), @rig, @placement)
  @trail.rounds(@rig, @speeds, stages, @placement, @keyed, goes_around)
}

// Whether, at any speed that the targets and the keyed pose have kept to, no joint moves over six
// times as far, or turns to match, or twelve times if the placement moves. That holds even if the
// speed limit is infinite.
spec fn Setup.moves_calmly(self, after: Trail) -> Bool {
  require @is_sound(), after.is_for(@rig)

  stages = stages_of(@asked, @rig, @placement)
  after.remembers(stages, @placement, @keyed) and every speed: F64 {
    if @trail.is_steady(speed, @rig, stages, @keyed) {
      after.is_calm(speed)
        and is_stride(
          @rig,
          stages,
          @keyed,
          @trail.pose,
          after.pose,
          @trail.steady_stride(speed, @placement),
        )
    }
  }
}
