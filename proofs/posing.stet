// Takes what's proved of a search's stages, and says it of a request's targets.

part of posing

proof fn kept_stages_serve_ranks(skeleton: Skeleton, request: Request, pose: Pose) {
  spec stages = stages_of(request.targets, skeleton, request.placement)
  spec outset = Outset.afresh(skeleton, request.pose, thorough_restarts)

  require skeleton.has_joints_of(request.pose)
  require stages_of(request.targets, skeleton, request.placement) returns _
  require every count in 1..=stages.size {
    outset.is_kept_by(pose, skeleton, rounds_of(stages, none)[..count])
  }

  claim serves_ranks(skeleton, request, pose)

  prove every target in request.targets {
    if rounds_without_lower(skeleton, request, target.rank) returns rounds {
      target.is_served(pose, skeleton, outset, rounds)
    }
  } by {
    if rounds_without_lower(skeleton, request, target.rank) returns rounds {
      lower_ranks_come_last(request.targets, target, skeleton, request.placement)
      prove identical(rounds, rounds_of(stages, none)[..rounds.size])
      prove identical(rounds[..rounds.size - 1], rounds_of(stages, none)[..rounds.size - 1])
    }
  }
}

proof fn followed_stages_serve_ranks(setup: Setup, pose: Pose) {
  spec trail = setup.trail
  spec skeleton = setup.rig
  spec speeds = setup.speeds
  spec keyed = setup.keyed
  spec stages = stages_of(setup.asked, skeleton, setup.placement)
  spec outset = outset_after(trail.pose, skeleton, speeds)
  spec goes_around = trail.goes_around(stages)

  require setup.is_sound()
  require stages_of(setup.asked, skeleton, setup.placement) returns _
  require every count in 1..=stages.size {
    if every stage in stages[..count] { trail.spares(stage.rank, stages) } {
      trail.keeps_stages(pose, skeleton, speeds, stages, setup.placement, keyed, count)
    }
  }

  claim setup.serves_ranks(pose)

  prove every target in setup.asked {
    if trail.spares(target.rank, stages) {
      if setup.rounds_without_lower(target.rank, goes_around) returns rounds {
        target.is_served(pose, skeleton, outset, rounds)
      }
    }
  } by {
    if setup.rounds_without_lower(target.rank, goes_around) returns rounds {
      lower_ranks_come_last(setup.asked, target, skeleton, setup.placement)
      prove every stage in stages[..rounds.size] { trail.spares(stage.rank, stages) }

      // The first stages have the same rounds, whether they're cut from the targets or the stages.
      prove identical(
        rounds,
        trail.rounds(skeleton, speeds, stages[..rounds.size], setup.placement, keyed, goes_around),
      )
      prove trail.keeps_stages(pose, skeleton, speeds, stages, setup.placement, keyed, rounds.size)
      prove outset.is_kept_by(pose, skeleton, rounds)
      prove outset.is_kept_by(pose, skeleton, rounds[..rounds.size - 1])
    }
  }
}

proof fn shares_follow_weights(targets: [Target], asked: [Target]) {
  require in_play(targets) returns _
  require are_asked(asked, in_play(targets))

  claim is_asked_of(targets, asked)

  kept = targets.filter(target => (target.weight else 1.0) > 0.0)
  prove every index, target in kept { asks_as_given(target, asked[index]) } by {
    a_share_follows_its_weights(target, asked[index])
  }
}

proof fn a_share_follows_its_weights(target: Target, asked: Target) {
  require is_asked(asked, target.keeping_rotation(target.rotation_share() > 0.0))

  claim asks_as_given(target, asked)
}

proof fn whole_weights_have_no_fade(targets: [Target]) {
  require in_play(targets) returns _

  claim if every target in targets { is_all_or_nothing(target) } {
    not in_play(targets).any(target => target.has_fade())
  }

  prove every target in targets {
    if is_all_or_nothing(target) and target.position_share() > 0.0 {
      not target.keeping_rotation(target.rotation_share() > 0.0).has_fade()
    }
  }
}

// `played` is the last pose with the locked joints' keys played, and `pose` is the one after it.
proof fn locked_joints_play_their_keys(
  follower: Follower,
  request: Request,
  is_locked: [Bool],
  keyed: Pose,
  rig: Skeleton,
  played: Pose,
  pose: Pose,
) {
  spec skeleton = follower.skeleton
  spec trail = follower.trail
  spec speeds = trail.speeds(skeleton, follower.limit, keyed)

  require are_joints(request.locks, skeleton), skeleton.has_joints_of(request.pose)
  require locked_joints(skeleton, request.locks) returns _
  require identical(is_locked, locked_joints(skeleton, request.locks))
  require trail.keyed_from(skeleton, request.pose) returns _
  require identical(keyed, trail.keyed_from(skeleton, request.pose))
  require trail.speeds(skeleton, follower.limit, keyed) returns _
  require rig.is_locking(skeleton, is_locked), turns_only(is_locked, trail.pose, played)
  require locks_toward(rig, speeds, is_locked, trail.pose, trail.keyed else keyed, keyed)
  require if is_locked.has(true)
      and trail.next_locks(skeleton, speeds, is_locked, keyed) returns next {
    identical(rig, next.0.rig)
  }

  require rig.admitted(played) returns _
  require rig.allows(pose), speeds.allows(rig.admitted(played), pose)

  claim follower.keeps_speed_limit(request.pose, pose)
  claim follower.plays_locks(request.locks, request.pose, pose)

  prove every joint, angles in pose.angles {
    if is_locked[joint] {
      angles == rig.joints[joint].limits.low
    } else {
      identical(rig.admitted(played).angles[joint], trail.pose.angles[joint])
    }
  }

  // A whirl only ever widens the speed limit.
  prove every joint, last in trail.pose.angles {
    if is_step(last, keyed.angles[joint], follower.limit.turn) {
      is_step(last, keyed.angles[joint], speeds.turn_of(joint))
    }
  } by {
    a_wider_step(last, keyed.angles[joint], follower.limit.turn, speeds.turn_of(joint))
  }
}

proof fn a_wider_step(from: Vec3, to: Vec3, narrow: F64, wide: F64) {
  claim if 0.0 < narrow <= wide and from.is_finite() and is_step(from, to, narrow) {
    is_step(from, to, wide)
  }
}
