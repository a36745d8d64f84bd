// Takes what's proved of a search's stages, and says it of a request's targets.

part of posing

proof fn kept_stages_serve_ranks(skeleton: Skeleton, request: Request, pose: Pose) {
  spec stages = stages_of(request.targets, skeleton, request.placement)
  spec outset = Outset.afresh(skeleton, request.pose, thorough_restarts)

  require skeleton.has_joints_of(request.pose)
  require stages_of(request.targets, skeleton, request.placement) returns _
  require every count in 1..=stages.size {
    outset.is_kept_by(pose, skeleton, turns_of(stages, none)[..count])
  }

  claim serves_ranks(skeleton, request, pose)

  prove every target in request.targets {
    if turns_without_lower(skeleton, request, target.rank) returns turns {
      target.is_served(pose, skeleton, outset, turns)
    }
  } by {
    if turns_without_lower(skeleton, request, target.rank) returns turns {
      lower_ranks_come_last(request.targets, target, skeleton, request.placement)
      prove identical(turns, turns_of(stages, none)[..turns.size])
      prove identical(turns[..turns.size - 1], turns_of(stages, none)[..turns.size - 1])
    }
  }
}

proof fn followed_stages_serve_ranks(
  follower: Follower,
  request: Request,
  outlook: Outlook,
  pose: Pose,
) {
  spec trail = outlook.trail
  spec skeleton = follower.skeleton
  spec limit = follower.limit
  spec stages = stages_of(outlook.asked, skeleton, request.placement)
  spec outset = outset_after(trail.pose, skeleton, limit)
  spec goes_around = trail.goes_around(stages)
  spec keyed = trail.keyed_from(skeleton, request.pose)

  require outlook.is_for(skeleton), skeleton.has_joints_of(request.pose)
  require stages_of(outlook.asked, skeleton, request.placement) returns _
  require every count in 1..=stages.size {
    if every stage in stages[..count] { trail.spares(stage.rank, stages) } {
      trail.keeps_stages(pose, skeleton, limit, stages, request.placement, keyed, count)
    }
  }

  claim follower.serves_ranks(request, outlook, pose)

  prove every target in outlook.asked {
    if trail.spares(target.rank, stages) {
      if follower.turns_without_lower(request, outlook, target.rank, goes_around) returns turns {
        target.is_served(pose, skeleton, outset, turns)
      }
    }
  } by {
    if follower.turns_without_lower(request, outlook, target.rank, goes_around) returns turns {
      lower_ranks_come_last(outlook.asked, target, skeleton, request.placement)
      prove every stage in stages[..turns.size] { trail.spares(stage.rank, stages) }

      // The first stages have the same turns, whether they're cut from the targets or the stages.
      prove identical(
        turns,
        trail.turns(skeleton, limit, stages[..turns.size], request.placement, keyed, goes_around),
      )
      prove trail.keeps_stages(pose, skeleton, limit, stages, request.placement, keyed, turns.size)
      prove outset.is_kept_by(pose, skeleton, turns)
      prove outset.is_kept_by(pose, skeleton, turns[..turns.size - 1])
    }
  }
}

proof fn shares_follow_weights(targets: [Target], asked: [Target]) {
  require in_play(targets) returns _
  require are_asked(asked, in_play(targets))

  claim is_asked_of(targets, asked)

  kept = targets.filter(target => (target.weight else 1.0) > 0.0)
  prove every index, target in kept { asks_as_given(target, asked[index]) } by {
    a_share_follows_its_weights(target, asked[index])
  }
}

proof fn a_share_follows_its_weights(target: Target, asked: Target) {
  require is_asked(asked, target.keeping_rotation(target.rotation_share() > 0.0))

  claim asks_as_given(target, asked)
}

proof fn whole_weights_have_no_fade(targets: [Target]) {
  require in_play(targets) returns _

  claim if every target in targets { is_all_or_nothing(target) } {
    not in_play(targets).any(target => target.has_fade())
  }

  prove every target in targets {
    if is_all_or_nothing(target) and target.position_share() > 0.0 {
      not target.keeping_rotation(target.rotation_share() > 0.0).has_fade()
    }
  }
}
