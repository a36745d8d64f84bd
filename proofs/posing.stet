// Takes what's proved of a search's stages, and says it of a request's targets.

part of posing

proof fn kept_stages_serve_ranks(skeleton: Skeleton, request: Request, pose: Pose) {
  spec stages = stages_of(request.targets, skeleton, request.placement)
  spec outset = Outset.afresh(skeleton, request.pose, thorough_restarts)

  require skeleton.has_joints_of(request.pose)
  require stages_of(request.targets, skeleton, request.placement) returns _
  require every count in 1..=stages.size {
    outset.is_kept_by(pose, skeleton, turns_of(stages, none)[..count])
  }

  claim serves_ranks(skeleton, request, pose)

  prove every target in request.targets {
    if turns_without_lower(skeleton, request, target.rank) returns turns {
      target.is_served(pose, skeleton, outset, turns)
    }
  } by {
    if turns_without_lower(skeleton, request, target.rank) returns turns {
      lower_ranks_come_last(request.targets, target, skeleton, request.placement)
      prove identical(turns, turns_of(stages, none)[..turns.size])
      prove identical(turns[..turns.size - 1], turns_of(stages, none)[..turns.size - 1])
    }
  }
}

proof fn followed_stages_serve_ranks(follower: Follower, request: Request, pose: Pose) {
  spec trail = follower.trail
  spec skeleton = follower.skeleton
  spec limit = follower.limit
  spec stages = stages_of(request.targets, skeleton, request.placement)
  spec outset = outset_after(trail.pose, skeleton, limit)
  spec goes_around = trail.goes_around(stages)
  spec keyed = trail.keyed_from(skeleton, request.pose)

  require have_joints(request.targets, skeleton), skeleton.has_joints_of(request.pose)
  require stages_of(request.targets, skeleton, request.placement) returns _
  require every count in 1..=stages.size {
    if every stage in stages[..count] { trail.spares(stage.rank, stages) } {
      trail.keeps_stages(pose, skeleton, limit, stages, request.placement, keyed, count)
    }
  }

  claim follower.serves_ranks(request, pose)

  prove every target in request.targets {
    if trail.spares(target.rank, stages) {
      if follower.turns_without_lower(request, target.rank, goes_around) returns turns {
        target.is_served(pose, skeleton, outset, turns)
      }
    }
  } by {
    if follower.turns_without_lower(request, target.rank, goes_around) returns turns {
      lower_ranks_come_last(request.targets, target, skeleton, request.placement)
      prove every stage in stages[..turns.size] { trail.spares(stage.rank, stages) }

      // The first stages have the same turns, whether they're cut from the targets or the stages.
      prove identical(
        turns,
        trail.turns(skeleton, limit, stages[..turns.size], request.placement, keyed, goes_around),
      )
      prove trail.keeps_stages(pose, skeleton, limit, stages, request.placement, keyed, turns.size)
      prove outset.is_kept_by(pose, skeleton, turns)
      prove outset.is_kept_by(pose, skeleton, turns[..turns.size - 1])
    }
  }
}
