// The terms of the claims about a trail.

part of tracking

pub spec fn Trail.has_nothing_to_play(self, is_locked: [Bool], keyed: Pose) -> Bool {
  @keyed is some(last) and have_nothing_to_play(@pose, @locks, last, is_locked, keyed)
}

// Whether it has all of the other's that a lock goes by.
pub spec fn Trail.has_past_of(self, other: Trail) -> Bool {
  identical(@pose, other.pose) and identical(@keyed, other.keyed) and identical(@locks, other.locks)
}

pub spec fn Trail.has_pace_of(self, other: Trail) -> Bool { identical(@pace, other.pace) }

// Whether the next frame's detour or route, if it has one, is only for a rank below this one.
pub spec fn Trail.spares(self, rank: Int, stages: [Stage]) -> Bool {
  (if @detour is some(detour) { detour.release.spares(rank, stages) })
    and if @plan.route is some(route) { route.release.spares(rank, stages) }
}

// Whether a limb is swinging around in the next frame, which then has no leash.
pub spec fn Trail.goes_around(self, stages: Stages) -> Bool {
  @detour is some(detour) and detour.goes_around and detour.release.is_needed(stages)
}

// Whether nothing has lately moved over `speed` spans in a frame.
pub spec fn Trail.is_calm(self, speed: F64) -> Bool { @pace.is_under(speed) }

pub spec fn Trail.has_no_past(self) -> Bool {
  @keyed is none
    and @pace.stages.size == 0
    and @is_calm(0.0)
    and @detour is none
    and @plan.route is none
    and @locks.is_empty()
}

// Whether it's calm, the next frame's goals and keyed pose move no more than `speed`, and no limb
// is swinging around.
pub spec fn Trail.is_steady(
  self,
  speed: F64,
  skeleton: Skeleton,
  stages: Stages,
  keyed: Pose,
) -> Bool {
  require @is_for(skeleton), suit(stages, skeleton), skeleton.has_joints_of(keyed)

  not @goes_around(stages)
    and @pace.is_steady(speed, skeleton, stages, @pose)
    and keyed_pace(skeleton, stages, @keyed else keyed, keyed) <= speed
}

// Returns how far a joint may move in a steady frame. That's twice as far if the placement moves.
pub spec fn Trail.steady_stride(self, speed: F64, placement: Transform) -> F64 {
  if @pace.placement is some(last) and last != placement {
    2.0 * (6.0 * speed)
  } else {
    6.0 * speed
  }
}

// Whether the next frame's goals, placement and keyed pose will be compared with these.
pub spec fn Trail.remembers(self, stages: Stages, placement: Transform, keyed: Pose) -> Bool {
  identical(@keyed, some(keyed))
    and identical(@pace.placement, some(placement))
    and @pace.stages.size == stages.size
    and every index, stage in stages { identical(@pace.stages[index].stage, stage) }
}

// Returns the rounds that the next frame would have with just these stages, for claims to compare.
pub fn Trail.rounds(
  self,
  skeleton: Skeleton,
  speeds: Speeds,
  stages: Stages,
  placement: Transform,
  keyed: Pose,
  goes_around: Bool,
) -> List<Round> {
  proved require @is_for(skeleton) and suit(stages, skeleton) and skeleton.has_joints_of(keyed)

  pace = @pace.next(skeleton, stages, placement, @pose, @pose, @pose)
  strides = if goes_around { unlimited(pace.strides()) } else { pace.strides() }
  rounds_of(stages, restraint_of(skeleton, speeds, @pose, strides, pace.roles(skeleton, keyed)))
}

// Whether the pose has the markers of each of the first stages where the next frame would put
// them with no later stages.
pub spec fn Trail.keeps_stages(
  self,
  pose: Pose,
  skeleton: Skeleton,
  speeds: Speeds,
  stages: Stages,
  placement: Transform,
  keyed: Pose,
  count: Int,
) -> Bool {
  require @is_for(skeleton),
    speeds.limit.is_positive(),
    suit(stages, skeleton),
    0 <= count <= stages.size
  require skeleton.has_joints_of(keyed)

  if @rounds(
    skeleton,
    speeds,
    stages[..count],
    placement,
    keyed,
    @goes_around(stages),
  ) returns rounds {
    outset = outset_after(@pose, skeleton, speeds)
    every first in 1..=count { outset.is_kept_by(pose, skeleton, rounds[..first]) }
  }
}
