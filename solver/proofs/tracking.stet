// Why a frame's first stages have the same rounds with and without the later ones.

part of tracking

proof fn a_frame_keeps_its_stages(
  trail: Trail,
  pace: Pace,
  frame: Frame,
  placement: Transform,
  pose: Pose,
  count: Int,
) {
  spec skeleton = frame.skeleton
  spec speeds = frame.speeds
  spec stages = frame.stages
  spec keyed = frame.keyed
  spec taken = frame.as_taken(trail.goes_around(stages))
  spec all =
    rounds_of(stages, restraint_of(skeleton, speeds, trail.pose, taken.strides, frame.roles))

  require trail.is_for(skeleton), pace.is_for(skeleton), 1 <= count <= stages.size
  require stages.size <= Size.max_items(), frame.strides.size <= Size.max_items()
  require trail.pace.leads_to(pace, skeleton, stages, placement, trail.pose)
  require pace.has_strides(frame.strides), pace.has_roles(frame.roles, skeleton, keyed)
  require every first in 1..=count { taken.keeps_stage(trail.pose, pose, first) }

  claim trail.keeps_stages(pose, skeleton, speeds, stages, placement, keyed, count)

  if trail.rounds(
    skeleton,
    speeds,
    stages[..count],
    placement,
    keyed,
    trail.goes_around(stages),
  ) returns rounds {
    first =
      trail.pace.next(skeleton, stages[..count], placement, trail.pose, trail.pose, trail.pose)
    lower_ranks_change_no_stride(
      trail.pace,
      skeleton,
      stages,
      placement,
      trail.pose,
      pace,
      frame.strides,
      first,
      first.strides(),
    )
    prove identical(rounds, all[..count])
  }
}
