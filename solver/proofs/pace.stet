// What's proved of the strides.

part of pace

pub proof fn lower_ranks_change_no_stride(
  last: Pace,
  skeleton: Skeleton,
  stages: Stages,
  placement: Transform,
  pose: Pose,
  all: Pace,
  all_strides: [F64],
  first: Pace,
  first_strides: [F64],
) {
  spec count = first.stages.size

  require suit(stages, skeleton),
    skeleton.has_joints_of(pose),
    count <= stages.size <= Size.max_items()
  require last.leads_to(all, skeleton, stages, placement, pose), all.has_strides(all_strides)
  require last.leads_to(first, skeleton, stages[..count], placement, pose),
    first.has_strides(first_strides)

  claim identical(first.stages, all.stages[..count])
  claim every index in 0..count { identical(first_strides[index], all_strides[index]) }
}
