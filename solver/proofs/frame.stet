// Why turning the idle joints costs no stage its place, and why a longer stride is kept too.

part of frame

spec fn have_same_markers(aims: [Aim], skeleton: Skeleton, pose: Pose, other: Pose) -> Bool {
  require skeleton.has_joints_of(pose), skeleton.has_joints_of(other), are_for(aims, skeleton)

  (frames, other_frames) = (skeleton.frames(pose), skeleton.frames(other))
  every aim in aims {
    identical(aim.marker.value(skeleton, frames), aim.marker.value(skeleton, other_frames))
  }
}

spec fn Frame.has_rounds_of(self, stages: Stages, previous: Pose, count: Int) -> Bool {
  require @skeleton.has_joints_of(previous), stages.size == @stages.size, 0 <= count <= stages.size

  restraint = restraint_of(@skeleton, @speeds, previous, @strides, @roles)
  identical(rounds_of(stages, restraint)[..count], rounds_of(@stages, restraint)[..count])
}

proof fn idle_joints_keep_a_stage(
  frame: Frame,
  stages: Stages,
  previous: Pose,
  solved: Pose,
  pose: Pose,
  count: Int,
) {
  spec skeleton = frame.skeleton
  spec outset = outset_after(previous, skeleton, frame.speeds)
  spec rounds =
    rounds_of(stages, restraint_of(skeleton, frame.speeds, previous, frame.strides, frame.roles))

  require skeleton.has_joints_of(previous),
    skeleton.has_joints_of(solved),
    skeleton.has_joints_of(pose)
  require stages.size == frame.stages.size, 1 <= count <= stages.size
  require identical(stages[..count], frame.stages[..count])
  require outset.is_kept_by(solved, skeleton, rounds[..count])
  require have_same_markers(frame.stages[count - 1].aims, skeleton, solved, pose)

  claim frame.keeps_stage(previous, pose, count)

  prove frame.has_rounds_of(stages, previous, count)
  prove identical(rounds[..count][count - 1].aims, frame.stages[count - 1].aims)
  prove outset.is_kept_by(pose, skeleton, rounds[..count])
}

pub proof fn a_longer_stride_is_kept(frame: Frame, before: Pose, after: Pose, stride: F64) {
  require frame.skeleton.has_joints_of(before), frame.skeleton.has_joints_of(after)
  require frame.keeps_stride(before, after), longest_stride(frame.strides, frame.roles) <= stride

  claim is_stride(frame.skeleton, frame.stages, frame.keyed, before, after, stride)
}
