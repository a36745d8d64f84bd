// Why a marker stays where it is when only joints that don't carry it are turned.

part of marker

pub proof fn only_carriers_move(
  skeleton: Skeleton,
  markers: [Marker],
  carries: [Bool],
  pose: Pose,
  other: Pose,
) {
  spec frames = skeleton.frames(pose)
  spec other_frames = skeleton.frames(other)

  require skeleton.has_joints_of(pose), skeleton.has_joints_of(other)
  require are_on(markers, skeleton), are_carriers(carries, skeleton, markers)
  require identical(pose.shift, other.shift)
  require every joint, is_carrier in carries {
    if is_carrier { identical(pose.angles[joint], other.angles[joint]) }
  }

  claim every marker in markers {
    identical(marker.value(skeleton, frames), marker.value(skeleton, other_frames))
  }

  claim every index, joint in skeleton.joints {
    if is_carried(joint, carries) { identical(frames[index].at, other_frames[index].at) }
  }

  claim every joint, is_carrier in carries {
    if is_carrier { identical(frames[joint], other_frames[joint]) }
  }

  // From the root down, a carrier hangs from the same frame in both poses, and has the same angles.
  base = Transform { turn: Quat.identity(), at: pose.shift }
  prove every joint in 0..carries.size {
    if carries[joint] { identical(frames[joint], other_frames[joint]) }
  } by {
    prove skeleton.is_joined(joint, base, pose.angles, frames)

    // The prover finds this one by itself, but the argument needs both poses.
    prove skeleton.is_joined(joint, base, other.angles, other_frames)
  }
}
