// Turns targets that have weights into what they ask for. The search only sees that.

import ../rig/geometry { Transform }
import ../rig/skeleton { Pose, Skeleton }
import ./search { search_afresh, thorough_restarts }
import ./target { Target, have_joints, stages_of }

// Returns the targets without any position or rotation whose share is 0.
pub fn in_play(targets: [Target]) -> List<Target> {
  claim every skeleton: Skeleton {
    if have_joints(targets, skeleton) { have_joints(result, skeleton) }
  }

  targets
    .filter(target => target.position_share() > 0.0)
    .map(target => target.keeping_rotation(target.rotation_share() > 0.0))
}

// Returns just the positions and rotations whose share is 1, which make the free pose.
pub fn in_full(targets: [Target]) -> List<Target> {
  claim every skeleton: Skeleton {
    if have_joints(targets, skeleton) { have_joints(result, skeleton) }
  }

  targets
    .filter(target => target.position_share() == 1.0)
    .map(target => target.keeping_rotation(target.rotation_share() == 1.0))
}

// Whether each is for its target's joint and rank, and has any position or rotation whose share
// is 1.
pub spec fn are_asked(asked: [Target], targets: [Target]) -> Bool {
  asked.size == targets.size and every index, target in targets { is_asked(asked[index], target) }
}

pub spec fn is_asked(asked: Target, target: Target) -> Bool {
  asked.joint == target.joint
    and asked.rank == target.rank
    and (asked.rotation is none) == (target.rotation is none)
    and (if target.position_share() == 1.0 { identical(asked.position, target.position) })
    and if target.rotation_share() == 1.0 { identical(asked.rotation, target.rotation) }
}

// Returns what the targets ask for in a frame that stands alone.
pub fn asked_alone(
  skeleton: Skeleton,
  targets: [Target],
  placement: Transform,
  keyed: Pose,
) -> List<Target> {
  proved require have_joints(targets, skeleton) and skeleton.has_joints_of(keyed)

  claim have_joints(result, skeleton) and are_asked(result, in_play(targets))

  playing = in_play(targets)
  if not playing.any(target => target.has_fade()) { return playing }

  stages = stages_of(in_full(playing), skeleton, placement)
  free = skeleton.frames(search_afresh(skeleton, stages, keyed, thorough_restarts))
  playing.map(target => target.asked_from(placement.times(free[target.joint])))
}
