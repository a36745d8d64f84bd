// The ranks whose positions are met as a lock starts to close, and so have to stay met.

import ../rig/skeleton { Pose, Skeleton }
import ./stage { Stage, Stages, suit }

// A marker is on its goal if it's within this many spans, which is 0.7 mm on a human.
pub const on_goal = 6e-4

// Returns how far the ranks' position that's farthest from its goal is.
pub fn worst_miss(skeleton: Skeleton, stages: [Stage], ranks: [Int], pose: Pose) -> F64 {
  proved require suit(stages, skeleton) and skeleton.has_joints_of(pose)

  frames = skeleton.frames(pose)
  var worst = 0.0
  for stage in stages {
    if stage.is_for_rotations or not ranks.has(stage.rank) { continue }
    for aim in stage.aims { worst = max(worst, aim.miss(skeleton, frames).length()) }
  }

  worst
}

// Returns the ranks whose positions are all within `reach` spans of their goals.
pub fn ranks_within(skeleton: Skeleton, stages: [Stage], pose: Pose, reach: F64) -> List<Int> {
  proved require suit(stages, skeleton) and skeleton.has_joints_of(pose)

  ranks = stages.filter(stage => not stage.is_for_rotations).map(stage => stage.rank)
  ranks.filter(rank => worst_miss(skeleton, stages, [rank], pose) <= reach)
}

// Returns the stages of these ranks, and of any that outrank one.
pub fn down_to(stages: [Stage], ranks: [Int]) -> Stages {
  claim result.size <= stages.size
  claim every skeleton: Skeleton {
    if suit(stages, skeleton) { suit(result, skeleton) }
  }

  stages.filter(stage => ranks.any(rank => rank <= stage.rank))
}
