// A second body that follows just the shares of 1, and so is in the free pose.

import ../rig/geometry { Transform }
import ../rig/skeleton { Pose, Skeleton }
import ./leash { longest_change }
import ./speeds { SpeedLimit }
import ./stage { Stages, suit }
import ./tracking { Leeway, Trail }

// A body that moves fewer spans than this in a frame needn't be posed until something changes.
const settled_move = 1e-4

pub type FreeBody {
  trail: Trail,
  // Its joints' frames, before and after its latest step.
  pub readonly before: List<Transform>,
  pub readonly after: List<Transform>,
  has_settled: Bool = false,
}

pub spec fn FreeBody.is_for(self, skeleton: Skeleton) -> Bool {
  @trail.is_for(skeleton)
    and skeleton.allows(@trail.pose)
    and @before.size == skeleton.joints.size
    and @after.size == skeleton.joints.size
}

pub fn FreeBody.new(skeleton: Skeleton, trail: Trail) -> FreeBody {
  proved require trail.is_for(skeleton) and skeleton.allows(trail.pose)

  claim result.is_for(skeleton)

  frames = skeleton.frames(trail.pose)
  FreeBody { trail, before: frames, after: frames }
}

pub fn FreeBody.advance(
  edit self,
  skeleton: Skeleton,
  limit: SpeedLimit,
  stages: Stages,
  placement: Transform,
  keyed: Pose,
  is_locked: [Bool],
) {
  proved require @is_for(skeleton) and limit.is_positive()
  proved require suit(stages, skeleton) and skeleton.allows(keyed)
  proved require is_locked.size == skeleton.joints.size

  claim @is_for(skeleton)

  @before = @after
  Leeway { rig, speeds } = @trail.prepare(skeleton, limit, is_locked, keyed, none)
  if @has_settled and @trail.is_idle_in(stages, keyed) { return }

  @trail.advance(rig, speeds, stages, placement, keyed)
  @after = skeleton.frames(@trail.pose)
  @has_settled = longest_change(skeleton, @before, @after) < settled_move
}

pub fn FreeBody.is_brisk(self) -> Bool { @trail.is_brisk() }
