// Slows a lock's easing down where it would knock a held target off. This goes by the last frame's
// targets, so the next frame's have no say in its locked joints.

part of tracking

// Nothing is waited for once the easing might no longer be over in 400 frames. The frames that it
// has left are only an estimate, since they depend on how the limbs are held.
const deadline = 380
const caution = 1.5

// A rank counts as held if its positions are within this many spans, which is 18 mm on a human.
const held_within = 0.015

// The shares of its usual speed that the easing is tried at.
const hastes = [1.0, 0.5, 0.25, 0.125]

// If none of them keeps the targets, it goes on at this one for as long as they're nearly kept.
const creep = 0.25

const frames_between_plans = 40

type FrameCount = Int where 0 <= it <= deadline

// What's remembered while locks are closing.
type Wait {
  frames: FrameCount = 0,
  // The locks that were last planned for, and the ranks that they leave in reach.
  is_locked: List<Bool> = [],
  ranks: List<Int> = [],
  next_plan: Int = 0,
}

// How the locks are eased in one frame.
pub type Easing {
  // The share of its usual speed.
  pub readonly haste: F64 = 1.0,
  wait: Wait = Wait {},
}

pub fn Trail.easing(
  self,
  skeleton: Skeleton,
  limit: SpeedLimit,
  is_locked: [Bool],
  keyed: Pose,
) -> Easing {
  proved require @is_for(skeleton) and skeleton.allows(@pose) and limit.is_positive()
  proved require is_locked.size == skeleton.joints.size and skeleton.allows(keyed)

  if not is_closing(@pose, @locks, @keyed else keyed, is_locked) { return Easing {} }

  var wait = Wait { ..@wait, frames: min(@wait.frames + 1, deadline) }
  frames_left = @locking(skeleton, limit, is_locked, keyed, 1.0).frames_left(is_locked, keyed)
  if not F64(wait.frames) + caution * frames_left <= F64(deadline) { return Easing { wait } }

  stages = @pace.stages.map(last => last.stage)
  held = ranks_within(skeleton, stages, @pose, held_within)
  if held.is_empty() { return Easing { wait } }

  if wait.is_locked != is_locked and wait.frames >= wait.next_plan {
    rig = skeleton.locked_at(is_locked, keyed)
    ranks =
      ranks_within(skeleton, stages, search_afresh(rig, stages, keyed, thorough_restarts), on_goal)
    wait = Wait { ..wait, is_locked, ranks, next_plan: wait.frames + frames_between_plans }
  }

  ranks = held.filter(rank => wait.ranks.has(rank))
  miss = worst_miss(skeleton, stages, ranks, @pose)
  for haste in hastes {
    locking = @locking(skeleton, limit, is_locked, keyed, haste)
    if @miss_after(locking, limit, keyed, ranks) <= max(miss, on_goal) {
      return Easing { haste, wait }
    }
  }

  Easing { haste: if miss < 2.0 * on_goal { creep } else { 1.0 }, wait }
}

// Returns how far off the ranks would be after a frame with those locks, if no target moved.
fn Trail.miss_after(self, locking: Locking, limit: SpeedLimit, keyed: Pose, ranks: [Int]) -> F64 {
  proved require @is_for(locking.rig) and limit.is_positive()
  proved require locking.rig.has_joints_of(locking.played) and locking.rig.has_joints_of(keyed)

  Locking { rig, played, .. } = locking
  stages = @pace.stages.map(last => last.stage)

  // The last of their stages is for rotations, which can't change where a position gets to.
  count = stages.find_last_where(stage => ranks.has(stage.rank)) else return 0.0
  restraint = restraint_of(rig, limit, played, @pace.strides(), @pace.roles(rig, keyed)[..count])
  Outset { bounds, start, restarts } = outset_after(played, rig, limit)
  pose = search(rig, bounds, stages[..count], start, Style { restarts, restraint })
  worst_miss(rig, stages, ranks, pose)
}
