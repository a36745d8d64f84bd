// Slows a lock's easing down where it would knock a limb off its target, or has it wait for a
// route. This goes by the last frame's targets, so the next frame's have no say in its locked
// joints.

part of tracking

// Nothing is waited for once the easing might no longer be over in 400 frames. The frames that it
// has left are only an estimate, since they depend on how the limbs are posed.
const deadline = 380
const caution = 1.5

// A rank counts as met if its positions are within this many spans, which is 18 mm on a human.
const met_within = 0.015

// The shares of its usual speed that the easing is tried at.
const hastes = [1.0, 0.5, 0.25, 0.125]

// If none of them keeps the targets, it waits while they gain this many spans a frame.
const least_gain = 3e-6

// After that it goes on at this one for as long as they're nearly kept.
const creep = 0.25

// Planning takes as long as many frames do.
const frames_between_plans = 40

type FrameCount = Int where 0 <= it <= deadline

// What's remembered while locks are closing.
type Wait {
  frames: FrameCount = 0,
  // The locks that were last planned for, and the ranks that they leave in reach.
  is_locked: List<Bool> = [],
  ranks: List<Int> = [],
  next_plan: Int = 0,
  route: Route? = none,
}

// How the locks are eased in one frame.
pub type Easing {
  // The share of its usual speed.
  pub readonly haste: F64 = 1.0,
  wait: Wait = Wait {},
}

pub spec fn Easing.is_for(self, skeleton: Skeleton) -> Bool {
  if @wait.route is some(route) { route.is_for(skeleton) }
}

pub fn Trail.easing(
  self,
  skeleton: Skeleton,
  speeds: Speeds,
  is_locked: [Bool],
  keyed: Pose,
) -> Easing {
  proved require @is_for(skeleton) and skeleton.allows(@pose) and speeds.limit.is_positive()
  proved require is_locked.size == skeleton.joints.size and skeleton.allows(keyed)

  claim result.is_for(skeleton)

  if not is_closing(@pose, @locks, @keyed else keyed, is_locked) { return Easing {} }

  var easing = Easing { wait: Wait { ..@wait, frames: min(@wait.frames + 1, deadline) } }

  frames_left = @locking(skeleton, speeds, is_locked, keyed, 1.0).frames_left(is_locked, keyed)
  has_time = F64(easing.wait.frames) + caution * frames_left <= F64(deadline)
  stages = @pace.stages.map(last => last.stage)
  met = ranks_within(skeleton, stages, @pose, met_within)
  if not has_time or met.is_empty() { return easing }

  closing = Closing(skeleton, is_locked, @pose, keyed, stages, frames_left)
  if easing.wait.is_locked != is_locked and easing.may_plan() {
    easing.adopt(closing.plan(met, false, easing.wait.frames), is_locked)
  }

  ranks = met.filter(rank => easing.wait.ranks.has(rank))
  if ranks.is_empty() { return easing }
  if easing.wait.route is some(route) and route.is_setting_out() {
    return Easing { ..easing, haste: 0.0 }
  }

  miss = worst_miss(skeleton, stages, ranks, @pose)
  for haste in hastes {
    locking = @locking(skeleton, speeds, is_locked, keyed, haste)
    if @miss_after(locking, speeds, keyed, ranks) <= max(miss, on_goal) {
      return Easing { ..easing, haste }
    }
  }

  // A leashed body may need a few frames to get back to a target.
  halted = @locking(skeleton, speeds, is_locked, keyed, 0.0)
  if @miss_after(halted, speeds, keyed, ranks) < miss - least_gain {
    return Easing { ..easing, haste: 0.0 }
  }

  if not easing.is_gliding() and easing.may_plan() {
    easing.adopt(closing.plan(met, true, easing.wait.frames), is_locked)
  }

  haste = if easing.is_gliding() { 0.0 } else if miss < 2.0 * on_goal { creep } else { 1.0 }
  Easing { ..easing, haste }
}

fn Easing.is_gliding(self) -> Bool { @wait.route is some(route) and not route.has_arrived() }

fn Easing.may_plan(self) -> Bool { @wait.frames >= @wait.next_plan }

// A rehearsal can be wrong, so a first plan that has no route may be made over at any time.
fn Easing.adopt(edit self, take plan: Plan, is_locked: [Bool]) {
  claim every skeleton: Skeleton {
    if (old self).is_for(skeleton) and (if plan.route is some(route) { route.is_for(skeleton) }) {
      @is_for(skeleton)
    }
  }

  is_open = @wait.is_locked.is_empty() and plan.route is none
  next_plan = @wait.frames + (if is_open { 0 } else { frames_between_plans })
  @wait = Wait { ..@wait, is_locked, ranks: plan.ranks, next_plan }
  if plan.route is some(route) { @wait.route = route }
}

// Returns how far off the ranks would be after a frame with those locks, if no target moved.
fn Trail.miss_after(self, locking: Locking, speeds: Speeds, keyed: Pose, ranks: [Int]) -> F64 {
  proved require @is_for(locking.rig) and speeds.limit.is_positive()
  proved require locking.rig.has_joints_of(locking.played) and locking.rig.has_joints_of(keyed)

  Locking { rig, played, .. } = locking
  stages = @pace.stages.map(last => last.stage)

  // The last of their stages is for rotations, which can't change where a position gets to.
  count = stages.find_last_where(stage => ranks.has(stage.rank)) else return 0.0

  // No leash may be longer than the last, which is for relaxing.
  all = @pace.strides()
  strides = all.map(stride => if stride < all[count] { stride } else { all[count] })
  restraint = restraint_of(rig, speeds, played, strides, @pace.roles(rig, keyed)[..count])
  Outset { bounds, start, restarts } = outset_after(played, rig, speeds)
  pose = search(rig, bounds, stages[..count], start, Style { restarts, restraint })
  worst_miss(rig, stages, ranks, pose)
}
