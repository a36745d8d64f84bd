// Chooses how fast closing locks are eased, by trying the next frame with the last one's targets. A
// haste is a share of the easing's usual speed.

import ./frame { outset_after, restraint_of }
import ./locks { LockRequest, LockStep }
import ./met { on_goal, worst_miss }
import ./pace { Pace }
import ./search { Outset, Style, search }
import ./stage { Stages, suit }

const hastes = [1.0, 0.5, 0.25, 0.125]

// If none of them keeps the targets, it waits while they gain this many spans a frame.
const least_gain = 3e-6

// After that it goes on at this one for as long as they're nearly kept.
const creep = 0.25

pub type Trial {
  request: read LockRequest,
  // The last frame's.
  pace: read Pace,
  stages: Stages,
  // The ranks that have to stay on their targets, and how far off they are now.
  ranks: [Int],
  miss: F64,
}
  claim @pace.is_for(@request.skeleton) and suit(@stages, @request.skeleton)
  claim @stages.size == @pace.stages.size

pub fn Trial.new(request: LockRequest, pace: Pace, ranks: [Int]) -> Trial {
  proved require pace.is_for(request.skeleton)

  stages = pace.last_stages()
  miss = worst_miss(request.skeleton, stages, ranks, request.pose)
  Trial { request, pace, stages, ranks, miss }
}

// Returns the greatest haste that costs the ranks nothing, or none if the body is stuck.
pub fn Trial.harmless_haste(self) -> F64? {
  for haste in hastes {
    if @miss_after(haste) <= max(@miss, on_goal) { return haste }
  }

  // A leashed body may need a few frames to get back to a target.
  if @miss_after(0.0) < @miss - least_gain { 0.0 } else { none }
}

// Returns the haste for a body that's stuck, and has no route to wait for.
pub fn Trial.forced_haste(self) -> F64 {
  if @miss < 2.0 * on_goal { creep } else { 1.0 }
}

// Returns how far off the ranks would be after a frame at that haste, if no target moved.
fn Trial.miss_after(self, haste: F64) -> F64 {
  LockStep { rig, played, .. } = @request.step(haste)

  // The last of their stages is for rotations, which can't change where a position gets to.
  count = @stages.find_last_where(stage => @ranks.has(stage.rank)) else return 0.0

  // No leash may be longer than the last, which is for relaxing.
  all = @pace.strides()
  longest = all[count]
  strides = all.map(stride => if stride < longest { stride } else { longest })
  roles = @pace.roles(rig, @request.keyed)
  restraint = restraint_of(rig, @request.speeds, played, strides, roles[..count])
  Outset { bounds, start, restarts } = outset_after(played, rig, @request.speeds)
  pose = search(rig, bounds, @stages[..count], start, Style { restarts, restraint })
  worst_miss(rig, @stages, @ranks, pose)
}
