// Solves each frame from the one before, so that limbs move smoothly.

import ../rig/skeleton { Pose, Skeleton }
import ./bounds { Bounds, SpeedLimit }
import ./freedoms { Freedoms, Habit }
import ./search { Stages, Style, keyed_habit, keyed_weight, search }

// A joint only turns at the speed limit if a radian would gain this many spans. Otherwise a body at
// full stretch would thrash about for the last hair's breadth.
const full_speed_leverage = 0.015

// With more drag than this, an arm that's nearly straight would be slow to start bending.
const max_drag = 0.1

// A limb that has been drawn this far from the keyed pose, in radians, starts back at about the
// speed limit, and slows as it gets nearer. Loose joints get a little more delay of their own, or
// an elbow could whip around to spare the spine.
const full_speed_gap = 1.2
const loose_joint_gap = 0.1

// What one frame leaves for the next. Its poses are within the skeleton's limits.
pub data Trail { pose: Pose, keyed: Pose? = none }

// Moves on by one frame.
pub fn Trail.advance(
  edit self,
  skeleton: Skeleton,
  limit: SpeedLimit,
  stages: Stages,
  keyed: Pose,
) {
  drag = Habit { pose: @pose, evenly: min(full_speed_leverage / limit.turn, max_drag) }

  // Only the solver's own corrections are eased, so the keyed animation keeps its timing.
  ease = Habit {
    pose: @pose.plus_change(@keyed else keyed, keyed),
    by_stiffness: keyed_weight * full_speed_gap / limit.turn,
    evenly: keyed_weight * loose_joint_gap / limit.turn,
  }

  // Joints that move no marker have nothing to solve, and go straight for the keyed pose.
  freedoms = Freedoms(skeleton, stages.flat_map(aims => aims.map(aim => aim.marker)))
  start = freedoms.with_rows_from(keyed, @pose)

  style = Style { restarts: 1, drag, relaxing: [keyed_habit(keyed), ease] }
  @pose = search(skeleton, Bounds.of(skeleton).around(@pose, limit), stages, start, style)
  @keyed = keyed
}
