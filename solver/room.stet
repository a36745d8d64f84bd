// A straight knee has no slope to tell it to bend, and a joint that's on its limit may have no way
// left to go. So a limb that will soon have to move makes room beforehand.

import ../rig/skeleton { Pose, Skeleton }
import ./bounds { Bounds }
import ./freedoms { Habit }

// The angles are drawn out of this share of their range at each end.
const room_share = 0.25

const room_weight = 20.0
const shift_weight = 500.0

// Returns the habit that draws the joints off their limits in the frame after `previous`, and keeps
// the root where it was. At a `share` of 1, they go up to `rate` of the way in that frame.
pub fn room_habit(
  skeleton: Skeleton,
  previous: Pose,
  joints: [Bool],
  rate: F64,
  share: F64,
) -> Habit {
  proved require skeleton.has_joints_of(previous)

  claim skeleton.has_joints_of(result.pose)

  roomy = Bounds.of(skeleton).narrowed(room_share).nearest(previous)
  Habit {
    pose: previous.plus_change(previous, roomy, rate * share),
    evenly: room_weight * share,
    on_shift: shift_weight * share,
    joints,
  }
}
