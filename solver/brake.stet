// As the placement moves under a pin, it's easiest for the root to shift. But if that runs out of
// travel at speed, a knee that's still straight can't bend fast enough to take over. So the root is
// braked before it gets there, and the pin's limb takes over by degrees.

import ../rig/geometry { Range }
import ../rig/skeleton { Pose, Skeleton }
import ./bounds { Bounds }
import ./descent { Objective, descend }
import ./freedoms { Habit }
import ./marker { Aim, are_for, carriers, max_slip, total_miss }
import ./room { room_habit }

// Braking sets in once the travel would run out in this many frames. A limb has no trouble taking
// over from a root that goes under `gentle_speed` spans a frame.
const frames_ahead = 12.0
const gentle_speed = 0.002

// The greatest share of the way that the limb goes in a frame, as it makes room.
const braking_rate = 0.3

// Returns the habit that brakes a root that has gone from `previous` to `pose`, if it needs one.
// The bounds are that frame's.
pub fn braking(
  skeleton: Skeleton,
  bounds: Bounds,
  pins: [Aim],
  previous: Pose,
  pose: Pose,
) -> Habit? {
  proved require are_for(pins, skeleton) and skeleton.has_joints_of(previous)
  proved require bounds.is_for(skeleton)

  claim if result is some(habit) { skeleton.has_joints_of(habit.pose) }

  step = pose.shift - previous.shift
  ahead = pose.shift + step * frames_ahead
  overrun = (ahead - skeleton.travel.nearest(ahead)).length() / (step.length() * frames_ahead)
  share = overrun * (step.length() / skeleton.span / gentle_speed - 1.0).clamp(0.0, 1.0)
  if not share > 0.0 or could_take_over(skeleton, bounds, pins, previous) { return none }

  joints = carriers(skeleton, pins.map(pin => pin.marker))
  room_habit(skeleton, previous, joints, braking_rate, share)
}

// Whether the limb could have kept to its pins by itself, even at twice the speed.
fn could_take_over(skeleton: Skeleton, bounds: Bounds, pins: [Aim], previous: Pose) -> Bool {
  proved require are_for(pins, skeleton) and skeleton.has_joints_of(previous)
  proved require bounds.is_for(skeleton)

  start = bounds.nearest(previous)
  halted = Bounds { ..bounds, shift: Range { low: start.shift, high: start.shift } }
  frames = skeleton.frames(previous)
  aims = pins.map(pin => Aim { ..pin, goal: pin.goal - pin.miss(skeleton, frames) })
  pose = descend(skeleton, halted, Objective { aims, holds: [] }, :firm, start)
  total_miss(aims, skeleton, skeleton.frames(pose)) <= max_slip
}
