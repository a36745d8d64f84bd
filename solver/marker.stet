// The solver sees every target as markers, which are vectors that move with a joint.

import ../rig/geometry { Transform, Vec3 }
import ../rig/skeleton { Skeleton }

// A joint's position in the character's frame, measured in spans.
pub data Marker { joint: Int }

pub fn Marker.value(self, skeleton: Skeleton, frames: [Transform]) -> Vec3 {
  frames[@joint].at / skeleton.span
}

// Returns the lowest joint whose angles move the marker, or none if only the root's shift does.
pub fn Marker.carrier(self, skeleton: Skeleton) -> Int? { skeleton.joints[@joint].parent }

// A marker, and where it should be.
pub data Aim { marker: Marker, goal: Vec3 }

pub fn Aim.miss(self, skeleton: Skeleton, frames: [Transform]) -> Vec3 {
  @marker.value(skeleton, frames) - @goal
}

// How far a lower rank may draw a marker from where it's held. That's 0.1 mm on a human. The usual
// slip is thousands of times less, and only nears this when the held limb is at full stretch.
pub const max_slip = 1e-4

pub fn are_held(holds: [Aim], skeleton: Skeleton, frames: [Transform]) -> Bool {
  holds.all(hold => hold.miss(skeleton, frames).length() <= max_slip)
}
