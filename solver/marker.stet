// The solver sees every target as markers, which are vectors that move with a joint.

import ../rig/geometry { Transform, Vec3 }
import ../rig/skeleton { Skeleton }

// A joint's position in the character's frame, measured in spans.
pub data Marker { joint: Int }

pub fn Marker.value(self, skeleton: Skeleton, frames: [Transform]) -> Vec3 {
  frames[@joint].at / skeleton.span
}

// Returns the lowest joint whose angles move the marker, or none if only the root's shift does.
pub fn Marker.carrier(self, skeleton: Skeleton) -> Int? { skeleton.joints[@joint].parent }

// A marker, and where it should be.
pub data Aim { marker: Marker, goal: Vec3 }

pub fn Aim.miss(self, skeleton: Skeleton, frames: [Transform]) -> Vec3 {
  @marker.value(skeleton, frames) - @goal
}
