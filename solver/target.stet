// Targets as the animator gives them, and as the solver sees them.

import ../rig/geometry { Transform, Vec3 }
import ../rig/skeleton { Skeleton }
import ./marker { Aim, Marker }

// Where a joint should be, in the world.
pub data Target { joint: Int, position: Vec3 }

// How far a joint ended up from its target.
pub data Shortfall { distance: F64 }

pub fn Target.shortfall(self, reached: Transform) -> Shortfall {
  // Unlike `length`, `hypot` doesn't overflow on a far target.
  gap = @position - reached.at
  Shortfall { distance: gap.x.hypot(gap.y).hypot(gap.z) }
}

// A target that's over this many times the character's reach away is aimed at as though it were
// that far, in the same direction. Any farther, and rounding would hide what the joints can gain.
const horizon = 1e4

pub fn Target.position_aim(self, skeleton: Skeleton, placement: Transform) -> Aim {
  (root, travel) = (skeleton.joints[0].offset, skeleton.travel)
  reach = skeleton.span + travel.low.abs().max(travel.high.abs()).max_abs_component()

  var away = @position - placement.transform_point(root)
  if away.max_abs_component() > horizon * reach {
    away = away / away.max_abs_component() * (horizon * reach)
  }

  goal = (root + placement.turn.inverse().rotate(away)) / skeleton.span
  Aim { marker: Marker { joint: @joint }, goal }
}
