// Targets as the animator gives them, and as the solver sees them.

import ../rig/geometry { Axis, Quat, Transform, Vec3 }
import ../rig/skeleton { Skeleton }
import ./marker { Aim, Marker }
import ./stage { Stage, Stages, suit }

// Where a joint should be, in the world.
pub data Target {
  joint: Int,
  position: Vec3,
  // Which way the joint should face, as for a foot that's flat on the floor. It gives way to the
  // positions of its own rank.
  rotation: Quat? = none,
  // A target with a greater rank wins. Targets of equal rank share their shortfall.
  rank: Int = 0,
}

pub spec fn have_joints(targets: [Target], skeleton: Skeleton) -> Bool {
  every target in targets { 0 <= target.joint < skeleton.joints.size }
}

// How far a joint ended up from its target.
pub data Shortfall {
  distance: F64,
  // In radians. It's 0 for a target that has no rotation.
  angle: F64,
}

pub fn Target.shortfall(self, reached: Transform) -> Shortfall {
  // Unlike `length`, `hypot` doesn't overflow on a far target.
  gap = @position - reached.at
  angle =
    @rotation.map(wanted => wanted.inverse().times(reached.turn).to_rotation_vector().length())
  Shortfall { distance: gap.x.hypot(gap.y).hypot(gap.z), angle: angle else 0.0 }
}

// Returns a stage for each rank's positions, followed by one for its rotations.
pub fn stages_of(targets: [Target], skeleton: Skeleton, placement: Transform) -> Stages {
  claim if have_joints(targets, skeleton) { suit(result, skeleton) }

  var ranks = targets.map(target => target.rank).sorted(), stages = List<Stage>()
  ranks.dedup()
  for rank in reverse ranks {
    invariant if have_joints(targets, skeleton) { suit(stages, skeleton) }

    equals = targets.filter(target => target.rank == rank)
    positions = equals.map(target => target.position_aim(skeleton, placement))
    stages.push(Stage { rank, is_for_rotations: false, aims: positions })
    rotations = equals.flat_map(target => target.rotation_aims(placement))
    if not rotations.is_empty() {
      stages.push(Stage { rank, is_for_rotations: true, aims: rotations })
    }
  }

  stages
}

// A target that's over this many times the character's reach away is aimed at as though it were
// that far, in the same direction. Any farther, and rounding would hide what the joints can gain.
const horizon = 1e4

fn Target.position_aim(self, skeleton: Skeleton, placement: Transform) -> Aim {
  claim result.marker == Marker { joint: @joint }

  (root, travel) = (skeleton.joints[0].offset, skeleton.travel)
  reach = skeleton.span + travel.low.abs().max(travel.high.abs()).max_abs_component()

  var away = @position - placement.transform_point(root)
  if away.max_abs_component() > horizon * reach {
    away = away / away.max_abs_component() * (horizon * reach)
  }

  goal = (root + placement.turn.inverse().rotate(away)) / skeleton.span
  Aim { marker: Marker { joint: @joint }, goal }
}

fn Target.rotation_aims(self, placement: Transform) -> List<Aim> {
  claim every aim in result { aim.marker.joint == @joint }

  turn = placement.turn.inverse().times(@rotation else return [])
  Axis.all.map(axis => Aim {
    marker: Marker { joint: @joint, axis },
    goal: turn.rotate(axis.times(1.0)),
  })
}
