// Targets as the animator gives them, and as the solver sees them.

part proofs/target

import ../rig/geometry { Axis, Quat, Transform, Vec3, partly_moved, partly_turned }
import ../rig/skeleton { Pose, Skeleton }
import ./marker { Aim, Marker, are_for }
import ./search { Outset, Round }
import ./stage { Share, Stage, Stages, suit }

// Where a joint should be, in the world.
pub data Target {
  joint: Int,
  position: Vec3,
  // Which way the joint should face, as for a foot that's flat on the floor. It gives way to the
  // positions of its own rank.
  rotation: Quat? = none,
  // A target with a greater rank wins. Targets of equal rank share their shortfall.
  rank: Int = 0,
  // From 0 to 1: how much of the way to the target the joint goes, from where it would be without
  // it. None counts as 1, so a C struct that's filled with zeros has its full weight.
  weight: F64? = none,
  // The same for the rotation alone, whose share is the two weights multiplied.
  rotation_weight: F64? = none,
}

pub spec fn have_joints(targets: [Target], skeleton: Skeleton) -> Bool {
  every target in targets { 0 <= target.joint < skeleton.joints.size }
}

pub fn Target.position_share(self) -> F64 { @weight else 1.0 }

// A target that has no rotation has no share of one.
pub fn Target.rotation_share(self) -> F64 {
  if @rotation is none { 0.0 } else { @position_share() * (@rotation_weight else 1.0) }
}

pub fn is_fading(share: F64) -> Bool { 0.0 < share < 1.0 }

pub fn Target.has_fade(self) -> Bool {
  is_fading(@position_share()) or is_fading(@rotation_share())
}

pub fn Target.keeping_rotation(self, is_kept: Bool) -> Target {
  Target { ..self, rotation: if is_kept { @rotation } else { none } }
}

// Returns what the target asks for, if its fade starts from this frame in the world.
pub fn Target.asked_from(self, origin: Transform) -> Target {
  @part_way(origin, @position_share(), @rotation_share())
}

pub fn Target.part_way(
  self,
  origin: Transform,
  position_share: F64,
  rotation_share: F64,
) -> Target {
  Target {
    ..self,
    position: partly_moved(origin.at, @position, position_share),
    rotation: @rotation.map(rotation => partly_turned(origin.turn, rotation, rotation_share)),
  }
}

// Returns the frame that meets the target. If any rotation would, it has the other frame's.
pub fn Target.frame_or(self, other: Transform) -> Transform {
  Transform { at: @position, turn: @rotation else other.turn }
}

// How far a joint ended up from its target.
pub data Shortfall {
  distance: F64,
  // In radians. It's 0 for a target that has no rotation.
  angle: F64,
}

pub fn Target.shortfall(self, reached: Transform) -> Shortfall {
  // Unlike `length`, `hypot` doesn't overflow on a far target.
  gap = @position - reached.at
  angle =
    @rotation.map(wanted => wanted.inverse().times(reached.turn).to_rotation_vector().length())
  Shortfall { distance: gap.x.hypot(gap.y).hypot(gap.z), angle: angle else 0.0 }
}

// Returns a stage for each rank's positions, followed by one for its rotations, which may be empty.
pub fn stages_of(targets: [Target], skeleton: Skeleton, placement: Transform) -> Stages {
  claim result.size == 2 * ranks_of(targets).size
  claim every index, stage in result {
    rank = ranks_of(targets)[index / 2]
    identical(stage, stage_of(of_rank(targets, rank), rank, index % 2 == 1, skeleton, placement))
  }

  claim if have_joints(targets, skeleton) { suit(result, skeleton) }

  ranks = ranks_of(targets)
  List.filled_by(2 * ranks.size, index => {
    rank = ranks[index / 2]
    stage_of(of_rank(targets, rank), rank, index % 2 == 1, skeleton, placement)
  })
}

// Returns each rank once, the greatest first.
fn ranks_of(targets: [Target]) -> List<Int> {
  claim every i in 0..result.size {
    every j in i + 1..result.size { result[i] > result[j] }
  }

  claim every rank: Int {
    result.has(rank) == targets.any(target => target.rank == rank)
  }

  var ranks = targets.map(target => target.rank).sorted()
  ranks.dedup()
  ranks.reversed()
}

// A stage is known from frame to frame by its list of markers, so these go in the order of joints.
fn of_rank(targets: [Target], rank: Int) -> List<Target> {
  claim every target in result {
    any other in targets { identical(other, target) }
  }

  claim every target in targets {
    if target.rank == rank {
      any other in result { identical(other, target) }
    }
  }

  targets.filter(target => target.rank == rank).sorted_by(target => target.joint)
}

fn stage_of(
  equals: [Target],
  rank: Int,
  is_for_rotations: Bool,
  skeleton: Skeleton,
  placement: Transform,
) -> Stage {
  claim result.rank == rank and if have_joints(equals, skeleton) { are_for(result.aims, skeleton) }
  claim every target in equals { target.is_in(result) }
  claim result.is_for_rotations == is_for_rotations

  aims = if is_for_rotations {
    equals.flat_map(target => target.rotation_aims(placement))
  } else {
    equals.map(target => target.position_aim(skeleton, placement))
  }

  places = if is_for_rotations { List<Vec3>() } else { equals.map(target => target.position) }
  shares = equals.map(target => Share {
    joint: target.joint,
    size: if is_for_rotations { target.rotation_share() } else { target.position_share() },
  })

  Stage { rank, is_for_rotations, aims, places, shares }
}

// Whether the stage has the target's markers of its own kind.
pub spec fn Target.is_in(self, stage: Stage) -> Bool {
  if stage.is_for_rotations {
    if @rotation is not none {
      every axis: Axis { stage.has_marker(Marker { joint: @joint, axis }) }
    }
  } else {
    stage.has_marker(Marker { joint: @joint })
  }
}

pub fn at_least(targets: [Target], rank: Int) -> List<Target> {
  targets.filter(target => target.rank >= rank)
}

// Whether the pose has the target's joint where a search of just these rounds puts it. The last two
// are for its rank's positions and rotations.
pub spec fn Target.is_served(
  self,
  pose: Pose,
  skeleton: Skeleton,
  outset: Outset,
  rounds: [Round],
) -> Bool {
  rounds.size >= 2
    and outset.puts(Marker { joint: @joint }, pose, skeleton, rounds[..rounds.size - 1])
    and if @rotation is not none {
      every axis: Axis {
        outset.puts(Marker { joint: @joint, axis }, pose, skeleton, rounds)
      }
    }
}

// A target that's over this many times the character's reach away is aimed at as though it were
// that far, in the same direction. Any farther, and rounding would hide what the joints can gain.
const horizon = 1e4

fn Target.position_aim(self, skeleton: Skeleton, placement: Transform) -> Aim {
  claim result.marker == Marker { joint: @joint }

  (root, travel) = (skeleton.joints[0].offset, skeleton.travel)
  reach = skeleton.span + travel.low.abs().max(travel.high.abs()).max_abs_component()

  var away = @position - placement.transform_point(root)
  if away.max_abs_component() > horizon * reach {
    away = away / away.max_abs_component() * (horizon * reach)
  }

  goal = (root + placement.turn.inverse().rotate(away)) / skeleton.span
  Aim { marker: Marker { joint: @joint }, goal }
}

fn Target.rotation_aims(self, placement: Transform) -> List<Aim> {
  claim every aim in result { aim.marker.joint == @joint }
  claim if @rotation is not none {
    every axis: Axis {
      any aim in result { aim.marker == Marker { joint: @joint, axis } }
    }
  }

  turn = placement.turn.inverse().times(@rotation else return [])
  Axis.all.map(axis => Aim {
    marker: Marker { joint: @joint, axis },
    goal: turn.rotate(axis.times(1.0)),
  })
}
