// The order in which aims are served.

import ../rig/geometry { Vec3 }
import ../rig/skeleton { Skeleton }
import ./marker { Aim, Marker, are_for, are_on, carriers }

// The aims of one rank's positions, or else of its rotations.
pub data Stage {
  rank: Int,
  is_for_rotations: Bool,
  aims: List<Aim>,
  // Where its positions are in the world. A stage of rotations has none.
  places: List<Vec3>,
  // One for each target of its rank.
  shares: List<Share>,
}

pub data Share { joint: Int, size: F64 }

// The most important comes first.
pub type Stages = List<Stage>

pub spec fn suit(stages: [Stage], skeleton: Skeleton) -> Bool {
  every stage in stages { are_for(stage.aims, skeleton) }
}

pub fn Stage.comes_before(self, other: Stage) -> Bool {
  @rank > other.rank or (@rank == other.rank and other.is_for_rotations and not @is_for_rotations)
}

pub fn Stage.has_place_of(self, other: Stage) -> Bool {
  @rank == other.rank and @is_for_rotations == other.is_for_rotations
}

// Names a target's position, or else its rotation.
pub data Part { rank: Int, joint: Int, is_rotation: Bool }

// Returns the joints of the parts that are this stage's.
pub fn Stage.joints_in(self, parts: [Part]) -> List<Int> {
  own = parts.filter(part => part.rank == @rank and part.is_rotation == @is_for_rotations)
  own.map(part => part.joint)
}

pub spec fn Stage.has_marker(self, marker: Marker) -> Bool {
  any aim in @aims { aim.marker == marker }
}

pub fn Stage.has_markers_of(self, other: Stage) -> Bool {
  claim if result { @aims.size == other.aims.size }

  @aims.map(aim => aim.marker) == other.aims.map(aim => aim.marker)
}

// Returns, for each joint, the greatest share of any aim that its angles move.
pub fn shares_carried(stages: [Stage], skeleton: Skeleton) -> List<F64> {
  proved require suit(stages, skeleton)

  claim result.size == skeleton.joints.size

  var carried = List.filled(skeleton.joints.size, 0.0)
  for stage in stages {
    for aim in stage.aims {
      carrier = aim.marker.carrier(skeleton) else continue
      for share in stage.shares {
        if share.joint == aim.marker.joint { carried[carrier] = max(carried[carrier], share.size) }
      }
    }
  }

  for index, joint in reverse skeleton.joints {
    if joint.parent is some(parent) { carried[parent] = max(carried[parent], carried[index]) }
  }

  carried
}

pub fn markers_of(stages: [Stage]) -> List<Marker> {
  claim every skeleton: Skeleton {
    if suit(stages, skeleton) { are_on(result, skeleton) }
  }

  claim every stage in stages {
    every aim in stage.aims { result.has(aim.marker) }
  }

  stages.flat_map(stage => stage.aims.map(aim => aim.marker))
}

// Returns, for each joint, whether its angles move any of the stages' markers.
pub fn carriers_in(skeleton: Skeleton, stages: [Stage]) -> List<Bool> {
  proved require suit(stages, skeleton)

  carriers(skeleton, markers_of(stages))
}
