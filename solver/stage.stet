// The order in which aims are served.

import ./marker { Aim, Marker }

// The aims of one rank's positions, or else of its rotations.
pub data Stage { rank: Int, is_for_rotations: Bool, aims: List<Aim> }

// The most important comes first.
pub type Stages = List<Stage>

pub fn Stage.comes_before(self, other: Stage) -> Bool {
  @rank > other.rank or (@rank == other.rank and other.is_for_rotations and not @is_for_rotations)
}

pub fn Stage.has_markers_of(self, other: Stage) -> Bool {
  @aims.map(aim => aim.marker) == other.aims.map(aim => aim.marker)
}

pub fn markers_of(stages: [Stage]) -> List<Marker> {
  stages.flat_map(stage => stage.aims.map(aim => aim.marker))
}
