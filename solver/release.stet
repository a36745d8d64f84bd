// What a body lets go of while it glides to another pose.

import ../rig/skeleton { Skeleton }
import ./marker { Aim, Marker }
import ./stage { Stage, Stages, suit }

// The stages before the cause keep all their goals, and the others keep all but these markers'.
pub data Release { cause: Stage, markers: List<Marker> }

// Whether its stage is still there. Otherwise the targets that it lets go of might be giving way to
// one that they now outrank.
pub fn Release.is_needed(self, stages: Stages) -> Bool {
  stages.any(stage => stage.rank == @cause.rank and stage.has_markers_of(@cause))
}

// Whether it's only for a rank below this one, or for none of these stages'.
pub spec fn Release.spares(self, rank: Int, stages: [Stage]) -> Bool {
  if stages.any(stage => stage.rank == @cause.rank) { rank > @cause.rank }
}

pub fn Release.lets_go_of(self, stage: Stage, aim: Aim) -> Bool {
  not stage.comes_before(@cause) and @markers.has(aim.marker)
}

// Returns the stages without the aims that it lets go of.
pub fn Release.kept(self, stages: Stages) -> Stages {
  claim result.size == stages.size
  claim every index, stage in stages {
    if stage.rank > @cause.rank { identical(result[index], stage) }
  }

  claim every skeleton: Skeleton {
    if suit(stages, skeleton) { suit(result, skeleton) }
  }

  stages.map(stage => Stage {
    ..stage,
    aims: stage.aims.filter(aim => not @lets_go_of(stage, aim)),
  })
}
