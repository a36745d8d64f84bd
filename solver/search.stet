// Serves the targets one rank at a time. Each stage gets its markers as near to their goals as it
// can, and every later stage has to hold them there. What freedom is left goes to the keyed pose.

import ../rig/skeleton { Pose, Skeleton }
import ./bounds { Bounds }
import ./descent { Objective, descend }
import ./freedoms { Habit }
import ./marker { Aim }

type Search {
  skeleton: read Skeleton,
  bounds: read Bounds,
  pose: Pose,
  // The markers of the stages so far, each with the place that its stage got it to.
  holds: List<Aim> = [],
}

// Returns the pose that serves the stages best, from the first to the last.
pub fn search(skeleton: Skeleton, bounds: Bounds, stages: [List<Aim>], keyed: Pose) -> Pose {
  var state = Search { skeleton, bounds, pose: bounds.nearest(keyed) }
  for aims in stages {
    state.reach(aims)
    state.hold(aims)
  }

  state.relax(bounds.nearest(keyed))
  state.pose
}

fn Search.reach(edit self, aims: [Aim]) {
  @pose = descend(@skeleton, @bounds, Objective { aims, holds: @holds }, @pose)
}

fn Search.hold(edit self, aims: [Aim]) {
  frames = @skeleton.frames(@pose)
  for aim in aims {
    @holds.push(Aim { ..aim, goal: aim.marker.value(@skeleton, frames) })
  }
}

// The keyed pose pulls gently, so that it barely stretches the holds.
const keyed_weight = 0.01

fn Search.relax(edit self, keyed: Pose) {
  habits: List<Habit> = [Habit { pose: keyed, weight: keyed_weight }]
  @pose = descend(@skeleton, @bounds, Objective { aims: [], holds: @holds, habits }, @pose)
}
