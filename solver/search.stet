// Serves the targets one rank at a time. Each stage gets its markers as near to their goals as it
// can, and every later stage has to hold them there. What freedom is left goes to the keyed pose.

import random
import ../rig/skeleton { Pose, Skeleton }
import ./bounds { Bounds }
import ./descent { Grip, Objective, descend }
import ./freedoms { Habit }
import ./marker { Aim, are_held }

type Search {
  skeleton: read Skeleton,
  bounds: read Bounds,
  pose: Pose,
  // The markers of the stages so far, each with the place that its stage got it to.
  holds: List<Aim> = [],
}

// Returns the pose that serves the stages best, from the first to the last.
pub fn search(skeleton: Skeleton, bounds: Bounds, stages: [List<Aim>], keyed: Pose) -> Pose {
  var state = Search { skeleton, bounds, pose: bounds.nearest(keyed) }
  for aims in stages {
    state.reach(aims)
    state.hold(aims)
  }

  state.relax(bounds.nearest(keyed))
  state.pose
}

// How many other starts a stage tries while it's short of its goals.
const max_restarts = 12

// A miss that's under this many spans counts as none, and a restart has to gain more than this.
const resolution = 1e-5

// A descent can stop short of the best pose. A straight knee has no slope to tell it to bend, and
// a shoulder can be at a limit that it should have gone around. So this tries other starts too.
fn Search.reach(edit self, aims: [Aim]) {
  objective = Objective { aims, holds: @holds }
  @pose = descend(@skeleton, @bounds, objective, :firm, @pose)

  freedoms = objective.freedoms(@skeleton)
  var rng = random.new(0)  // The seed is fixed, so the same request always gets the same pose.
  for restart in 0..max_restarts {
    if @error(aims, @pose) <= resolution { break }

    // The first start is halfway between the limits, and the rest are anywhere between them.
    var pose = freedoms.bent(@bounds, @pose, room => {
      room.low + (room.high - room.low) * if restart == 0 { 0.5 } else { rng.float() }
    })

    for grip in Grip.all { pose = descend(@skeleton, @bounds, objective, grip, pose) }

    if @error(aims, pose) < @error(aims, @pose) - resolution
        and are_held(@holds, @skeleton, @skeleton.frames(pose)) {
      @pose = pose
    }
  }
}

// Returns how far the aims are from their goals, as one length that grows with their cost.
fn Search.error(self, aims: [Aim], pose: Pose) -> F64 {
  frames = @skeleton.frames(pose)
  cost = aims.sum(aim => aim.marker.cost(aim.miss(@skeleton, frames)))
  (cost * (cost + 2.0)).sqrt()
}

fn Search.hold(edit self, aims: [Aim]) {
  frames = @skeleton.frames(@pose)
  for aim in aims {
    @holds.push(Aim { ..aim, goal: aim.marker.value(@skeleton, frames) })
  }
}

// The keyed pose pulls gently, so that it barely stretches the holds.
const keyed_weight = 0.01

fn Search.relax(edit self, keyed: Pose) {
  habits: List<Habit> = [Habit { pose: keyed, weight: keyed_weight }]
  @pose = descend(@skeleton, @bounds, Objective { aims: [], holds: @holds, habits }, :firm, @pose)
}
