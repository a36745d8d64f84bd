// Serves the targets one rank at a time. Each stage gets its markers as near to their goals as it
// can, and every later stage has to hold them there. What freedom is left goes to the keyed pose.

import random
import ../rig/skeleton { Pose, Skeleton }
import ./bounds { Bounds }
import ./descent { Grip, Objective, descend }
import ./freedoms { Habit }
import ./marker { Aim, are_held, keeps, total_miss }

// Groups of aims, the most important first.
pub type Stages = List<List<Aim>>

pub data Style {
  // How many other starts a stage tries while it's short of its goals.
  restarts: Int,
  // What the pose is drawn to while a stage reaches for goals that it can't meet.
  drag: Habit? = none,
  // What it's drawn to once they're all held.
  relaxing: List<Habit> = [],
}

// The keyed pose pulls gently, so that it barely stretches the holds.
pub const keyed_weight = 0.01

pub fn keyed_habit(keyed: Pose) -> Habit { Habit { pose: keyed, by_stiffness: keyed_weight } }

// Returns the best pose that it finds for a frame with no other before it.
pub fn search_afresh(skeleton: Skeleton, stages: Stages, keyed: Pose, restarts: Int) -> Pose {
  claim skeleton.allows(result)

  bounds = Bounds.of(skeleton)
  start = bounds.nearest(keyed)
  search(skeleton, bounds, stages, start, Style { restarts, relaxing: [keyed_habit(start)] })
}

pub fn search(
  skeleton: Skeleton,
  bounds: Bounds,
  stages: Stages,
  start: Pose,
  style: Style,
) -> Pose {
  claim if bounds.has_room() { bounds.allows(result) }

  var state = Search { skeleton, bounds, style, pose: bounds.nearest(start) }
  for aims in stages {
    state.reach(aims)
    state.hold(aims)
  }

  state.relax()
  state.pose
}

type Search {
  skeleton: read Skeleton,
  bounds: read Bounds,
  style: read Style,
  pose: Pose,
  // The markers of the stages so far, each with the place that its stage got it to.
  holds: List<Aim> = [],
}
  claim if @bounds.has_room() { @bounds.allows(@pose) }
  // Nothing that's done for a lower rank draws a higher one's marker from its place.
  claim every method except [hold] {
    identical(@holds, old @holds)
      and if keeps(@holds, @skeleton, old @pose) { keeps(@holds, @skeleton, @pose) }
  }

// A miss that's under this many spans counts as none, and a restart has to gain more than this.
const resolution = 1e-5

fn Search.reach(edit self, aims: [Aim]) {
  objective = Objective { aims, holds: @holds }
  nearby = descend(@skeleton, @bounds, objective, :firm, @pose)

  // Drag can keep a straight knee from bending, so restarts are judged without it, and it's never
  // applied to aims that can be met.
  @pose = @better_by_restarts(objective, nearby) else {
    if @style.drag is some(drag)
        and total_miss(aims, @skeleton, @skeleton.frames(nearby)) > resolution {
      descend(@skeleton, @bounds, Objective { ..objective, habits: [drag] }, :firm, @pose)
    } else {
      nearby
    }
  }
}

spec fn Search.may_take(self, pose: Pose) -> Bool {
  keeps(@holds, @skeleton, pose) and if @bounds.has_room() { @bounds.allows(pose) }
}

// A descent can stop short of the best pose. A straight knee has no slope to tell it to bend, and
// a shoulder can be at a limit that it should have gone around. So this tries other starts, and
// returns the best pose that they lead to, or none if none beats `nearby`.
fn Search.better_by_restarts(self, objective: Objective, nearby: Pose) -> Pose? {
  claim if result is some(pose) { @may_take(pose) }

  freedoms = objective.freedoms(@skeleton)
  var best: Pose? = none
  var least_miss = total_miss(objective.aims, @skeleton, @skeleton.frames(nearby))
  var rng = random.new(0)  // The seed is fixed, so the same request always gets the same pose.
  for restart in 0..@style.restarts {
    if least_miss <= resolution { break }

    // The first start is halfway between the bounds. Of the rest, half are anywhere between them.
    // The others are mostly on them, which is often where a target out of reach is nearest.
    spread = if restart == 0 { 0.0 } else if restart % 2 == 1 { 1.0 } else { 3.0 }
    var pose = freedoms.bent(@bounds, nearby, room => {
      room.low + (room.high - room.low) * (0.5 + spread * (rng.float() - 0.5))
    })

    for grip in Grip.all { pose = descend(@skeleton, @bounds, objective, grip, pose) }
    frames = @skeleton.frames(pose)
    miss = total_miss(objective.aims, @skeleton, frames)
    if miss < least_miss - resolution and are_held(@holds, @skeleton, frames) {
      best = pose
      least_miss = miss
    }
  }

  best
}

fn Search.hold(edit self, aims: [Aim]) {
  frames = @skeleton.frames(@pose)
  for aim in aims {
    @holds.push(Aim { ..aim, goal: aim.marker.value(@skeleton, frames) })
  }
}

fn Search.relax(edit self) {
  objective = Objective { aims: [], holds: @holds, habits: @style.relaxing }
  @pose = descend(@skeleton, @bounds, objective, :firm, @pose)
}
