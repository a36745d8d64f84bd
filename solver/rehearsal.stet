// A lock that closes can leave a limb in a corner, however slowly it goes, though another pose
// would have kept its target all along. But where the locked joints will go is known. So the easing
// is rehearsed, and if a target would be lost, the body looks for a better pose to shift to first.

import random
import ../rig/geometry { vec3 }
import ../rig/skeleton { Pose, Skeleton }
import ./bounds { Bounds }
import ./freedoms { Freedoms, Habit }
import ./met { down_to, on_goal, ranks_within, worst_miss }
import ./locks { LockRequest }
import ./marker { carriers }
import ./pace { least_stride }
import ./route { Route }
import ./search { Style, keyed_habit, keyed_weight, search, search_afresh, thorough_restarts }
import ./speeds { SpeedLimit, Speeds }
import ./stage { Stages, markers_of, suit }

// How many poses are tried as a route's end.
const max_ends = 16

// One step of a rehearsal stands for 8 frames of a calm body, and it has 400 frames' worth.
const frames_per_step = 8.0
const step_stride = least_stride * frames_per_step
const step_limit = SpeedLimit { turn: 0.4, shift: F64.infinity() }
const max_steps = 50

// A step closes no more than this share of the locks, or it could leap over a corner.
const max_step_share = 0.2

// Locks that have yet to close, which would take about `frames` frames.
pub type Rehearsal {
  pub readonly request: read LockRequest,
  // The last frame's stages, and the ranks that it met.
  stages: read Stages,
  met: [Int],
  frames: F64,
}
  claim suit(@stages, @request.skeleton)

pub fn Rehearsal.new(request: LockRequest, stages: Stages, met: [Int], frames: F64) -> Rehearsal {
  proved require suit(stages, request.skeleton)

  claim identical(result.request, request)

  Rehearsal { request, stages, met, frames }
}

// Why a plan is wanted. A body that's stuck needs a route, whatever a rehearsal without one says.
pub type Occasion = locks_changed | body_is_stuck

// The met ranks that the locks leave in reach, and a route if they need one.
pub data Advice { ranks: List<Int>, route: Route? = none }

pub fn Rehearsal.advise(self, occasion: Occasion, edit rng: random.Rng) -> Advice {
  claim if result.route is some(route) { route.is_for(@request.skeleton) }

  var miss = @rehearse(@stages, @met, none, F64.infinity())
  if miss <= on_goal and occasion == :locks_changed { return Advice { ranks: @met } }

  LockRequest { skeleton, is_locked, keyed, .. } = @request
  rig = skeleton.locked_at(is_locked, keyed)
  best = search_afresh(rig, @stages, keyed, thorough_restarts)
  ranks = ranks_within(skeleton, @stages, best, on_goal).filter(rank => @met.has(rank))
  if ranks.size < @met.size { miss = @rehearse(@stages, ranks, none, F64.infinity()) }
  if occasion == :body_is_stuck { miss = max(miss, 2.0 * on_goal) }

  route = @best_route(rig, best, ranks, miss, edit rng)
  Advice { ranks, route }
}

// Looks for a route on which the ranks do much better than to `miss`. The rig has its locks closed,
// and its `best` pose is the first end that's tried.
fn Rehearsal.best_route(
  self,
  rig: Skeleton,
  best: Pose,
  ranks: [Int],
  miss: F64,
  edit rng: random.Rng,
) -> Route? {
  proved require rig.joints.size == @request.skeleton.joints.size and rig.has_joints_of(best)

  claim if result is some(route) { route.is_for(@request.skeleton) }

  kept = down_to(@stages, ranks)
  if kept.is_empty() { return none }

  var route: Route? = none, least = miss
  for attempt in 0..max_ends {
    if least <= on_goal { break }
    end = if attempt == 0 { copy best } else { @other_end(rig, kept, attempt <= 3, edit rng) }
    if worst_miss(@request.skeleton, kept, ranks, end) > on_goal { continue }

    // A route is a motion that the animator didn't ask for, so it has to halve the miss.
    tried = Route(@request.skeleton, @stages, @request.pose, end, kept.size)
    tried_miss = @rehearse(kept, ranks, tried, least)
    if tried_miss <= on_goal or tried_miss < least / 2.0 {
      least = tried_miss
      route = tried
    }
  }

  route
}

// Returns a pose of the rig that serves the kept stages as if there were no others. Those then make
// what they can of the joints that are left. It sets out from a random pose, and stays near that or
// the keyed one.
fn Rehearsal.other_end(
  self,
  rig: Skeleton,
  kept: Stages,
  is_near_keyed: Bool,
  edit rng: random.Rng,
) -> Pose {
  proved require suit(kept, rig) and suit(@stages, rig)
  proved require rig.has_joints_of(@request.pose) and rig.has_joints_of(@request.keyed)

  claim rig.has_joints_of(result)

  (bounds, markers) = (Bounds.of(rig), markers_of(kept))
  shift =
    @request.pose.shift + vec3(rng.float() - 0.5, rng.float() - 0.5, rng.float() - 0.5) * rig.span
  start = Freedoms(rig, markers).bent(bounds, Pose { ..@request.pose, shift }, room => {
    room.low + (room.high - room.low) * rng.float()
  })

  habit = if is_near_keyed { keyed_habit(@request.keyed) } else { keyed_habit(start) }
  end = search(rig, bounds, kept, start, Style { restarts: 1, relaxing: [habit] })
  rest = rig.locked_at(carriers(rig, markers), end)
  search(rest, Bounds.of(rest), @stages, rest.admitted(end), Style { restarts: 0 })
}

// Returns the most that the ranks miss their goals by as the locks close, or gives up once that's
// over `bound`.
fn Rehearsal.rehearse(self, stages: Stages, ranks: [Int], take given: Route?, bound: F64) -> F64 {
  proved require suit(stages, @request.skeleton)
  proved require if given is some(route) { route.is_for(@request.skeleton) }

  var route = given, pose = copy @request.pose, closed = 0.0, worst = 0.0
  for _ in 0..max_steps {
    var share = min(frames_per_step / @frames, max_step_share)
    var style = Style {
      restarts: 0,
      relaxing: [
        keyed_habit(@request.keyed),
        Habit { pose: copy pose, by_stiffness: keyed_weight },
      ],
    }

    may_wait = route is some(leading) and not leading.has_arrived()
    if edit route is some(leading) {
      waypoint = leading.advance(step_limit, step_stride)
      wishes = leading.escorts(@rig_at(closed), waypoint)
      style = Style { restarts: 0, relaxing: [Habit { pose: waypoint, evenly: 1.0 }], wishes }
      if leading.is_setting_out() { share = 0.0 }
    }

    var next = @step(pose, closed + share, stages, style)
    if may_wait and share > 0.0 and worst_miss(@request.skeleton, stages, ranks, next) > on_goal {
      share = 0.0
      next = @step(pose, closed, stages, style)
    }

    pose = next
    closed += share
    worst = max(worst, worst_miss(@request.skeleton, stages, ranks, pose))
    if closed >= 1.0 or worst > bound { return worst }
  }

  F64.infinity()
}

// Returns the skeleton once that share of the locks has closed.
fn Rehearsal.rig_at(self, closed: F64) -> Skeleton {
  claim result.joints.size == @request.skeleton.joints.size

  @request.skeleton.locked_at(
    @request.is_locked,
    @request.pose.plus_change(@request.pose, @request.keyed, min(closed, 1.0)),
  )
}

fn Rehearsal.step(self, pose: Pose, closed: F64, stages: Stages, style: Style) -> Pose {
  proved require @request.skeleton.has_joints_of(pose) and suit(stages, @request.skeleton)
  proved require style.is_for(@request.skeleton, stages.size) and style.restraint is none

  claim @request.skeleton.has_joints_of(result)

  rig = @rig_at(closed)
  start = rig.admitted(pose)
  search(rig, Bounds.around(rig, start, Speeds { limit: step_limit }), stages, start, style)
}
