// Serves the targets one rank at a time. Each stage gets its markers as near to their goals as it
// can, and every later stage has to hold them there. What freedom is left goes to the keyed pose.

part proofs/search

import random
import ../rig/geometry { Transform }
import ../rig/skeleton { Pose, Skeleton }
import ./bounds { Bounds }
import ./brake { braking }
import ./deference { Deference }
import ./descent { Grip, Objective, descend }
import ./freedoms { Habit }
import ./leash { Leash, brisk_slack, gentle_slack }
import ./marker { Aim, Marker, are_for, are_held, keeps, max_slip, total_miss }
import ./stage { Stage, Stages, suit }
import ./whirl { Whirl, whirled }

pub data Style {
  // How many other starts a stage tries while it's short of its goals.
  restarts: Int,
  // What the pose is drawn to once all the goals are held.
  relaxing: List<Habit> = [],
  // Aims that have no stage, and are only weighed against those habits.
  wishes: List<Aim> = [],
  // A frame that stands alone has none.
  restraint: Restraint? = none,
}

pub spec fn Style.is_for(self, skeleton: Skeleton, stage_count: Int) -> Bool {
  (every habit in @relaxing { skeleton.has_joints_of(habit.pose) })
    and are_for(@wishes, skeleton)
    and if @restraint is some(restraint) {
      skeleton.has_joints_of(restraint.drag.pose)
        and restraint.anchors.size == skeleton.joints.size
        and restraint.strides.size > stage_count
        and restraint.roles.size == stage_count
        and every role in restraint.roles { role.is_for(skeleton) }
    }
}

// What keeps a frame near the one before it.
pub data Restraint {
  // What the pose is drawn to while a stage is at the edge of its reach.
  drag: Habit,
  // The frames of the search's start, and the length of the leash to them for each stage, and then
  // for relaxing. None is shorter than the one before.
  anchors: List<Transform>,
  strides: List<F64>,
  // One for each stage.
  roles: List<Role>,
  whirls: List<Whirl?>,
}

// What a stage may do in a followed frame, because of how it and the earlier ones are moving.
pub data Role {
  // Whether it has a target that stays where it is in the world while the placement moves.
  is_pin: Bool,
  // Whether it or an earlier stage has. Then its leash is doubled, if the pin needs that.
  may_hurry: Bool,
  // It has none while every higher rank is at rest.
  deference: Deference?,
}

pub spec fn Role.is_for(self, skeleton: Skeleton) -> Bool {
  if @deference is some(deference) { deference.is_for(skeleton) }
}

pub fn has_hurry(roles: [Role]) -> Bool { roles.any(role => role.may_hurry) }

pub fn Restraint.leash(self, stage: Int) -> Leash {
  require 0 <= stage < @strides.size

  Leash { anchors: @anchors, length: @strides[stage] }
}

// Returns the leash that no part of the search breaks.
pub spec fn Restraint.longest_leash(self) -> Leash {
  require @roles.size < @strides.size

  if has_hurry(@roles) { @leash(@roles.size).doubled() } else { @leash(@roles.size) }
}

// The part of a restraint that's one stage's.
pub data Tether { leash: Leash, drag: Habit, role: Role, whirls: List<Whirl?> }

spec fn Tether.longest_leash(self) -> Leash {
  if @role.may_hurry { @leash.doubled() } else { @leash }
}

// A stage's round of a search. Nothing in it is about any later stage.
pub data Round { aims: List<Aim>, tether: Tether? = none }

pub spec fn Round.is_for(self, skeleton: Skeleton) -> Bool {
  are_for(@aims, skeleton)
    and if @tether is some(Tether { leash, drag, role, whirls: _ }) {
      leash.anchors.size == skeleton.joints.size
        and skeleton.has_joints_of(drag.pose)
        and role.is_for(skeleton)
    }
}

// The keyed pose pulls gently, so that it barely stretches the holds.
pub const keyed_weight = 0.01

pub fn keyed_habit(keyed: Pose) -> Habit { Habit { pose: keyed, by_stiffness: keyed_weight } }

// With this many, a human seldom misses the best pose, and a miss takes about 15 ms to give up on.
pub const thorough_restarts = 20

// Returns the best pose that it finds for a frame with no other before it.
pub fn search_afresh(skeleton: Skeleton, stages: Stages, keyed: Pose, restarts: Int) -> Pose {
  proved require suit(stages, skeleton) and skeleton.has_joints_of(keyed)

  claim skeleton.allows(result)
  claim every count in 1..=stages.size {
    Outset.afresh(skeleton, keyed, restarts)
      .is_kept_by(result, skeleton, rounds_of(stages, none)[..count])
  }

  Outset { bounds, start, .. } = Outset.afresh(skeleton, keyed, restarts)
  search(skeleton, bounds, stages, start, Style { restarts, relaxing: [keyed_habit(start)] })
}

pub fn search(
  skeleton: Skeleton,
  bounds: Bounds,
  stages: [Stage],
  start: Pose,
  style: Style,
) -> Pose {
  spec outset = Outset { bounds, start, restarts: style.restarts }

  proved require bounds.is_for(skeleton) and bounds.allows(start)
  proved require suit(stages, skeleton) and style.is_for(skeleton, stages.size)
  proved require if style.restraint is some(restraint) {
    every stride in restraint.strides { stride <= restraint.strides[stages.size] }
  }

  claim bounds.allows(result)
  claim if style.restraint is some(restraint) {
    restraint.longest_leash().is_kept(skeleton, start, result)
  }

  claim every count in 1..=stages.size {
    outset.is_kept_by(result, skeleton, rounds_of(stages, style.restraint)[..count])
  }

  rounds = rounds_of(stages, style.restraint)
  var state = Search { skeleton, bounds, restarts: style.restarts, pose: copy start }
  for index, round in rounds {
    invariant identical(outset.after(skeleton, rounds[..index]), some(state.progress()))
    invariant if style.restraint is some(restraint) {
      restraint.longest_leash().is_kept(skeleton, start, state.pose)
    }

    invariant keeps(state.holds, skeleton, state.pose)
    invariant every pose: Pose {
      if keeps(state.holds, skeleton, pose) {
        every count in 1..=index { outset.is_kept_by(pose, skeleton, rounds[..count]) }
      }
    }

    spec before = state.pose
    state.serve(round)
    proof a_round_keeps_the_longest_leash(
      skeleton, stages, style.restraint, index, start, before, state.pose,
    )
  }

  state.relax(style, rounds)
  state.pose
}

pub fn rounds_of(stages: [Stage], restraint: Restraint?) -> List<Round> {
  proved require if restraint is some(each) {
    each.strides.size >= stages.size and each.roles.size >= stages.size
  }

  List.filled_by(stages.size, index => Round {
    aims: stages[index].aims,
    tether: restraint.map(each => Tether {
      leash: each.leash(index),
      drag: each.drag,
      role: each.roles[index],
      whirls: each.whirls,
    }),
  })
}

// All that a search sets out with, apart from its stages.
pub data Outset { bounds: Bounds, start: Pose, restarts: Int }

// Where a frame that stands alone sets out from.
pub fn Outset.afresh(skeleton: Skeleton, keyed: Pose, restarts: Int) -> Outset {
  proved require skeleton.has_joints_of(keyed)

  bounds = Bounds.of(skeleton)
  Outset { start: bounds.nearest(keyed), bounds, restarts }
}

// Whether a search of just these rounds puts the marker where the pose has it.
pub spec fn Outset.puts(
  self,
  marker: Marker,
  pose: Pose,
  skeleton: Skeleton,
  rounds: [Round],
) -> Bool {
  @after(skeleton, rounds) is some(best) and marker.stays(skeleton, best.pose, pose)
}

// Whether it does so for every marker of the last of them.
pub spec fn Outset.is_kept_by(self, pose: Pose, skeleton: Skeleton, rounds: [Round]) -> Bool {
  rounds.size > 0
    and every aim in rounds[rounds.size - 1].aims { @puts(aim.marker, pose, skeleton, rounds) }
}

data Progress { pose: Pose, holds: List<Aim> }

spec fn Outset.after(self, skeleton: Skeleton, rounds: [Round]) -> Progress? {
  last = rounds.last() else return Progress { pose: @start, holds: [] }
  before = try @after(skeleton, rounds[..rounds.size - 1])
  is_ready =
    @bounds.is_for(skeleton) and @bounds.allows(before.pose) and are_for(before.holds, skeleton)
  if not (is_ready and last.is_for(skeleton)) { return none }
  served(skeleton, @bounds, @restarts, before, last)
}

// A claim can't call a method that edits, so it calls this.
fn served(
  skeleton: Skeleton,
  bounds: Bounds,
  restarts: Int,
  before: Progress,
  round: Round,
) -> Progress? {
  proved require bounds.is_for(skeleton) and bounds.allows(before.pose)
  proved require are_for(before.holds, skeleton) and round.is_for(skeleton)

  var state = Search { skeleton, bounds, restarts, pose: before.pose, holds: before.holds }
  state.serve(round)
  state.progress()
}

type Search {
  skeleton: read Skeleton,
  bounds: read Bounds,
  restarts: Int,
  pose: Pose,
  // The markers of the stages so far, each with the place that its stage got it to.
  holds: List<Aim> = [],
}
  claim @bounds.is_for(@skeleton) and @bounds.allows(@pose) and are_for(@holds, @skeleton)
  // Nothing that's done for a lower rank draws a higher one's marker from its place.
  claim every method except [hold, serve] {
    identical(@holds, old @holds)
      and if keeps(@holds, @skeleton, old @pose) { keeps(@holds, @skeleton, @pose) }
  }

fn Search.progress(self) -> Progress { Progress { pose: @pose, holds: @holds } }

fn Search.serve(edit self, round: Round) {
  proved require round.is_for(@skeleton)

  claim if round.tether is some(tether) {
    tether.longest_leash().is_kept(@skeleton, old @pose, @pose)
  }

  claim if keeps(old @holds, @skeleton, old @pose) { keeps(@holds, @skeleton, @pose) }
  claim every pose: Pose {
    if keeps(@holds, @skeleton, pose) {
      keeps(old @holds, @skeleton, pose)
        and every aim in round.aims { aim.marker.stays(@skeleton, @pose, pose) }
    }
  }

  if round.aims.is_empty() { return }
  @reach(round)
  @hold(round.aims)
}

// A miss that's under this many spans counts as none, and a restart has to gain more than this.
const resolution = 1e-5

// A stage is at the edge of its reach unless it could go this many spans past its goals.
const reach_to_spare = 0.01

fn Search.reach(edit self, round: Round) {
  proved require round.is_for(@skeleton)

  claim if round.tether is some(tether) {
    tether.longest_leash().is_kept(@skeleton, old @pose, @pose)
  }

  if @giving_way(round) is some(pose) {
    @pose = pose
    return
  }

  objective = Objective { aims: round.aims, holds: @holds }
  nearby = descend(@skeleton, @bounds, objective, :firm, @pose)
  restarted =
    @as_good_past_whirls(objective, round, nearby) else @better_by_restarts(objective, nearby)

  best = restarted else nearby
  @pose = if round.tether is some(tether) {
    @tethered(objective, tether, best, restarted is not none)
  } else {
    best
  }
}

// No descent would get through a whirl of angles. So this starts from their far side, and returns
// where that leads. It returns none if no joint whirls, or if that would break a hold or the leash.
fn Search.past(self, whirls: [Whirl?], objective: Objective) -> Pose? {
  proved require objective.is_for(@skeleton)

  claim if result is some(pose) {
    @may_take(pose) and if objective.leash is some(leash) { leash.is_kept(@skeleton, @pose, pose) }
  }

  if whirls.all(whirl => whirl is none) { return none }
  pose = descend(@skeleton, @bounds, objective, :firm, @bounds.nearest(whirled(@pose, whirls)))
  frames = @skeleton.frames(pose)
  if objective.leash is some(leash) and not leash.allows(@skeleton, frames) { return none }
  if are_held(@holds, @skeleton, frames) { pose } else { none }
}

fn Search.as_good_past_whirls(self, objective: Objective, round: Round, nearby: Pose) -> Pose? {
  proved require objective.is_for(@skeleton) and @bounds.allows(nearby)

  claim if result is some(pose) { @may_take(pose) }

  tether = try round.tether
  pose = try @past(tether.whirls, objective)
  is_as_good = @miss(objective.aims, pose) <= @miss(objective.aims, nearby) + resolution
  if is_as_good { pose } else { none }
}

// A stage that gets within this many spans of its goals while it makes room has no need to give
// way. It does so in full once it's `full_strain` farther off, or the body would shake in between.
const near_enough = 3e-4
const full_strain = 0.04

fn Search.strain(self, aims: [Aim], pose: Pose) -> F64 {
  proved require are_for(aims, @skeleton) and @bounds.allows(pose)

  ((@miss(aims, pose) - near_enough) / full_strain).clamp(0.0, 1.0)
}

// Returns the pose in which the stage gives up some reach to make room for the higher ranks, or
// none if it needn't.
fn Search.giving_way(self, round: Round) -> Pose? {
  proved require round.is_for(@skeleton)

  claim if result is some(pose) {
    @bounds.allows(pose)
      and (if round.tether is some(tether) {
        tether.longest_leash().is_kept(@skeleton, @pose, pose)
      })
      and if keeps(@holds, @skeleton, @pose) { keeps(@holds, @skeleton, pose) }
  }

  tether = try round.tether
  deference = try tether.role.deference
  previous = tether.drag.pose
  has_room = deference.cramp(@skeleton, previous) == 0.0
  if has_room and @strain(round.aims, @pose) < 1.0 { return none }

  in_full = @making_room(round.aims, tether, deference.habit(@skeleton, previous, 1.0))
  strain = @strain(round.aims, in_full)
  if not strain > 0.0 { return none }
  if strain == 1.0 { return in_full }
  @making_room(round.aims, tether, deference.habit(@skeleton, previous, strain))
}

// The more that a joint does for the aims, the less that joint gives to the habit.
fn Search.making_room(self, aims: [Aim], tether: Tether, habit: Habit) -> Pose {
  proved require are_for(aims, @skeleton) and tether.leash.anchors.size == @skeleton.joints.size
  proved require @skeleton.has_joints_of(habit.pose) and @skeleton.has_joints_of(tether.drag.pose)

  claim @bounds.allows(result) and tether.longest_leash().is_kept(@skeleton, @pose, result)
  claim if keeps(@holds, @skeleton, @pose) { keeps(@holds, @skeleton, result) }

  objective = Objective {
    aims,
    holds: @holds,
    habits: [habit, tether.drag],
    leash: @leash_of(tether),
  }

  descend(@skeleton, @bounds, objective, :firm, @pose)
}

fn Search.miss(self, aims: [Aim], pose: Pose) -> F64 {
  proved require are_for(aims, @skeleton) and @bounds.allows(pose)

  total_miss(aims, @skeleton, @skeleton.frames(pose))
}

// Returns the pose that a stage settles for in this frame, on its way to `best`.
fn Search.tethered(
  self,
  objective: Objective,
  tether: Tether,
  best: Pose,
  is_from_restart: Bool,
) -> Pose {
  spec was_held = keeps(@holds, @skeleton, @pose)

  proved require identical(objective.holds, @holds) and objective.is_for(@skeleton)
  proved require tether.leash.anchors.size == @skeleton.joints.size
  proved require @skeleton.has_joints_of(tether.drag.pose) and @bounds.allows(best)

  claim @bounds.allows(result) and tether.longest_leash().is_kept(@skeleton, @pose, result)
  claim if was_held and keeps(@holds, @skeleton, best) { keeps(@holds, @skeleton, result) }

  leash = @leash_of(tether)
  calm = @restrained(objective, leash, tether.drag, best, is_from_restart)
  if not (tether.role.is_pin and tether.role.may_hurry) { return calm }

  // A straight knee has to go a long way to take up the first millimeters of a sinking placement.
  // A limb that's over a stride from its target isn't pinned there, and can take its time.
  miss = @miss(objective.aims, calm)
  if not @miss(objective.aims, best) + max_slip < miss < leash.length { return calm }
  hurried = @restrained(objective, tether.leash.doubled(), tether.drag, best, is_from_restart)
  if @miss(objective.aims, hurried) < miss - resolution { hurried } else { calm }
}

// Returns the leash that a stage starts with.
fn Search.leash_of(self, tether: Tether) -> Leash {
  proved require tether.leash.anchors.size == @skeleton.joints.size

  claim result.anchors.size == @skeleton.joints.size
  claim every pose: Pose {
    if result.is_kept(@skeleton, @pose, pose) {
      tether.longest_leash().is_kept(@skeleton, @pose, pose)
    }
  }

  @after_hurry(tether.leash, tether.role.may_hurry) else tether.leash
}

// Returns a longer leash, if a pin has already taken the body past this one.
fn Search.after_hurry(self, leash: Leash, may_hurry: Bool) -> Leash? {
  proved require leash.anchors.size == @skeleton.joints.size

  claim if result is some(long) {
    may_hurry and identical(long, Leash { ..leash.doubled(), slack: long.slack })
  }

  if not may_hurry { return none }
  frames = @skeleton.frames(@pose)
  if leash.allows(@skeleton, frames) { none } else { leash.let_out_to(@skeleton, frames) }
}

// Returns how far a stage gets toward `best` on one leash.
fn Search.restrained(
  self,
  objective: Objective,
  leash: Leash,
  drag: Habit,
  best: Pose,
  is_from_restart: Bool,
) -> Pose {
  spec was_held = keeps(@holds, @skeleton, @pose)

  proved require identical(objective.holds, @holds) and objective.is_for(@skeleton)
  proved require leash.anchors.size == @skeleton.joints.size and @skeleton.has_joints_of(drag.pose)
  proved require @bounds.allows(best)

  claim @bounds.allows(result) and leash.is_kept(@skeleton, @pose, result)
  claim if was_held and keeps(@holds, @skeleton, best) { keeps(@holds, @skeleton, result) }

  frames = @skeleton.frames(best)
  miss = total_miss(objective.aims, @skeleton, frames)
  if miss <= resolution and leash.allows(@skeleton, frames) { return best }

  // A straight limb that starts to bend has to move a long way to gain a little, just as one does
  // that's running out of reach. But holding it back would only leave it farther behind.
  share_used = leash.share_used(@skeleton, frames)
  is_brisk = share_used > gentle_slack and miss < leash.length and @can_overshoot(objective, best)
  leashed = Objective {
    ..objective,
    leash: Leash {
      ..leash,
      slack: if is_brisk { max(leash.slack, brisk_slack) } else { leash.slack },
    },
    // Drag can keep a straight knee from bending.
    habits: if is_brisk or is_from_restart { [] } else { [drag] },
  }

  // No descent leads from here to a restart's pose, so this one starts part of the way there.
  if is_from_restart {
    start = @bounds.nearest(@pose.plus_change(@pose, best, min(gentle_slack / share_used, 1.0)))
    pose = descend(@skeleton, @bounds, leashed, :firm, start)
    reached = @skeleton.frames(pose)
    if are_held(@holds, @skeleton, reached) and leash.allows(@skeleton, reached) { return pose }
  }

  descend(@skeleton, @bounds, leashed, :firm, @pose)
}

// Whether the markers could carry on well past their goals.
fn Search.can_overshoot(self, objective: Objective, best: Pose) -> Bool {
  proved require objective.is_for(@skeleton) and @bounds.allows(best)

  frames = @skeleton.frames(@pose)
  aims = objective.aims.map(aim => Aim {
    ..aim,
    goal: aim.goal - aim.miss(@skeleton, frames).normalize_or_zero() * reach_to_spare,
  })

  pose = descend(@skeleton, Bounds.of(@skeleton), Objective { ..objective, aims }, :firm, best)
  total_miss(aims, @skeleton, @skeleton.frames(pose)) < reach_to_spare / 10.0
}

spec fn Search.may_take(self, pose: Pose) -> Bool {
  keeps(@holds, @skeleton, pose) and @bounds.allows(pose)
}

// A descent can stop short of the best pose. A straight knee has no slope to tell it to bend, and
// a shoulder can be at a limit that it should have gone around. So this tries other starts, and
// returns the best pose that they lead to, or none if none beats `nearby`.
fn Search.better_by_restarts(self, objective: Objective, nearby: Pose) -> Pose? {
  proved require objective.is_for(@skeleton) and @bounds.allows(nearby)

  claim if result is some(pose) { @may_take(pose) }

  freedoms = objective.freedoms(@skeleton)
  var best: Pose? = none
  var least_miss = total_miss(objective.aims, @skeleton, @skeleton.frames(nearby))
  var rng = random.new(0)  // The seed is fixed, so the same request always gets the same pose.
  for restart in 0..@restarts {
    if least_miss <= resolution { break }

    // The first start is halfway between the bounds. Of the rest, half are anywhere between them.
    // The others are mostly on them, which is often where a target out of reach is nearest.
    spread = if restart == 0 { 0.0 } else if restart % 2 == 1 { 1.0 } else { 3.0 }
    var pose = freedoms.bent(@bounds, nearby, room => {
      room.low + (room.high - room.low) * (0.5 + spread * (rng.float() - 0.5))
    })

    for grip in Grip.all { pose = descend(@skeleton, @bounds, objective, grip, pose) }
    frames = @skeleton.frames(pose)
    miss = total_miss(objective.aims, @skeleton, frames)
    if miss < least_miss - resolution and are_held(@holds, @skeleton, frames) {
      best = pose
      least_miss = miss
    }
  }

  best
}

fn Search.hold(edit self, aims: [Aim]) {
  proved require are_for(aims, @skeleton)

  claim identical(@pose, old @pose)
  claim if keeps(old @holds, @skeleton, @pose) { keeps(@holds, @skeleton, @pose) }
  claim every pose: Pose {
    if keeps(@holds, @skeleton, pose) {
      keeps(old @holds, @skeleton, pose)
        and every aim in aims { aim.marker.stays(@skeleton, @pose, pose) }
    }
  }

  frames = @skeleton.frames(@pose)
  @holds.append(aims.map(aim => Aim { ..aim, goal: aim.marker.value(@skeleton, frames) }))
}

fn Search.relax(edit self, style: Style, rounds: [Round]) {
  proved require style.is_for(@skeleton, rounds.size)
    and every round in rounds { round.is_for(@skeleton) }

  claim if style.restraint is some(restraint) {
    restraint.longest_leash().is_kept(@skeleton, old @pose, @pose)
  }

  // The leash stays slack for as far as the stages had to go, or the body would twist to undo that.
  leash = style.restraint.map(restraint => {
    gentle = restraint.leash(rounds.size)
    share_used = gentle.share_used(@skeleton, @skeleton.frames(@pose))
    @after_hurry(gentle, has_hurry(restraint.roles))
      else Leash { ..gentle, slack: share_used.clamp(gentle_slack, brisk_slack) }
  })

  // A stage that gives way has the root retreat already.
  var habits = @room_kept(rounds)
  if habits.is_empty() and @brake(rounds) is some(habit) { habits.push(habit) }

  objective = Objective {
    aims: style.wishes,
    holds: @holds,
    habits: style.relaxing + habits,
    leash,
  }

  whirls = style.restraint.map(restraint => restraint.whirls) else []
  @pose = @past(whirls, objective) else descend(@skeleton, @bounds, objective, :firm, @pose)
}

// If a stage gave way, easing back to the last frame's pose would take away the room that it made.
// These habits keep it, or make it for a higher rank that has no limb of its own.
fn Search.room_kept(self, rounds: [Round]) -> List<Habit> {
  proved require every round in rounds { round.is_for(@skeleton) }

  claim every habit in result { @skeleton.has_joints_of(habit.pose) }

  var habits = List<Habit>()
  for round in rounds {
    tether = round.tether else continue
    deference = tether.role.deference else continue
    strain = max(@strain(round.aims, @pose), deference.least_strain(@skeleton, tether.drag.pose))
    if strain > 0.0 {
      habits.push(deference.habit(@skeleton, tether.drag.pose, strain))
    }
  }

  habits
}

fn Search.brake(self, rounds: [Round]) -> Habit? {
  proved require every round in rounds { round.is_for(@skeleton) }

  claim if result is some(habit) { @skeleton.has_joints_of(habit.pose) }

  pin = try rounds.first_where(round => round.tether is some(tether) and tether.role.is_pin)
  braking(@skeleton, @bounds, pin.aims, (try pin.tether).drag.pose, @pose)
}
