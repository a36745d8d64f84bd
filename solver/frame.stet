// Searches for one followed frame's pose, which has to be a step from the one before it.

part proofs/frame

import ../rig/geometry { partly_moved }
import ../rig/skeleton { Pose, Skeleton }
import ./bounds { Bounds }
import ./freedoms { Habit }
import ./leash { Leash, spans_between, turn_between }
import ./locks { greatest_move, starts_gently }
import ./marker { Aim, are_for, full_effort, is_carried, only_carriers_move, total_miss }
import ./pace { Pace }
import ./release { Release }
import ./search {
  Outset, Restraint, Role, Style, doubling_keeps_order, has_hurry, keyed_habit, keyed_weight,
  rounds_of, search,
}
import ./speeds { SpeedLimit, Speeds }
import ./stage { Stage, Stages, carriers_in, markers_of, shares_carried, suit }

// A joint only turns at the speed limit if a radian would gain this many spans. Otherwise a body at
// full stretch would thrash about for the last hair's breadth.
const full_speed_leverage = 0.015

// With more drag than this, an arm that's nearly straight would be slow to start bending.
const max_drag = 0.1

// A limb that has been drawn this far from the keyed pose, in radians, starts back at about the
// speed limit, and slows as it gets nearer. Loose joints get a little more delay of their own, or
// an elbow could whip around to spare the spine.
const full_speed_gap = 1.2
const loose_joint_gap = 0.1

// A body that's at work keeps its angles out of this share of their range, at each end, where it
// can. That bends a human's knees by about 20 degrees.
const cushion_share = 0.15
const cushion_weight = 0.5 * keyed_weight

// How hard a calm glide draws the body along. Any less, and the targets that it lets go of could
// hold it back.
const lead_weight = 1.0

pub type Frame {
  pub readonly skeleton: read Skeleton,
  pub readonly speeds: Speeds,
  pub readonly stages: read Stages,
  pub readonly keyed: read Pose,
  // The keyed pose, but for what a fade has left over.
  resting: read Pose,
  pub readonly strides: List<F64>,
  pub readonly roles: List<Role>,
}
  claim @speeds.limit.is_positive() and suit(@stages, @skeleton) and @skeleton.has_joints_of(@keyed)
  claim @skeleton.has_joints_of(@resting)
  claim @strides.size == @stages.size + 1 and @roles.size == @stages.size
  claim every role in @roles { role.is_for(@skeleton) }
  claim every stride in @strides { stride <= @strides[@stages.size] }
  claim greatest_move <= @strides[@stages.size]

// `pace` has already been worked out for these stages.
pub fn Frame.new(
  skeleton: Skeleton,
  take speeds: Speeds,
  stages: Stages,
  keyed: Pose,
  resting: Pose,
  pace: Pace,
) -> Frame {
  from skeleton, stages, keyed, resting

  proved require speeds.limit.is_positive() and suit(stages, skeleton)
  proved require skeleton.has_joints_of(keyed) and skeleton.has_joints_of(resting)
  proved require pace.is_for(skeleton) and pace.stages.size == stages.size

  roles = pace.roles(skeleton, keyed)
  Frame { skeleton, speeds, stages, keyed, resting, strides: pace.strides(), roles }
}

// Whether any rank has to defer to a higher one that's moving.
pub fn Frame.has_deference(self) -> Bool { @roles.any(role => role.deference is not none) }

// Whether no joint moves over `stride` spans, or turns over a radian for each 0.08 of them. While
// an idle joint is being turned to its keyed angles, that only covers what moves a target.
pub spec fn is_stride(
  skeleton: Skeleton,
  stages: [Stage],
  keyed: Pose,
  before: Pose,
  after: Pose,
  stride: F64,
) -> Bool {
  require suit(stages, skeleton), skeleton.has_joints_of(keyed)
  require skeleton.has_joints_of(before), skeleton.has_joints_of(after)

  if carriers_in(skeleton, stages) returns carries {
    is_settled = every joint, is_carrier in carries {
      is_carrier or before.angles[joint] == keyed.angles[joint]
    }

    every index, joint in skeleton.joints {
      (from, to) = (skeleton.frames(before)[index], skeleton.frames(after)[index])
      (if is_settled or is_carried(joint, carries) {
        identical(to.at, from.at) or spans_between(skeleton, from, to) <= stride
      })
        and if is_settled or carries[index] {
          identical(to.turn, from.turn) or 0.08 * turn_between(from, to).length() <= stride
        }
    }
  }
}

pub spec fn longest_stride(strides: [F64], roles: [Role]) -> F64 {
  require roles.size < strides.size

  if has_hurry(roles) { 2.0 * strides[roles.size] } else { strides[roles.size] }
}

pub spec fn Frame.keeps_stride(self, before: Pose, after: Pose) -> Bool {
  is_stride(@skeleton, @stages, @keyed, before, after, longest_stride(@strides, @roles))
}

pub spec fn Frame.may_follow(self, before: Pose, after: Pose) -> Bool {
  require @skeleton.has_joints_of(before)

  @skeleton.allows(after) and @speeds.allows(@skeleton.admitted(before), after)
}

fn Frame.unleashed(self) -> Frame { Frame { ..self, strides: unlimited(@strides) } }

// Returns the frame with no leash and another speed limit, for rehearsing a glide in a few steps.
pub fn Frame.sped_up(self, limit: SpeedLimit) -> Frame {
  proved require limit.is_positive()

  Frame { ..@unleashed(), speeds: Speeds { limit } }
}

pub spec fn Frame.as_taken(self, goes_around: Bool) -> Frame {
  if goes_around { @unleashed() } else { self }
}

pub fn unlimited(strides: [F64]) -> List<F64> { strides.map(_ => F64.infinity()) }

// A followed frame chooses among the poses that are one frame from the previous one. Only a lock
// that's closing makes it start from another.
pub fn outset_after(previous: Pose, skeleton: Skeleton, speeds: Speeds) -> Outset {
  proved require skeleton.has_joints_of(previous) and speeds.limit.is_positive()

  start = skeleton.admitted(previous)
  Outset { bounds: Bounds.around(skeleton, start, speeds), start, restarts: 1 }
}

pub fn restraint_of(
  skeleton: Skeleton,
  speeds: Speeds,
  previous: Pose,
  strides: [F64],
  roles: [Role],
) -> Restraint {
  proved require skeleton.has_joints_of(previous)

  drag = Habit {
    pose: copy previous,
    evenly: min(full_speed_leverage / speeds.limit.turn, max_drag),
  }

  Restraint { drag, anchors: skeleton.frames(previous), strides, roles, whirls: speeds.whirls }
}

// Whether `after` has a stage's markers where a search that stops at that stage puts them.
pub spec fn Frame.keeps_stage(self, before: Pose, after: Pose, count: Int) -> Bool {
  require @skeleton.has_joints_of(before), 0 <= count <= @stages.size

  rounds = rounds_of(@stages, restraint_of(@skeleton, @speeds, before, @strides, @roles))
  outset_after(before, @skeleton, @speeds).is_kept_by(after, @skeleton, rounds[..count])
}

// Returns the pose with each joint that moves no marker as near to its resting angles as the
// bounds let it be. Such a joint has nothing to solve. It's left alone if `previous` had it as
// keyed.
fn Frame.with_idle_joints(self, pose: Pose, previous: Pose, bounds: Bounds) -> Pose {
  proved require @skeleton.has_joints_of(pose)
    and @skeleton.has_joints_of(previous)
    and bounds.is_for(@skeleton)

  claim @skeleton.has_joints_of(result) and if bounds.allows(pose) { bounds.allows(result) }
  claim every stage in @stages { have_same_markers(stage.aims, @skeleton, pose, result) }
  claim every stride: F64 {
    if Leash { anchors: @skeleton.frames(previous), length: stride }.is_kept(
      @skeleton, previous, pose,
    ) {
      is_stride(@skeleton, @stages, @keyed, previous, result, stride)
    }
  }

  carries = carriers_in(@skeleton, @stages)
  angles = List.filled_by(carries.size, joint => {
    is_kept = carries[joint] or previous.angles[joint] == @keyed.angles[joint]
    if is_kept { pose.angles[joint] } else { bounds.angles[joint].nearest(@resting.angles[joint]) }
  })

  moved = Pose { shift: pose.shift, angles }
  proof only_carriers_move(@skeleton, markers_of(@stages), carries, pose, moved)
  prove if every joint, is_carrier in carries {
    is_carrier or previous.angles[joint] == @keyed.angles[joint]
  } {
    identical(moved, pose)
  }

  moved
}

// Returns this frame's pose. Where the targets leave a choice, it eases from `expected` toward the
// keyed pose.
pub fn Frame.step(self, previous: Pose, expected: Pose) -> Pose {
  proved require @skeleton.has_joints_of(previous) and @skeleton.has_joints_of(expected)

  claim @may_follow(previous, result)
  claim if starts_gently(@skeleton, previous) { @keeps_stride(previous, result) }
  claim every count in 1..=@stages.size { @keeps_stage(previous, result, count) }

  ease = Habit {
    pose: copy expected,
    by_stiffness: keyed_weight * full_speed_gap / @speeds.limit.turn,
    evenly: keyed_weight * loose_joint_gap / @speeds.limit.turn,
  }

  relaxing: List<Habit> = [keyed_habit(@keyed), ease, @cushion(expected)]
  @search_from(previous, @stages, relaxing, [])
}

// `stages` may lack some of the frame's aims.
fn Frame.search_from(
  self,
  previous: Pose,
  stages: Stages,
  relaxing: [Habit],
  wishes: [Aim],
) -> Pose {
  proved require @skeleton.has_joints_of(previous) and are_for(wishes, @skeleton)
  proved require suit(stages, @skeleton) and stages.size == @stages.size
  proved require every habit in relaxing { @skeleton.has_joints_of(habit.pose) }

  claim @may_follow(previous, result)
  claim if starts_gently(@skeleton, previous) { @keeps_stride(previous, result) }
  claim every count in 1..=@stages.size {
    if identical(stages[..count], @stages[..count]) { @keeps_stage(previous, result, count) }
  }

  Outset { bounds, start, restarts } = outset_after(previous, @skeleton, @speeds)
  restraint = restraint_of(@skeleton, @speeds, previous, @strides, @roles)
  solved = search(@skeleton, bounds, stages, start, Style { restarts, relaxing, wishes, restraint })

  // These come last, since which joints are idle depends on every rank.
  pose = @with_idle_joints(solved, previous, bounds)
  prove if starts_gently(@skeleton, previous) { @keeps_stride(previous, pose) } by {
    doubling_keeps_order(0.0, @strides[@stages.size])
  }

  prove every count in 1..=@stages.size {
    if identical(stages[..count], @stages[..count]) { @keeps_stage(previous, pose, count) }
  } by {
    idle_joints_keep_a_stage(self, stages, previous, solved, pose, count)
  }

  pose
}

// Draws the angles away from their limits. A straight knee gains nothing from a small bend, so it
// would stay straight while the rest of the body contorted, and then give way all at once.
fn Frame.cushion(self, expected: Pose) -> Habit {
  proved require @skeleton.has_joints_of(expected)

  claim @skeleton.has_joints_of(result.pose)

  frames = @skeleton.frames(@keyed)
  effort = min(@stages.sum(stage => total_miss(stage.aims, @skeleton, frames)) / full_effort, 1.0)
  roomy = Bounds.of(@skeleton).narrowed(cushion_share * effort).nearest(expected)

  // Otherwise an elbow would bend all at once as its hand's share left 0.
  shares = shares_carried(@stages, @skeleton)
  angles = List.filled_by(
    shares.size,
    joint => partly_moved(expected.angles[joint], roomy.angles[joint], shares[joint]),
  )
  Habit { pose: Pose { shift: roomy.shift, angles }, evenly: cushion_weight * effort }
}

// Returns how far any joint may move, unless a pin has to hurry.
pub fn Frame.stride(self) -> F64 { @strides[@stages.size] }

// Returns a glide's pose as this frame takes it. Joints that move no marker take no part, and keep
// to the keyed animation.
pub fn Frame.waypoint(self, planned: Pose) -> Pose {
  proved require @skeleton.has_joints_of(planned)

  claim @skeleton.has_joints_of(result)

  @with_idle_joints(planned, planned, Bounds.of(@skeleton))
}

// Returns this frame's pose in a calm glide, which draws the body toward the waypoint.
pub fn Frame.lead_to(
  self,
  previous: Pose,
  waypoint: Pose,
  release: Release,
  wishes: [Aim],
) -> Pose {
  proved require @skeleton.has_joints_of(previous) and @skeleton.has_joints_of(waypoint)
  proved require are_for(wishes, @skeleton)

  claim @is_led(release, previous, result)

  lead = Habit { pose: waypoint, evenly: lead_weight }
  @search_from(previous, release.kept(@stages), [lead], wishes)
}

// Returns this frame's pose while a limb swings around. It has no leash, and takes the waypoint for
// its keyed pose.
pub fn Frame.swing_to(self, previous: Pose, waypoint: Pose, release: Release) -> Pose {
  proved require @skeleton.has_joints_of(previous) and @skeleton.has_joints_of(waypoint)

  claim @may_follow(previous, result) and @unleashed().keeps_above(release, previous, result)

  stages = release.kept(@stages)
  prove every count in 1..=@stages.size {
    if every stage in @stages[..count] { stage.rank > release.cause.rank } {
      identical(stages[..count], @stages[..count])
        and @unleashed().has_rounds_of(stages, previous, count)
    }
  }

  Frame { ..@unleashed(), stages, keyed: waypoint, resting: waypoint }.step(previous, waypoint)
}

// Whether it keeps each of the first stages, as far as they outrank what's let go of.
pub spec fn Frame.keeps_above(self, release: Release, before: Pose, after: Pose) -> Bool {
  require @skeleton.has_joints_of(before)

  every count in 1..=@stages.size {
    if every stage in @stages[..count] { stage.rank > release.cause.rank } {
      @keeps_stage(before, after, count)
    }
  }
}

// Whether it's a frame of a calm glide.
pub spec fn Frame.is_led(self, release: Release, before: Pose, after: Pose) -> Bool {
  require @skeleton.has_joints_of(before)

  @may_follow(before, after)
    and @keeps_above(release, before, after)
    and if starts_gently(@skeleton, before) { @keeps_stride(before, after) }
}
