// Searches for one followed frame's pose, which has to be a step from the one before it.

part proofs/frame

import ../rig/geometry { partly_moved }
import ../rig/skeleton { Pose, Skeleton }
import ./bounds { Bounds }
import ./detour { Detour }
import ./freedoms { Habit }
import ./glide { fewest_frames }
import ./leash { Leash, spans_between, turn_between }
import ./locks { greatest_move, starts_gently }
import ./lookout { Look, improved_stage, is_short }
import ./marker { Aim, are_for, full_effort, is_carried, only_carriers_move, total_miss }
import ./pace { Pace }
import ./search {
  Outset, Restraint, Role, Style, doubling_keeps_order, has_hurry, keyed_habit, keyed_weight,
  rounds_of, search, search_afresh,
}
import ./speeds { Speeds }
import ./stage { Stage, Stages, carriers_in, markers_of, shares_carried, suit }

// A joint only turns at the speed limit if a radian would gain this many spans. Otherwise a body at
// full stretch would thrash about for the last hair's breadth.
const full_speed_leverage = 0.015

// With more drag than this, an arm that's nearly straight would be slow to start bending.
const max_drag = 0.1

// A limb that has been drawn this far from the keyed pose, in radians, starts back at about the
// speed limit, and slows as it gets nearer. Loose joints get a little more delay of their own, or
// an elbow could whip around to spare the spine.
const full_speed_gap = 1.2
const loose_joint_gap = 0.1

// A body that's at work keeps its angles out of this share of their range, at each end, where it
// can. That bends a human's knees by about 20 degrees.
const cushion_share = 0.15
const cushion_weight = 0.5 * keyed_weight

// How hard a detour that doesn't go around draws the body along. Any less, and the targets that it
// lets go of could hold it back.
const lead_weight = 1.0

pub type Frame {
  pub readonly skeleton: read Skeleton,
  pub readonly speeds: Speeds,
  pub readonly stages: read Stages,
  pub readonly keyed: read Pose,
  // The keyed pose, but for what a fade has left over.
  resting: read Pose,
  pub readonly strides: List<F64>,
  pub readonly roles: List<Role>,
}
  claim @speeds.limit.is_positive() and suit(@stages, @skeleton) and @skeleton.has_joints_of(@keyed)
  claim @skeleton.has_joints_of(@resting)
  claim @strides.size == @stages.size + 1 and @roles.size == @stages.size
  claim every role in @roles { role.is_for(@skeleton) }
  claim every stride in @strides { stride <= @strides[@stages.size] }
  claim greatest_move <= @strides[@stages.size]

// `pace` has already been worked out for these stages.
pub fn Frame.new(
  skeleton: Skeleton,
  take speeds: Speeds,
  stages: Stages,
  keyed: Pose,
  resting: Pose,
  pace: Pace,
) -> Frame {
  from skeleton, stages, keyed, resting

  proved require speeds.limit.is_positive() and suit(stages, skeleton)
  proved require skeleton.has_joints_of(keyed) and skeleton.has_joints_of(resting)
  proved require pace.is_for(skeleton) and pace.stages.size == stages.size

  roles = pace.roles(skeleton, keyed)
  Frame { skeleton, speeds, stages, keyed, resting, strides: pace.strides(), roles }
}

// Whether any rank has to defer to a higher one that's moving.
pub fn Frame.has_deference(self) -> Bool { @roles.any(role => role.deference is not none) }

// Whether no joint moves over `stride` spans, or turns over a radian for each 0.08 of them. While
// an idle joint is being turned to its keyed angles, that only covers what moves a target.
pub spec fn is_stride(
  skeleton: Skeleton,
  stages: [Stage],
  keyed: Pose,
  before: Pose,
  after: Pose,
  stride: F64,
) -> Bool {
  require suit(stages, skeleton), skeleton.has_joints_of(keyed)
  require skeleton.has_joints_of(before), skeleton.has_joints_of(after)

  if carriers_in(skeleton, stages) returns carries {
    is_settled = every joint, is_carrier in carries {
      is_carrier or before.angles[joint] == keyed.angles[joint]
    }

    every index, joint in skeleton.joints {
      (from, to) = (skeleton.frames(before)[index], skeleton.frames(after)[index])
      (if is_settled or is_carried(joint, carries) {
        identical(to.at, from.at) or spans_between(skeleton, from, to) <= stride
      })
        and if is_settled or carries[index] {
          identical(to.turn, from.turn) or 0.08 * turn_between(from, to).length() <= stride
        }
    }
  }
}

pub spec fn longest_stride(strides: [F64], roles: [Role]) -> F64 {
  require roles.size < strides.size

  if has_hurry(roles) { 2.0 * strides[roles.size] } else { strides[roles.size] }
}

pub spec fn Frame.keeps_stride(self, before: Pose, after: Pose) -> Bool {
  is_stride(@skeleton, @stages, @keyed, before, after, longest_stride(@strides, @roles))
}

pub spec fn Frame.may_follow(self, before: Pose, after: Pose) -> Bool {
  require @skeleton.has_joints_of(before)

  @skeleton.allows(after) and @speeds.allows(@skeleton.admitted(before), after)
}

fn Frame.unleashed(self) -> Frame { Frame { ..self, strides: unlimited(@strides) } }

pub spec fn Frame.as_taken(self, goes_around: Bool) -> Frame {
  if goes_around { @unleashed() } else { self }
}

pub fn unlimited(strides: [F64]) -> List<F64> { strides.map(_ => F64.infinity()) }

// A followed frame chooses among the poses that are one frame from the previous one. Only a lock
// that's closing makes it start from another.
pub fn outset_after(previous: Pose, skeleton: Skeleton, speeds: Speeds) -> Outset {
  proved require skeleton.has_joints_of(previous) and speeds.limit.is_positive()

  start = skeleton.admitted(previous)
  Outset { bounds: Bounds.around(skeleton, start, speeds), start, restarts: 1 }
}

pub fn restraint_of(
  skeleton: Skeleton,
  speeds: Speeds,
  previous: Pose,
  strides: [F64],
  roles: [Role],
) -> Restraint {
  proved require skeleton.has_joints_of(previous)

  drag = Habit {
    pose: copy previous,
    evenly: min(full_speed_leverage / speeds.limit.turn, max_drag),
  }

  Restraint { drag, anchors: skeleton.frames(previous), strides, roles, whirls: speeds.whirls }
}

// Whether `after` has a stage's markers where a search that stops at that stage puts them.
pub spec fn Frame.keeps_stage(self, before: Pose, after: Pose, count: Int) -> Bool {
  require @skeleton.has_joints_of(before), 0 <= count <= @stages.size

  rounds = rounds_of(@stages, restraint_of(@skeleton, @speeds, before, @strides, @roles))
  outset_after(before, @skeleton, @speeds).is_kept_by(after, @skeleton, rounds[..count])
}

// Returns the pose with each joint that moves no marker as near to its resting angles as the
// bounds let it be. Such a joint has nothing to solve. It's left alone if `previous` had it as
// keyed.
fn Frame.with_idle_joints(self, pose: Pose, previous: Pose, bounds: Bounds) -> Pose {
  proved require @skeleton.has_joints_of(pose)
    and @skeleton.has_joints_of(previous)
    and bounds.is_for(@skeleton)

  claim @skeleton.has_joints_of(result) and if bounds.allows(pose) { bounds.allows(result) }
  claim every stage in @stages { have_same_markers(stage.aims, @skeleton, pose, result) }
  claim every stride: F64 {
    if Leash { anchors: @skeleton.frames(previous), length: stride }.is_kept(
      @skeleton, previous, pose,
    ) {
      is_stride(@skeleton, @stages, @keyed, previous, result, stride)
    }
  }

  carries = carriers_in(@skeleton, @stages)
  angles = List.filled_by(carries.size, joint => {
    is_kept = carries[joint] or previous.angles[joint] == @keyed.angles[joint]
    if is_kept { pose.angles[joint] } else { bounds.angles[joint].nearest(@resting.angles[joint]) }
  })

  moved = Pose { shift: pose.shift, angles }
  proof only_carriers_move(@skeleton, markers_of(@stages), carries, pose, moved)
  prove if every joint, is_carrier in carries {
    is_carrier or previous.angles[joint] == @keyed.angles[joint]
  } {
    identical(moved, pose)
  }

  moved
}

// Returns this frame's pose. Where the targets leave a choice, it eases from `expected` toward the
// keyed pose.
pub fn Frame.step(self, previous: Pose, expected: Pose) -> Pose {
  proved require @skeleton.has_joints_of(previous) and @skeleton.has_joints_of(expected)

  claim @may_follow(previous, result)
  claim if starts_gently(@skeleton, previous) { @keeps_stride(previous, result) }
  claim every count in 1..=@stages.size { @keeps_stage(previous, result, count) }

  ease = Habit {
    pose: copy expected,
    by_stiffness: keyed_weight * full_speed_gap / @speeds.limit.turn,
    evenly: keyed_weight * loose_joint_gap / @speeds.limit.turn,
  }

  relaxing: List<Habit> = [keyed_habit(@keyed), ease, @cushion(expected)]
  @search_from(previous, @stages, relaxing, [])
}

// `stages` may lack some of the frame's aims.
fn Frame.search_from(
  self,
  previous: Pose,
  stages: Stages,
  relaxing: [Habit],
  wishes: [Aim],
) -> Pose {
  proved require @skeleton.has_joints_of(previous) and are_for(wishes, @skeleton)
  proved require suit(stages, @skeleton) and stages.size == @stages.size
  proved require every habit in relaxing { @skeleton.has_joints_of(habit.pose) }

  claim @may_follow(previous, result)
  claim if starts_gently(@skeleton, previous) { @keeps_stride(previous, result) }
  claim every count in 1..=@stages.size {
    if identical(stages[..count], @stages[..count]) { @keeps_stage(previous, result, count) }
  }

  Outset { bounds, start, restarts } = outset_after(previous, @skeleton, @speeds)
  restraint = restraint_of(@skeleton, @speeds, previous, @strides, @roles)
  solved = search(@skeleton, bounds, stages, start, Style { restarts, relaxing, wishes, restraint })

  // These come last, since which joints are idle depends on every rank.
  pose = @with_idle_joints(solved, previous, bounds)
  prove if starts_gently(@skeleton, previous) { @keeps_stride(previous, pose) } by {
    doubling_keeps_order(0.0, @strides[@stages.size])
  }

  prove every count in 1..=@stages.size {
    if identical(stages[..count], @stages[..count]) { @keeps_stage(previous, pose, count) }
  } by {
    idle_joints_keep_a_stage(self, stages, previous, solved, pose, count)
  }

  pose
}

// Draws the angles away from their limits. A straight knee gains nothing from a small bend, so it
// would stay straight while the rest of the body contorted, and then give way all at once.
fn Frame.cushion(self, expected: Pose) -> Habit {
  proved require @skeleton.has_joints_of(expected)

  claim @skeleton.has_joints_of(result.pose)

  frames = @skeleton.frames(@keyed)
  effort = min(@stages.sum(stage => total_miss(stage.aims, @skeleton, frames)) / full_effort, 1.0)
  roomy = Bounds.of(@skeleton).narrowed(cushion_share * effort).nearest(expected)

  // Otherwise an elbow would bend all at once as its hand's share left 0.
  shares = shares_carried(@stages, @skeleton)
  angles = List.filled_by(
    shares.size,
    joint => partly_moved(expected.angles[joint], roomy.angles[joint], shares[joint]),
  )
  Habit { pose: Pose { shift: roomy.shift, angles }, evenly: cushion_weight * effort }
}

pub fn Frame.glide(self, previous: Pose, edit detour: Detour) -> Pose {
  proved require @skeleton.has_joints_of(previous) and detour.is_for(@skeleton)

  claim detour.is_for(@skeleton)
  claim @may_follow(previous, result)
    and if starts_gently(@skeleton, previous) and not detour.goes_around {
      @keeps_stride(previous, result)
    }

  claim every count in 1..=@stages.size {
    if every stage in @stages[..count] { stage.rank > detour.cause.rank } {
      @as_taken(detour.goes_around).keeps_stage(previous, result, count)
    }
  }

  claim identical(detour.cause, old detour.cause) and detour.goes_around == old detour.goes_around

  // Joints that move no marker take no part, and keep to the keyed animation.
  stride = if detour.goes_around { F64.infinity() } else { @strides[@stages.size] }
  planned = detour.advance(@speeds.limit, stride)
  waypoint = @with_idle_joints(planned, planned, Bounds.of(@skeleton))
  stages = detour.kept(@stages)
  prove every count in 1..=@stages.size {
    if every stage in @stages[..count] { stage.rank > detour.cause.rank } {
      identical(stages[..count], @stages[..count])
    }
  }

  if detour.goes_around {
    frame = Frame { ..@unleashed(), stages, keyed: waypoint, resting: waypoint }
    prove every count in 1..=@stages.size {
      if identical(stages[..count], @stages[..count]) {
        @unleashed().has_rounds_of(stages, previous, count)
      }
    }

    return frame.step(previous, waypoint)
  }

  lead = Habit { pose: waypoint, evenly: lead_weight }
  wishes = if detour.is_route {
    detour.escorts(@skeleton, waypoint)
  } else {
    detour.wishes(@stages)
  }

  @search_from(previous, stages, [lead], wishes)
}

pub fn Frame.find_detour(self, pose: Pose, look: Look) -> Detour? {
  proved require @skeleton.allows(pose)

  claim if result is some(detour) { detour.is_for(@skeleton) }

  // A limb that's only behind will catch up by itself.
  caught_up = search(@skeleton, Bounds.of(@skeleton), @stages, pose, Style { restarts: 0 })
  if not is_short(@skeleton, @stages, caught_up, look) { return none }

  end = search_afresh(@skeleton, @stages, @keyed, look.restarts)
  first_stage = try improved_stage(@skeleton, @stages, caught_up, end, look)
  detour = Detour(@skeleton, @stages, pose, end, first_stage)

  // The targets that are kept may block the way, and then the limb would set out over and over. So
  // this rehearses the detour at high speed.
  brisk = Frame {
    ..@unleashed(),
    speeds: Speeds { limit: detour.glide.brisk_limit(@speeds.limit) },
  }

  var reached = copy pose, rehearsal = copy detour
  for _ in 0..fewest_frames { reached = brisk.glide(reached, edit rehearsal) }

  // Straying is never worth it for a few millimeters.
  standard = if detour.has_strays() { Look.routine } else { look }
  _ = try improved_stage(@skeleton, @stages, caught_up, brisk.step(reached, reached), standard)
  detour
}
