// Works out how fast the targets and the keyed pose are moving, and so how fast the body may.

part proofs/pace

import ../rig/geometry { Transform }
import ../rig/skeleton { Pose, Skeleton }
import ./bounds { Bounds }
import ./course { Course }
import ./deference { Deference, lacks_a_limb }
import ./leash { longest_move, spans_turned }
import ./marker { are_for, carriers, full_effort, goal_move, total_miss }
import ./search { Role, Style, search }
import ./stage { Part, Stage, Stages, markers_of, suit }

// A stride is the farthest that any joint may move in a frame. It's this many times the pace.
const stride_per_pace = 6.0

// A slower pace counts as this one, for a stride of 14.5 mm on a human. Straight knees need most of
// that to start a crouch on time.
const least_pace = 0.002
pub const least_stride = stride_per_pace * least_pace

// A faster pace counts as this one, which takes five seconds to fade. So does one that overflowed,
// which would never fade, and as a NaN would leash the body to the spot for good.
const greatest_pace = 1e4

// A pace keeps this share of itself each frame, so that there's time to catch up after a jump.
const fading = 0.95

pub data StagePace {
  stage: Stage,
  pace: F64,
  // Whether the placement has moved since the last frame, and one of the stage's targets hasn't.
  is_pin: Bool,
  course: Course,
} where course.origin.size == stage.aims.size

// Each pace is in spans a frame.
pub type Pace {
  pub readonly stages: List<StagePace> = [],
  relaxing: F64 = 0.0,
  pub readonly placement: Transform? = none,
}
  claim @is_under(greatest_pace)

pub spec fn Pace.is_under(self, speed: F64) -> Bool {
  0.0 <= @relaxing <= speed and every each_stage in @stages { 0.0 <= each_stage.pace <= speed }
}

pub spec fn Pace.is_for(self, skeleton: Skeleton) -> Bool {
  every last in @stages { are_for(last.stage.aims, skeleton) }
}

// Whether nothing has gone faster lately, and each goal is within `speed` of where it was in the
// last frame. If that had no targets, the pose has to be all but at these.
pub spec fn Pace.is_steady(
  self,
  speed: F64,
  skeleton: Skeleton,
  stages: [Stage],
  pose: Pose,
) -> Bool {
  require suit(stages, skeleton), skeleton.has_joints_of(pose)

  0.002 <= speed <= 1e4
    and @is_under(speed)
    and if @stages.size == 0 {
      every stage in stages {
        total_miss(stage.aims, skeleton, skeleton.frames(pose)) <= 0.002
      }
    } else {
      @stages.size == stages.size
        and every index, stage in stages { is_within(@stages[index].stage, stage, speed) }
    }
}

spec fn is_within(last: Stage, stage: Stage, speed: F64) -> Bool {
  last.has_markers_of(stage)
    and every index, aim in stage.aims { (aim.goal - last.aims[index].goal).length() <= speed }
}

pub fn Pace.new() -> Pace { Pace {} }

// Returns the stages of the frame that it was worked out for.
pub fn Pace.last_stages(self) -> Stages {
  claim result.size == @stages.size
  claim every skeleton: Skeleton {
    if @is_for(skeleton) { suit(result, skeleton) }
  }

  @stages.map(last => last.stage)
}

// Returns the paces for the frame after the one that had `pose` and `last_keyed`.
pub fn Pace.next(
  self,
  skeleton: Skeleton,
  stages: Stages,
  placement: Transform,
  pose: Pose,
  last_keyed: Pose,
  keyed: Pose,
) -> Pace {
  proved require @is_for(skeleton) and suit(stages, skeleton) and skeleton.has_joints_of(pose)
  proved require skeleton.has_joints_of(last_keyed) and skeleton.has_joints_of(keyed)

  claim result.is_for(skeleton) and result.stages.size == stages.size
  claim @leads_to(result, skeleton, stages, placement, pose)
  claim identical(result.placement, some(placement))
  claim if result.has_pin() { @is_moved_to(placement) }
  claim every speed: F64 {
    if @is_steady(speed, skeleton, stages, pose)
        and keyed_pace(skeleton, stages, last_keyed, keyed) <= speed {
      result.is_under(speed)
    }
  }

  paces = List.filled_by(stages.size, index => StagePace {
    stage: stages[index],
    pace: capped(@of_last(skeleton, stages[..index + 1], pose)),
    is_pin: @is_moved_to(placement) and @has_still_target(stages[index]),
    course: @course_of(stages[index]),
  })

  prove every speed: F64 {
    if @is_steady(speed, skeleton, stages, pose) {
      every each_stage in paces { each_stage.pace <= speed }
    }
  }

  keyed_frames = skeleton.frames(keyed)
  keyed_move = keyed_pace(skeleton, stages, last_keyed, keyed)
  var relaxing = max(faded(@relaxing), keyed_move)
  for each_stage in paces { relaxing = max(relaxing, each_stage.pace) }

  // Targets that are gone count as having jumped to the keyed pose.
  for last in @stages {
    invariant every speed: F64 {
      if @is_steady(speed, skeleton, stages, pose) and keyed_move <= speed { relaxing <= speed }
    }

    if stages.any(stage => last.stage.has_markers_of(stage)) { continue }
    relaxing = max(relaxing, total_miss(last.stage.aims, skeleton, keyed_frames))
  }

  Pace { stages: paces, relaxing: capped(relaxing), placement }
}

// Returns the pace as if the last frame had had these stages, and then a goal had jumped by `drop`
// spans. So a target that fades in or out isn't taken for one that's added or taken away.
pub fn Pace.recalling(self, stages: Stages, changing: [Part], drop: F64) -> Pace {
  claim every skeleton: Skeleton {
    if suit(stages, skeleton) { result.is_for(skeleton) }
  }

  paces = stages.map(stage => {
    last = @stages.first_where(other => other.stage.has_place_of(stage))
    course = (last?.course else Course([])).recalling(stage.aims, stage.joints_in(changing))
    StagePace { stage, pace: last?.pace else 0.0, is_pin: false, course }
  })

  Pace { stages: paces, relaxing: capped(max(@relaxing, drop)), placement: @placement }
}

// Returns the pace once locked joints have carried the markers from one list of frames to the
// other. A stage may go as fast to undo that. Its goals haven't moved, so no rank defers to it.
pub fn Pace.carried(self, skeleton: Skeleton, before: [Transform], after: [Transform]) -> Pace {
  proved require @is_for(skeleton)
  proved require before.size == skeleton.joints.size and after.size == before.size

  claim result.is_for(skeleton)

  stages = @stages.map(last => {
    moves = last.stage.aims.map(aim => aim.marker.move(skeleton, before, after))
    StagePace { ..last, pace: capped(max(last.pace, moves.max() else 0.0)) }
  })

  Pace { ..self, stages }
}

// Whether anything has lately moved fast enough to lengthen a stride.
pub fn Pace.is_brisk(self) -> Bool { @relaxing > least_pace }

// Whether the last frame had another placement.
pub fn Pace.is_moved_to(self, placement: Transform) -> Bool {
  @placement is some(last) and last != placement
}

// Whether any of the stage's targets is where it was in the world.
fn Pace.has_still_target(self, stage: Stage) -> Bool {
  @nearest(stage) is some(last) and stage.places.any(place => last.stage.places.has(place))
}

fn Pace.course_of(self, stage: Stage) -> Course {
  claim result.origin.size == stage.aims.size

  last = @nearest(stage) else return Course(stage.aims)
  last.course.next(last.stage.aims, stage.aims)
}

pub spec fn Pace.has_pin(self) -> Bool {
  any each_stage in @stages { each_stage.is_pin }
}

// Returns a role for each stage, which goes by that stage and the earlier ones alone.
pub fn Pace.roles(self, skeleton: Skeleton, keyed: Pose) -> List<Role> {
  proved require @is_for(skeleton) and skeleton.has_joints_of(keyed)

  claim @has_roles(result, skeleton, keyed) and every role in result { role.is_for(skeleton) }
  claim every role in result {
    if role.may_hurry { @has_pin() }
  }

  List.filled_by(@stages.size, index => role_of_last(@stages[..index + 1], skeleton, keyed))
}

pub spec fn Pace.has_roles(self, roles: [Role], skeleton: Skeleton, keyed: Pose) -> Bool {
  require @is_for(skeleton), skeleton.has_joints_of(keyed)

  roles.size == @stages.size and every index, role in roles {
    identical(role, role_of_last(@stages[..index + 1], skeleton, keyed))
  }
}

fn role_of_last(stages: [StagePace], skeleton: Skeleton, keyed: Pose) -> Role {
  proved require stages.size > 0 and skeleton.has_joints_of(keyed)
  proved require every each_stage in stages { are_for(each_stage.stage.aims, skeleton) }

  claim result.is_for(skeleton)
  claim result.may_hurry == stages.any(each_stage => each_stage.is_pin)

  Role {
    is_pin: stages[stages.size - 1].is_pin,
    may_hurry: stages.any(each_stage => each_stage.is_pin),
    deference: deference_of_last(stages, skeleton, keyed),
  }
}

// A stage that the keyed pose meets asks nothing of the body, and so has nothing to give up, unless
// a higher rank takes the whole body away from that pose.
fn deference_of_last(stages: [StagePace], skeleton: Skeleton, keyed: Pose) -> Deference? {
  proved require stages.size > 0 and skeleton.has_joints_of(keyed)
  proved require every each_stage in stages { are_for(each_stage.stage.aims, skeleton) }

  claim if result is some(deference) { deference.is_for(skeleton) }

  stage = stages[stages.size - 1].stage
  if stage.aims.is_empty() { return none }

  higher = stages.filter(other => other.stage.rank > stage.rank)
  under_way = higher.filter(other => other.course.headway() > 0.0)
  headway = try under_way.map(other => other.course.headway()).max()
  moving = under_way.map(other => other.stage)

  shared = carriers(skeleton, markers_of([stage]))
  is_for_body = markers_of(moving).any(marker => lacks_a_limb(skeleton, marker, shared))
  cramped = if is_for_body { higher.map(other => other.stage) } else { copy moving }

  frames = skeleton.frames(keyed)
  body_miss = moving.sum(other => total_miss(other.aims, skeleton, frames))
  miss = max(total_miss(stage.aims, skeleton, frames), if is_for_body { body_miss } else { 0.0 })
  Deference {
    share: headway * min(miss / full_effort, 1.0),
    is_for_body,
    carries: carriers(skeleton, markers_of(cramped)),
    keyed_shift: keyed.shift,
  }
}

// Returns how far the keyed pose goes from one frame to the next. Only the turns of joints that
// carry a marker count, since a blink is no reason for the body to hurry.
pub fn keyed_pace(skeleton: Skeleton, stages: [Stage], last_keyed: Pose, keyed: Pose) -> F64 {
  proved require suit(stages, skeleton)
  proved require skeleton.has_joints_of(last_keyed) and skeleton.has_joints_of(keyed)

  (before, after) = (skeleton.frames(last_keyed), skeleton.frames(keyed))
  var longest = longest_move(skeleton, before, after)
  for joint, is_carrier in carriers(skeleton, markers_of(stages)) {
    if is_carrier {
      longest = max(longest, spans_turned(before[joint], after[joint]))
    }
  }

  longest
}

// Whether each stage's new pace goes by that stage and the earlier ones alone.
pub spec fn Pace.leads_to(
  self,
  next: Pace,
  skeleton: Skeleton,
  stages: [Stage],
  placement: Transform,
  pose: Pose,
) -> Bool {
  require stages.size <= Size.max_items(), suit(stages, skeleton), skeleton.has_joints_of(pose)

  next.stages.size == stages.size and every index, each_stage in next.stages {
    identical(each_stage.stage, stages[index])
      and identical(each_stage.pace, capped(@of_last(skeleton, stages[..index + 1], pose)))
      and each_stage.is_pin == (@is_moved_to(placement) and @has_still_target(stages[index]))
      and identical(each_stage.course, @course_of(stages[index]))
  }
}

fn faded(pace: F64) -> F64 {
  proved require 0.0 <= pace <= greatest_pace

  claim 0.0 <= result and (result <= pace or result <= least_pace)

  fading * pace
}

fn stride_for(pace: F64) -> F64 {
  claim if 0.0 <= pace <= greatest_pace { result >= 0.0 }
  claim every speed: F64 {
    if 0.002 <= speed <= 1e4 and 0.0 <= pace <= speed { result <= 6.0 * speed }
  }

  stride_per_pace * pace
}

fn capped(pace: F64) -> F64 { pace.min_ignoring_nan(greatest_pace).max_ignoring_nan(0.0) }

// Returns the new pace of the last of the stages. It's given no lower ranks, so they can't matter.
fn Pace.of_last(self, skeleton: Skeleton, stages: [Stage], pose: Pose) -> F64 {
  proved require stages.size > 0 and suit(stages, skeleton) and skeleton.has_joints_of(pose)

  spec this = stages[stages.size - 1]
  claim every speed: F64 {
    if 0.002 <= speed <= 1e4
        and @is_under(speed)
        and any last in @stages { is_within(last.stage, this, speed) } {
      result <= speed
    }
  }

  claim if @stages.size == 0 and total_miss(this.aims, skeleton, skeleton.frames(pose)) <= 0.002 {
    result == 0.0
  }

  stage = stages[stages.size - 1]
  miss = total_miss(stage.aims, skeleton, skeleton.frames(pose))
  if @nearest(stage) is some(last) {
    max(goal_move(last.stage.aims, stage.aims), faded(last.pace).min_ignoring_nan(miss))
  } else if miss > least_pace {
    jump_of_new(skeleton, stages, pose)
  } else {
    0.0
  }
}

// Several ranks may have targets for the same joints, so the nearest goals are this stage's.
fn Pace.nearest(self, stage: Stage) -> StagePace? {
  claim if result is some(last) {
    last.stage.has_markers_of(stage) and any other in @stages { identical(other, last) }
  }

  claim every speed: F64 {
    if speed >= 0.0 and any last in @stages { is_within(last.stage, stage, speed) } {
      result is some(last) and goal_move(last.stage.aims, stage.aims) <= speed
    }
  }

  alike = @stages.filter(last => last.stage.has_markers_of(stage))
  alike.min_by(last => goal_move(last.stage.aims, stage.aims))
}

// Returns a stride for each stage, and then one for relaxing. A stage's goes by its own pace and
// the earlier ones', so a lower rank makes no difference to it.
pub fn Pace.strides(self) -> List<F64> {
  claim @has_strides(result)
  claim every stride in result { stride <= result[@stages.size] }
  claim result[@stages.size] >= 0.01
  claim every speed: F64 {
    if 0.002 <= speed <= 1e4 and @is_under(speed) { result[@stages.size] <= 6.0 * speed }
  }

  var strides = List<F64>(), stride = stride_for(least_pace)
  for index, each_stage in @stages {
    invariant strides.size == index and identical(stride, stride_after(@stages[..index]))

    stride = max(stride, stride_for(each_stage.pace))
    strides.push(stride)
  }

  strides.push(max(stride, stride_for(@relaxing)))
  strides
}

pub spec fn Pace.has_strides(self, strides: [F64]) -> Bool {
  strides.size == @stages.size + 1 and every index in 0..@stages.size {
    identical(strides[index], stride_after(@stages[..index + 1]))
  }
}

spec fn stride_after(stages: [StagePace]) -> F64 {
  last = stages.last() else return stride_for(least_pace)
  max(stride_after(stages[..stages.size - 1]), stride_for(last.pace))
}

// Whether every goal is where it was in the last frame.
pub fn Pace.is_still(self, stages: Stages) -> Bool {
  @stages.map(last => last.stage.aims) == stages.map(stage => stage.aims)
}

// When the last of the stages is new, its targets count as having jumped, but only by as much of a
// miss as can be made up.
fn jump_of_new(skeleton: Skeleton, stages: [Stage], pose: Pose) -> F64 {
  proved require stages.size > 0 and suit(stages, skeleton) and skeleton.has_joints_of(pose)

  best =
    search(skeleton, Bounds.of(skeleton), stages, skeleton.admitted(pose), Style { restarts: 1 })
  (before, after) = (skeleton.frames(pose), skeleton.frames(best))
  var longest = 0.0
  for aim in stages[stages.size - 1].aims {
    longest = max(longest, aim.miss(skeleton, before).length() - aim.miss(skeleton, after).length())
  }

  longest
}
