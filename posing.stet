// Bends a character's limbs toward ranked hand and foot targets, within its joint limits.

// A panic would end the tool's process. This covers every module that the library uses.
must not panic

part rules, proofs/posing

import math { pi }
import ./rig/bones { has_true_bones, joined_bones_are_true }
import ./rig/geometry {
  Quat, Transform, Vec3, cube, is_between, is_rotation, is_step, is_unit, to_unit,
}
import ./rig/problem { Problem }
import ./rig/skeleton { Pose, Skeleton, max_length }
import ./solver/bounds { Bounds }
import ./solver/fader { Fader, Outlook }
import ./solver/frame { is_stride, outset_after }
import ./solver/locks { locks_toward, starts_gently, turns_only }
import ./solver/search { Outset, Round, search_afresh, thorough_restarts, rounds_of }
import ./solver/speeds { SpeedLimit, Speeds }
import ./solver/target {
  Shortfall, Target, at_least, have_joints, lower_ranks_come_last, stages_of,
}
import ./solver/tracking { Leeway, Trail }
import ./solver/weights { are_asked, asked_alone, in_play, is_asked }
import ./solver/whirl { outruns }

// What the animator wants in one frame.
pub data Request {
  // Where the character's own frame is in the world. The solver never moves it.
  placement: Transform = Transform.identity(),
  // The keyed pose, which the solution stays as near to as the targets allow.
  pose: Pose,
  targets: List<Target> = [],
  // The joints that play their keyed animation, and are never bent to help a target. Their order
  // doesn't matter, and nor does naming one twice.
  locks: List<Int> = [],
}

pub data Solution {
  pose: Pose,
  // Each joint's rotation from its parent's frame, which includes its rest rotation.
  rotations: List<Quat>,
  // Each joint's position and rotation in the world.
  world: List<Transform>,
  // One for each of the request's targets, in the same order.
  shortfalls: List<Shortfall>,
}

// Poses a frame that stands alone, such as the first of a clip. Two requests that are much alike
// may get very different poses, so use a Follower for the frames after that.
export fn solve(skeleton: Skeleton, request: Request) -> Solution fails Problem {
  claim terminates
  claim succeeds == is_sound(skeleton, request)
  claim if succeeds {
    skeleton.allows(result.pose) and is_true_account(skeleton, request, result)
  }

  claim if succeeds { keeps_locks(skeleton, request, result.pose) }

  claim if succeeds {
    checked = check_request(skeleton, request)
    rig = with_locks(skeleton, checked)
    rig.is_locking(skeleton, locked_joints(skeleton, request.locks))
      and serves_ranks(rig, as_asked(rig, checked), result.pose)
  }

  claim if succeeds {
    checked = check_request(skeleton, request)
    is_asked_of(checked.targets, as_asked(with_locks(skeleton, checked), checked).targets)
  }

  checked = check_request(skeleton, request)
  rig = with_locks(skeleton, checked)
  asked = as_asked(rig, checked)
  stages = stages_of(asked.targets, rig, asked.placement)
  pose = search_afresh(rig, stages, asked.pose, thorough_restarts)
  proof kept_stages_serve_ranks(rig, asked, pose)
  describe(skeleton, checked, pose)
}

// Returns the skeleton that's searched in a frame that stands alone.
fn with_locks(skeleton: Skeleton, request: Request) -> Skeleton {
  proved require are_joints(request.locks, skeleton) and skeleton.has_joints_of(request.pose)

  skeleton.locked_at(locked_joints(skeleton, request.locks), request.pose)
}

// Returns, for each joint, whether it's locked.
fn locked_joints(skeleton: Skeleton, locks: [Int]) -> List<Bool> {
  proved require are_joints(locks, skeleton)

  claim result.size == skeleton.joints.size
  claim every joint, is_locked in result { is_locked == locks.has(joint) }

  var is_locked = List.filled(skeleton.joints.size, false)
  for joint in locks { is_locked[joint] = true }
  is_locked
}

// Poses the frames of a clip or a drag in order, so that each follows smoothly from the last.
pub type Follower { skeleton: Skeleton, limit: SpeedLimit, trail: Trail, fader: Fader }
  claim @trail.is_for(@skeleton) and @fader.is_for(@skeleton) and @limit.is_positive()
  claim @skeleton.allows(@trail.pose)

// `start` is the pose before the first frame. It's brought within the limits.
export fn Follower.new(skeleton: Skeleton, start: Pose, limit: SpeedLimit) -> Follower
    fails Problem {
  claim succeeds == (skeleton.fits(start) and limit.is_positive())
  claim if succeeds {
    identical(result.skeleton, skeleton) and identical(result.limit, limit)
  }

  // `next` keeps to the speed limit from this pose, so the first frame does too.
  claim if succeeds {
    skeleton.clamps(start, result.trail.pose)
      and result.trail.has_no_past()
      and result.fader.is_at_rest()
  }

  if not skeleton.fits(start) { fail :bad_pose }
  if not limit.is_positive() { fail :bad_speed_limit }
  Follower { skeleton, limit, trail: Trail(Bounds.of(skeleton).nearest(start)), fader: Fader() }
}

// Poses the next frame. A request that's refused changes nothing.
export fn Follower.next(edit self, request: Request) -> Solution fails Problem {
  claim terminates
  claim succeeds == is_sound(@skeleton, request)
  claim if fails { identical(self, old self) }
  claim identical(@skeleton, old @skeleton) and identical(@limit, old @limit)
  claim if succeeds {
    @skeleton.allows(result.pose) and is_true_account(@skeleton, request, result)
  }

  claim if succeeds {
    (old self).keeps_speed_limit(request.pose, result.pose) and identical(@trail.pose, result.pose)
  }

  claim if succeeds {
    checked = check_request(@skeleton, request)
    (old self).setup(checked).serves_ranks(result.pose)
  }

  claim if succeeds {
    checked = check_request(@skeleton, request)
    (old self).setup(checked).moves_calmly(@trail)
  }

  claim if succeeds {
    checked = check_request(@skeleton, request)
    (old self).is_set_up(checked, (old self).outlook(checked), (old self).setup(checked))
  }

  claim if succeeds {
    identical(@trail.locks, (old self).setup(check_request(@skeleton, request)).trail.locks)
      and (old self).plays_locks(request.locks, request.pose, result.pose)
  }

  claim if succeeds {
    checked = check_request(@skeleton, request)
    (old self).heeds_weights(checked.targets, (old self).outlook(checked), @fader)
  }

  checked = check_request(@skeleton, request)
  setup = @setup(checked)
  spec planned = setup
  Setup { rig, speeds, placement, keyed, .. } = setup
  stages = stages_of(setup.asked, rig, placement)
  @fader = setup.fader
  var trail = setup.trail
  trail.advance(rig, speeds, stages, placement, keyed)
  @trail = trail
  proof followed_stages_serve_ranks(planned, @trail.pose)
  describe(@skeleton, checked, @trail.pose)
}

// What a followed frame is posed from, once its weights and locks have been worked out.
data Setup {
  // The skeleton, with its locked joints fixed where the frame has them.
  rig: Skeleton,
  speeds: Speeds,
  trail: Trail,
  asked: List<Target>,
  placement: Transform,
  keyed: Pose,
  // For the frame after this one.
  fader: Fader,
}

fn Follower.setup(self, request: Request) -> Setup {
  proved require have_joints(request.targets, @skeleton) and @skeleton.has_joints_of(request.pose)
  proved require are_joints(request.locks, @skeleton)

  claim result.is_sound() and result.fader.is_for(@skeleton)
  claim @is_set_up(request, @outlook(request), result)
  claim every pose: Pose {
    if result.rig.allows(pose)
        and result.speeds.allows(result.rig.admitted(result.trail.pose), pose) {
      @skeleton.allows(pose)
        and @keeps_speed_limit(request.pose, pose)
        and @plays_locks(request.locks, request.pose, pose)
    }
  }

  outlook = @outlook(request)
  keyed = @trail.keyed_from(@skeleton, request.pose)
  is_locked = locked_joints(@skeleton, request.locks)
  var trail = copy @trail
  Leeway { rig, speeds } = trail.prepare(@skeleton, @limit, is_locked, keyed, outlook.recall)
  prove every pose: Pose {
    if rig.allows(pose) and speeds.allows(rig.admitted(trail.pose), pose) {
      @keeps_speed_limit(request.pose, pose) and @plays_locks(request.locks, request.pose, pose)
    }
  } by {
    if rig.allows(pose) and speeds.allows(rig.admitted(trail.pose), pose) {
      locked_joints_play_their_keys(self, request, is_locked, keyed, rig, trail.pose, pose)
    }
  }

  Setup {
    rig,
    speeds,
    trail,
    asked: outlook.asked,
    placement: request.placement,
    keyed,
    fader: outlook.fader,
  }
}

fn Follower.outlook(self, request: Request) -> Outlook {
  proved require have_joints(request.targets, @skeleton) and @skeleton.has_joints_of(request.pose)
  proved require are_joints(request.locks, @skeleton)

  claim result.is_for(@skeleton)
  claim @heeds_weights(request.targets, result, result.fader)

  keyed = @trail.keyed_from(@skeleton, request.pose)
  is_locked = locked_joints(@skeleton, request.locks)
  outlook =
    @fader.next(@skeleton, @limit, @trail, request.targets, request.placement, keyed, is_locked)
  proof shares_follow_weights(request.targets, outlook.asked)
  proof whole_weights_have_no_fade(request.targets)
  outlook
}

// Whether `checked` is the request, with its quaternions scaled to a length of 1.
spec fn is_scaled(request: Request, checked: Request) -> Bool {
  identical(checked.pose, request.pose)
    and identical(checked.locks, request.locks)
    and identical(checked.placement.at, request.placement.at)
    and identical(some(checked.placement.turn), to_unit(request.placement.turn))
    and checked.targets.size == request.targets.size
    and every index, target in request.targets { is_scaled_target(target, checked.targets[index]) }
}

spec fn is_scaled_target(target: Target, checked: Target) -> Bool {
  identical(checked, Target { ..target, rotation: checked.rotation })
    and if target.rotation is some(rotation) {
      checked.rotation is not none and identical(checked.rotation, to_unit(rotation))
    } else {
      checked.rotation is none
    }
}

// Returns the request with its quaternions scaled to a length of 1.
fn check_request(skeleton: Skeleton, request: Request) -> Request fails Problem {
  claim succeeds == is_sound(skeleton, request)
  claim if succeeds {
    is_scaled(request, result) and have_joints(result.targets, skeleton)
  }

  if not skeleton.fits(request.pose) { fail :bad_pose }
  if not cube(max_length).has(request.placement.at) { fail :bad_placement }
  turn = to_unit(request.placement.turn) else fail :bad_placement

  var targets = List<Target>()
  for index, target in request.targets { targets.push(check_target(skeleton, target, index)) }
  for index, joint in request.locks {
    if not 0 <= joint < skeleton.joints.size { fail :bad_lock(index) }
  }

  Request { ..request, placement: Transform { turn, at: request.placement.at }, targets }
}

fn check_target(skeleton: Skeleton, target: Target, index: Int) -> Target fails Problem {
  if not 0 <= target.joint < skeleton.joints.size { fail :bad_target_joint(index) }
  if not target.position.is_finite() { fail :bad_target(index) }
  if not (is_weight(target.weight) and is_weight(target.rotation_weight)) {
    fail :bad_weight(index)
  }

  rotation = target.rotation else return target
  Target { ..target, rotation: some(to_unit(rotation) else fail :bad_target(index)) }
}

fn is_weight(weight: F64?) -> Bool { 0.0 <= (weight else 1.0) <= 1.0 }

fn describe(skeleton: Skeleton, request: Request, pose: Pose) -> Solution {
  proved require skeleton.has_joints_of(pose) and have_joints(request.targets, skeleton)

  claim has_true_bones(skeleton, result.world)

  joints = skeleton.joints
  base = Transform { ..request.placement, at: request.placement.transform_point(pose.shift) }
  world = skeleton.frames_from(base, pose.angles)
  proof joined_bones_are_true(skeleton, base, pose.angles, world)
  Solution {
    pose,
    rotations: List.filled_by(joints.size, index => joints[index].rotation(pose.angles[index])),
    shortfalls: request.targets.map(target => target.shortfall(world[target.joint])),
    world,
  }
}
