import math { pi }
import random
import ./rig/geometry { Axis, Range, Vec3, vec3, zero }
import ./rig/skeleton { Joint }
import ./rig/samples {
  hinge, joint, no_range, JointCount, arm, arm_elbow, arm_hand, is_near, random_pose,
  random_skeleton, random_vector,
}

// ---- Helpers that several sections use ----

const gentle = SpeedLimit { turn: 0.1, shift: 0.02 }

const no_limit = SpeedLimit { turn: F64.infinity(), shift: F64.infinity() }

fn hand_at(position: Vec3) -> Target { Target { joint: arm_hand, position } }

fn reach_with_arm(take targets: List<Target>) -> Solution {
  solve(arm(), Request { pose: arm().rest_pose(), targets })
}

fn play(edit follower: Follower, targets: [Target], frames: Int) -> List<Solution> {
  request = Request { pose: follower.skeleton.rest_pose(), targets }
  List.filled_by(frames, _ => follower.next(request))
}

fn largest_turn(before: Pose, after: Pose) -> F64 {
  var largest = 0.0
  for index, angles in after.angles {
    largest = max(largest, (angles - before.angles[index]).max_abs_component())
  }

  largest
}

// Joints 2 and 4 are the tips of two hands, which turn about the origin as a clock's do.
fn clock() -> Skeleton {
  (pivot, tip) = (joint(0, zero, hinge(:z, -0.5, 5.0)), vec3(1.0, 0.0, 0.0))
  Skeleton(
    [joint(none, zero, no_range), pivot, joint(1, tip, no_range), pivot, joint(3, tip, no_range)],
    no_range,
  )
}

// It can only be reached the long way around.
fn trap(tip: Int, rank: Int) -> Target {
  Target { joint: tip, position: vec3(F64.cos(4.5), F64.sin(4.5), 0.0), rank }
}

// About half are in reach on their own.
fn random_targets(edit rng: random.Rng, skeleton: Skeleton) -> List<Target> {
  List.filled_by(1 + rng.below(4), _ => {
    index = rng.below(skeleton.joints.size)
    reachable = skeleton.frames(random_pose(edit rng, skeleton))[index].at
    position = reachable + random_vector(edit rng, cube([0.0, 0.0, 1.0, 1e9][rng.below(4)]))
    turn = Quat.from_rotation_vector(random_vector(edit rng, cube(2.0)))
    Target {
      joint: index,
      position,
      rotation: if rng.below(3) == 0 { turn } else { none },
      rank: rng.below(3),
    }
  })
}

fn any_weight(edit rng: random.Rng) -> F64 { [0.0, 1.0, rng.float()][rng.below(3)] }

fn with_any_weights(edit rng: random.Rng, targets: [Target]) -> List<Target> {
  List.filled_by(targets.size, index => Target {
    ..targets[index],
    weight: any_weight(edit rng),
    rotation_weight: any_weight(edit rng),
  })
}

fn random_locks(edit rng: random.Rng, size: JointCount) -> List<Int> {
  List.filled_by(rng.below(size + 1), _ => rng.below(size))
}

// ---- Bad input ----

test "a pose or a placement that means nothing is refused" {
  pose = arm().rest_pose()
  nowhere = vec3(0.0, each(F64.nan(), F64.infinity()), 0.0)
  expect solve(arm(), Request { pose: Pose { ..pose, angles: [zero] } }) fails :bad_pose
  expect solve(arm(), Request { pose: Pose { ..pose, shift: nowhere } }) fails :bad_pose
  expect solve(arm(), Request {
    pose: Pose { ..pose, angles: [zero, nowhere, zero] },
  }) fails :bad_pose

  placement = each(
    Transform { turn: Quat.identity(), at: nowhere },
    Transform { turn: Quat { parts: [0.0; 4] }, at: zero },
  )
  expect solve(arm(), Request { placement, pose }) fails :bad_placement
}

test "a target that means nothing is refused" {
  expect reach_with_arm([
    hand_at(zero),
    Target { joint: each(-1, 3), position: zero },
  ]) fails :bad_target_joint(1)
  expect reach_with_arm([
    hand_at(vec3(0.0, each(F64.nan(), F64.infinity()), 0.0)),
  ]) fails :bad_target(0)
}

test "a target's rotation has to be one" {
  rotation = Quat { parts: [each(0.0, F64.nan()); 4] }
  expect reach_with_arm([Target { ..hand_at(zero), rotation }]) fails :bad_target(0)
}

test "a weight outside 0 to 1 is refused, even for a rotation that isn't there" {
  bad = each(-0.1, 1.5, F64.infinity(), F64.nan())
  target = each(
    Target { ..hand_at(zero), weight: bad },
    Target { ..hand_at(zero), rotation_weight: bad },
    Target { ..hand_at(zero), weight: 0.0, rotation_weight: bad },
  )
  expect reach_with_arm([hand_at(zero), target]) fails :bad_weight(1)
}

test "a target with a weight of 0 is checked like any other" {
  idle = Target { ..hand_at(zero), weight: 0.0 }
  expect reach_with_arm([Target { ..idle, joint: 99 }]) fails :bad_target_joint(0)
  expect reach_with_arm([Target { ..idle, position: vec3(F64.nan(), 0.0, 0.0) }]) fails :bad_target(
    0
  )
  expect reach_with_arm([Target { ..idle, rotation: Quat { parts: [0.0; 4] } }]) fails :bad_target(
    0
  )
}

test "a lock for a joint that doesn't exist is refused" {
  request = Request { pose: arm().rest_pose(), locks: [0, each(-1, 3, Int.min_value()), 99] }
  expect solve(arm(), request) fails :bad_lock(1)
}

test "a follower needs a pose and a speed limit that mean something" {
  bad = each(0.0, -1.0, F64.nan())
  expect Follower(arm(), Pose { shift: zero, angles: [] }, gentle) fails :bad_pose
  expect Follower(arm(), arm().rest_pose(), SpeedLimit {
    ..gentle,
    turn: bad,
  }) fails :bad_speed_limit

  expect Follower(arm(), arm().rest_pose(), SpeedLimit {
    ..gentle,
    shift: bad,
  }) fails :bad_speed_limit
}

// ---- Frames that are posed alone ----

test "a pose is brought within the limits" {
  pose = Pose {
    shift: vec3(1.0, 0.0, 0.0),
    angles: [vec3(0.5, 9.0, -9.0), vec3(1.0, 1.0, 0.0), zero],
  }

  expect solve(arm(), Request { pose }).pose
    == Pose { shift: zero, angles: [vec3(0.5, 2.0, -2.0), zero, zero] }
}

test "the placement carries the whole character" {
  turn = Quat.from_rotation_vector(vec3(0.0, 0.0, pi / 2.0))
  placement = Transform { turn, at: vec3(1.0, 2.0, 3.0) }
  solution = solve(arm(), Request { placement, pose: arm().rest_pose() })
  expect is_near(solution.world[arm_hand].at, vec3(1.55, 2.0, 3.0))
}

test "a placement's rotation never scales the character, whatever its size" {
  size = each(5e-324, 2e-162, 1e-160, 3.0, F64.max_value())
  placement = Transform { turn: Quat { parts: [0.0, 0.0, size, size] }, at: zero }
  solution = solve(arm(), Request { placement, pose: arm().rest_pose() })
  expect is_near(solution.world[arm_hand].at, vec3(0.55, 0.0, 0.0))
}

test "a hand gets to a target in reach, with the elbow angle that trigonometry gives" {
  position = vec3(0.1, -0.2, 0.3)
  solution = reach_with_arm([hand_at(position)])
  expect is_near(solution.world[arm_hand].at, position, 1e-7)
  expect solution.shortfalls[0].distance < 1e-7

  bend = ((position.length_squared() - 0.3 * 0.3 - 0.25 * 0.25) / (2.0 * 0.3 * 0.25)).acos()
  expect solution.pose.angles[1].x.is_near(-bend, 1e-6)
}

test "a straight arm points at a target out of reach, however far it is" {
  (direction, distance) = (vec3(0.6, 0.0, 0.8), each(0.6, 5.0, 1e9, 1e200, F64.max_value()))
  solution = reach_with_arm([hand_at(direction * distance)])
  expect is_near(solution.world[arm_hand].at, direction * 0.55, 1e-4)
  expect solution.shortfalls[0].distance.is_near(distance - 0.55, 1e-6 + 1e-15 * distance)
}

test "an elbow stops at its limit for a target that's too near" {
  solution = reach_with_arm([hand_at(vec3(0.0, -0.02, 0.05))])
  folded = (0.3 * 0.3 + 0.25 * 0.25 + 2.0 * 0.3 * 0.25 * F64.cos(2.6)).sqrt()
  expect solution.pose.angles[1].x.is_near(-2.6, 1e-7)
  expect solution.shortfalls[0].distance.is_near(folded - F64.hypot(0.02, 0.05), 1e-7)
}

test "a target's rotation is met where it can be, and never costs its position" {
  // With the hand here and a right angle at the elbow, the arm can only swivel about this line.
  position = vec3(0.0, -0.3, 0.25)
  bent = Quat.from_rotation_vector(vec3(-pi / 2.0, 0.0, 0.0))
  swiveled = Quat.from_rotation_vector(position / position.length() * 0.7).times(bent)
  met = reach_with_arm([Target { ..hand_at(position), rotation: swiveled }]).shortfalls[0]
  expect met.distance < 1e-7 and met.angle < 1e-6

  tipped = Quat.from_rotation_vector(vec3(0.4, 0.0, 0.0)).times(bent)
  missed = reach_with_arm([Target { ..hand_at(position), rotation: tipped }]).shortfalls[0]
  expect missed.distance < 1e-7 and missed.angle.is_near(0.4, 1e-6)
}

test "a pose that already meets its targets is left alone" (seed: Int, size: JointCount) {
  var rng = random.new(seed)
  skeleton = random_skeleton(edit rng, size)
  pose = random_pose(edit rng, skeleton)
  frame = skeleton.frames(pose)[size - 1]
  targets: List<Target> = [Target { joint: size - 1, position: frame.at, rotation: frame.turn }]
  expect solve(skeleton, Request { pose, targets }).pose == pose
}

test "a straight arm bends for a target on its own line" {
  expect reach_with_arm([hand_at(vec3(0.0, -0.4, 0.0))]).shortfalls[0].distance < 1e-7
}

test "a joint goes the long way around when a limit blocks the short way" {
  skeleton = Skeleton(
    [joint(none, zero, hinge(:z, -0.5, 5.0)), joint(0, vec3(1.0, 0.0, 0.0), no_range)],
    no_range,
  )
  targets: List<Target> = [Target { joint: 1, position: vec3(F64.cos(4.5), F64.sin(4.5), 0.0) }]
  solution = solve(skeleton, Request { pose: skeleton.rest_pose(), targets })
  expect solution.pose.angles[0].z.is_near(4.5, 1e-6)
}

// Tries a grid of angles for two hinges in a plane, with bones of 0.6 and 0.4.
fn least_distance_on_grid(first: Range, second: Range, x: F64, y: F64) -> F64 {
  var least = F64.infinity()
  for i in 0..=60 {
    a = first.low.z + (first.high.z - first.low.z) * F64(i) / 60.0
    for j in 0..=60 {
      b = a + second.low.z + (second.high.z - second.low.z) * F64(j) / 60.0
      least =
        min(least, F64.hypot(0.6 * a.cos() + 0.4 * b.cos() - x, 0.6 * a.sin() + 0.4 * b.sin() - y))
    }
  }

  least
}

fn compare_with_grid(seed: Int) {
  var rng = random.new(seed)
  first = hinge(:z, -3.0 * rng.float(), 3.0 * rng.float())
  second = hinge(:z, -3.0 * rng.float(), 3.0 * rng.float())
  joints: List<Joint> = [
    joint(none, zero, first),
    joint(0, vec3(0.6, 0.0, 0.0), second),
    joint(1, vec3(0.4, 0.0, 0.0), no_range),
  ]

  skeleton = Skeleton(joints, no_range)
  (x, y) = (3.0 * rng.float() - 1.5, 3.0 * rng.float() - 1.5)
  targets: List<Target> = [Target { joint: 2, position: vec3(x, y, 0.0) }]
  solution = solve(skeleton, Request { pose: skeleton.rest_pose(), targets })
  expect solution.shortfalls[0].distance <= least_distance_on_grid(first, second, x, y) + 1e-4
}

test "no pose on a grid comes closer than the solution" (seed: Int) { compare_with_grid(seed) }

test "the closest pose is found in a corner of the limits" { compare_with_grid(261993005064) }

// ---- Ranks ----

test "two targets for one hand share the shortfall" {
  solution = reach_with_arm([hand_at(vec3(0.1, -0.3, 0.2)), hand_at(vec3(-0.1, -0.3, 0.2))])
  expect is_near(solution.world[arm_hand].at, vec3(0.0, -0.3, 0.2), 1e-6)
}

test "the greater rank wins, wherever it is in the list" {
  (low, high) = each((0, 1), (Int.min_value(), Int.max_value()))
  loser = Target { joint: arm_hand, position: vec3(0.1, -0.3, 0.2), rank: low }
  winner = Target { joint: arm_hand, position: vec3(-0.1, -0.3, 0.2), rank: high }
  solution = reach_with_arm(if each(true, false) { [loser, winner] } else { [winner, loser] })
  expect is_near(solution.world[arm_hand].at, winner.position, 1e-7)
}

test "a hand comes as close as it can around a pinned elbow" {
  pin = Target { joint: arm_elbow, position: vec3(0.0, -0.3, 0.0), rank: 1 }
  solution = reach_with_arm([hand_at(vec3(3.0, -0.3, 4.0)), pin])
  expect is_near(solution.world[arm_elbow].at, pin.position, 1e-7)
  expect is_near(solution.world[arm_hand].at, vec3(0.15, -0.3, 0.2), 1e-5)
}

test "a target does as well as it would with no lower ranks" (seed: Int, size: JointCount) {
  var rng = random.new(seed)
  skeleton = random_skeleton(edit rng, size)
  (pose, targets) = (random_pose(edit rng, skeleton), random_targets(edit rng, skeleton))
  together = solve(skeleton, Request { pose, targets })

  for index, target in targets {
    alone =
      solve(skeleton, Request { pose, targets: targets.filter(other => other.rank >= target.rank) })
    expect is_near(
      together.world[target.joint].at,
      alone.world[target.joint].at,
      2e-4 * skeleton.span,
    )
    expect together.shortfalls[index].angle.is_near(
      target.shortfall(alone.world[target.joint]).angle,
      3e-4,
    )
  }
}

test "in a followed frame too, a target does as well as with no lower ranks" (
  seed: Int,
  size: JointCount,
) {
  var rng = random.new(seed)
  skeleton = random_skeleton(edit rng, size)
  (pose, targets) = (random_pose(edit rng, skeleton), random_targets(edit rng, skeleton))
  start = Follower(skeleton, random_pose(edit rng, skeleton), gentle)
  var follower = copy start
  together = follower.next(Request { pose, targets })

  for target in targets {
    follower = copy start
    alone =
      follower.next(Request { pose, targets: targets.filter(other => other.rank >= target.rank) })
    expect is_near(
      together.world[target.joint].at,
      alone.world[target.joint].at,
      2e-4 * skeleton.span,
    )
  }
}

test "a pin stays put through a clip whose lower ranks come, go and jump" (
  seed: Int,
  size: JointCount,
) {
  var rng = random.new(seed)
  skeleton = random_skeleton(edit rng, size)
  turn = Quat.from_rotation_vector(random_vector(edit rng, cube(2.0)))
  placement = Transform { turn, at: random_vector(edit rng, cube(0.3)) }
  (pose, pinned) = (random_pose(edit rng, skeleton), rng.below(size))
  position = solve(skeleton, Request { placement, pose }).world[pinned].at
  pin = Target { joint: pinned, position, rank: 3 }

  var follower = Follower(skeleton, pose, gentle)
  for _ in 0..3 {
    request = Request { placement, pose, targets: [pin] + random_targets(edit rng, skeleton) }
    for _ in 0..15 {
      expect follower.next(request).shortfalls[0].distance <= 2e-4 * skeleton.span
    }
  }
}

test "the order in which joints' targets are listed makes no difference" (
  seed: Int,
  size: JointCount,
) {
  var rng = random.new(seed)
  skeleton = random_skeleton(edit rng, size)
  (pose, targets) = (random_pose(edit rng, skeleton), random_targets(edit rng, skeleton))
  var steady = Follower(skeleton, pose, gentle), shuffled = Follower(skeleton, pose, gentle)
  for _ in 0..4 {
    places = List.filled_by(size, _ => rng.float())
    request = Request { pose, targets: targets.sorted_by(target => places[target.joint]) }
    expect shuffled.next(request).pose == steady.next(Request { pose, targets }).pose
  }
}

// ---- Following targets ----

test "a target that jumps is caught up with at the speed limit" {
  request = Request { pose: arm().rest_pose(), targets: [hand_at(vec3(0.0, 0.1, 0.4))] }
  var follower = Follower(arm(), request.pose, gentle)
  first = follower.next(request)
  expect largest_turn(request.pose, first.pose).is_near(0.1, 1e-6)
  expect first.shortfalls[0].distance > 0.5

  for _ in 0..20 { _ = follower.next(request) }
  expect follower.next(request).shortfalls[0].distance < 1e-6
}

test "a follower sets out from its start, which is brought within the limits" {
  start = Pose { shift: zero, angles: [vec3(1.0, 9.0, 0.0), vec3(-2.0, 0.0, 0.0), zero] }
  var follower = Follower(arm(), start, gentle)
  angles = follower.next(Request { pose: arm().rest_pose() }).pose.angles
  expect is_near(angles[0], vec3(0.9, 1.9, 0.0)) and is_near(angles[1], vec3(-1.9, 0.0, 0.0))
}

test "with no speed limit, a target that has been still is met as soon as it jumps" {
  pose = arm().rest_pose()
  var follower = Follower(arm(), pose, no_limit)
  for position in [vec3(0.0, -0.3, 0.3), vec3(0.2, 0.1, 0.3)] {
    for _ in 0..100 {
      expect follower.next(Request { pose, targets: [hand_at(position)] }).shortfalls[0].distance
        < 1e-6
    }
  }
}

test "a limb that loses one of its targets doesn't crawl back to the keyed pose" {
  pose = Pose { shift: zero, angles: [zero, vec3(-1.5, 0.0, 0.0), zero] }
  frames = arm().frames(pose)
  hand = Target { ..hand_at(frames[arm_hand].at), rank: 1 }
  elbow = Target { joint: arm_elbow, position: vec3(0.3, -0.15, 0.1) }
  var follower = Follower(arm(), pose, SpeedLimit { ..gentle, turn: 0.3 })
  for _ in 0..200 { _ = follower.next(Request { pose, targets: [hand, elbow] }) }

  gaps = List.filled_by(20, _ => {
    world = follower.next(Request { pose, targets: [hand] }).world
    (world[arm_elbow].at - frames[arm_elbow].at).length()
  })

  expect gaps[0] > 0.15 and gaps[19] < 0.02
}

test "an elbow keeps its side as the hand goes out of reach and comes back" {
  pose = Pose { shift: zero, angles: [vec3(0.0, 0.8, 0.0), vec3(-1.0, 0.0, 0.0), zero] }
  start = arm().frames(pose)
  var follower = Follower(arm(), pose, gentle), previous = copy pose
  for frame in 0..=100 {
    position = start[arm_hand].at * (1.0 + 0.3 * F64.sin(pi * F64(frame) / 100.0))
    solution = follower.next(Request { pose, targets: [hand_at(position)] })
    expect solution.shortfalls[0].distance < max(position.length() - 0.55, 0.0) + 0.01
    expect solution.pose.angles[0].y.is_near(0.8, 0.2)
    expect largest_turn(previous, solution.pose) <= 0.1 + 1e-12
    previous = solution.pose
  }

  expect is_near(arm().frames(previous)[arm_elbow].at, start[arm_elbow].at, 0.01)
}

test "a straight arm follows a target along its own line, however low the speed limit" {
  (turn, frames) = each((0.1, 30), (0.02, 120))
  var follower = Follower(arm(), arm().rest_pose(), SpeedLimit { ..gentle, turn })
  for frame in 0..=frames {
    position = vec3(0.0, -0.55 + 0.03 * F64(frame) / F64(frames), 0.0)
    solution = follower.next(Request { pose: arm().rest_pose(), targets: [hand_at(position)] })
    expect solution.shortfalls[0].distance < 0.003
  }
}

// ---- Stiffness ----

fn any_stiffness(edit rng: random.Rng) -> F64 { F64.pow(10.0, 12.0 * rng.float() - 6.0) }

test "joints share a bend in inverse proportion to their stiffness" {
  joints: List<Joint> = [
    joint(none, zero, hinge(:z, -2.0, 2.0), 3.0),
    joint(0, zero, hinge(:z, -2.0, 2.0), 1.0),
    joint(1, vec3(1.0, 0.0, 0.0), no_range),
  ]

  skeleton = Skeleton(joints, no_range)
  targets: List<Target> = [Target { joint: 2, position: vec3(F64.cos(1.2), F64.sin(1.2), 0.0) }]
  angles = solve(skeleton, Request { pose: skeleton.rest_pose(), targets }).pose.angles
  expect angles[0].z.is_near(0.3, 1e-5) and angles[1].z.is_near(0.9, 1e-5)
}

test "an arm settles to its keyed pose, however stiff its hand is" {
  var joints = arm().joints
  joints[arm_hand].stiffness = each(1.0, 1000.0)
  pose = Pose { shift: zero, angles: [zero, vec3(-1.5, 0.0, 0.0), zero] }
  hand = Target { ..hand_at(arm().frames(pose)[arm_hand].at), rank: 1 }
  elbow = Target { joint: arm_elbow, position: vec3(0.3, -0.15, 0.1) }
  var shown = solve(arm(), Request { pose, targets: [hand, elbow] }).pose
  var follower = Follower(Skeleton(joints, no_range), shown, gentle)
  for _ in 0..180 {
    shown = follower.next(Request { pose, targets: [hand] }).pose
  }

  expect largest_turn(pose, shown) < 0.01
}

test "joints settle to their keyed angles, whatever their stiffnesses" (seed: Int) {
  var rng = random.new(seed)
  var joints = List.filled_by(
    3,
    index => joint(
      if index == 0 { none } else { index - 1 },
      zero,
      hinge(:z, -2.0, 2.0),
      any_stiffness(edit rng),
    ),
  )
  joints.push(joint(2, vec3(1.0, 0.0, 0.0), no_range, any_stiffness(edit rng)))
  skeleton = Skeleton(joints, no_range)

  // The hinges share a pivot, so the tip is on its target all along.
  angles = [0.3, -0.1, -0.2, 0.0].map(angle => vec3(0.0, 0.0, angle))
  var follower =
    Follower(skeleton, Pose { shift: zero, angles }, SpeedLimit { ..gentle, turn: 0.15 })
  last = play(edit follower, [Target { joint: 3, position: vec3(1.0, 0.0, 0.0) }], 180)[179]
  expect largest_turn(skeleton.rest_pose(), last.pose) < 0.01
}

test "the stiffness of a joint that moves no target makes no difference" (
  seed: Int,
  size: JointCount,
) {
  var rng = random.new(seed)
  usual = random_skeleton(edit rng, size)
  (pose, targets) = (random_pose(edit rng, usual), random_targets(edit rng, usual))
  request = Request { pose: Pose { ..pose, angles: pose.angles + [zero] }, targets }
  parent = rng.below(size)
  poses = [1.0, any_stiffness(edit rng)].map(stiffness => {
    skeleton = Skeleton(usual.joints + [joint(parent, zero, cube(1.0), stiffness)], usual.travel)
    var follower = Follower(skeleton, request.pose, gentle)
    (solve(skeleton, request).pose, follower.next(request).pose)
  })

  expect poses[0] == poses[1]
}

// ---- Keyed animation ----

fn swinging_arm(frame: Int) -> Pose {
  swing = F64.sin(F64(frame) / 15.0)
  Pose { shift: zero, angles: [vec3(swing, swing, 0.2), vec3(-1.2 + 0.5 * swing, 0.0, 0.0), zero] }
}

test "an animation that meets its own targets plays without delay" {
  has_target = each(true, false)
  var follower = Follower(arm(), swinging_arm(0), gentle)
  for frame in 0..60 {
    pose = swinging_arm(frame)
    targets = if has_target { [hand_at(arm().frames(pose)[arm_hand].at)] } else { List<Target>() }
    expect largest_turn(pose, follower.next(Request { pose, targets }).pose) < 1e-3
  }
}

test "a keyed twist plays without delay, though it moves no joint" {
  targets = [hand_at(vec3(0.0, -0.55, 0.0))]
  var pose = arm().rest_pose(), follower = Follower(arm(), pose, SpeedLimit { ..gentle, turn: 0.5 })
  for frame in 0..=6 {
    pose.angles[0].y = 0.3 * F64(frame)
    expect largest_turn(pose, follower.next(Request { pose, targets }).pose) < 1e-3
  }
}

test "a joint that moves no target takes its keyed angles, within the speed limit" {
  var pose = clock().rest_pose(), follower = Follower(clock(), pose, gentle)
  pose.angles[3].z = 0.25
  request = Request { pose, targets: [Target { joint: 2, position: vec3(1.0, 0.0, 0.0) }] }
  expect List.filled_by(4, _ => follower.next(request).pose.angles[3].z) == [0.1, 0.2, 0.25, 0.25]
}

// Keys the shoulder by its rotation, as it turns for most of a circle about one axis.
fn check_keyed_turn(shoulder: Joint, step: Vec3, has_target: Bool) {
  skeleton = Skeleton([Joint { ..shoulder, limits: cube(2.0 * pi) }] + arm().joints[1..], no_range)
  var follower = Follower(skeleton, skeleton.rest_pose(), gentle)
  for frame in 0..=100 {
    var rotations = List.filled(3, Quat.identity())
    rotations[0] = skeleton.joints[0].rest.times(Quat.from_rotation_vector(step * F64(frame)))
    pose = skeleton.pose_from_rotations(zero, rotations)
    keyed = skeleton.frames(pose)[arm_hand]
    hand = Target { ..hand_at(keyed.at), rotation: keyed.turn }
    request = Request { pose, targets: if has_target { [hand] } else { List<Target>() } }
    shortfall = hand.shortfall(follower.next(request).world[arm_hand])
    expect shortfall.distance < 1e-3 and shortfall.angle < 1e-3
  }
}

test "a keyed turn goes on past half a circle, and doesn't spin back" {
  check_keyed_turn(arm().joints[0], vec3(0.0, 0.05, 0.0), false)
}

test "any keyed turn within the limits is played as it's keyed" (seed: Int, has_target: Bool) {
  var rng = random.new(seed)
  rest = Quat.from_rotation_vector(random_vector(edit rng, cube(2.0)))
  shoulder = Joint { ..arm().joints[0], rest, twist_axis: Axis.all[rng.below(3)] }
  check_keyed_turn(shoulder, Axis.all[rng.below(3)].times(0.11 * (rng.float() - 0.5)), has_target)
}

fn free_shouldered(limits: Range) -> Skeleton {
  Skeleton([Joint { ..arm().joints[0], limits }] + arm().joints[1..], no_range)
}

// The shoulder swings past pointing straight backward, by `step` radians a frame.
fn passing_behind(skeleton: Skeleton, step: F64, frame: Int) -> Pose {
  var rotations = List.filled(3, Quat.identity())
  swing = Quat.from_rotation_vector(vec3(pi + step * (F64(frame) - 4.5), 0.0, 0.0))
  rotations[0] = swing.times(Quat.from_rotation_vector(vec3(0.0, 0.0, 0.05)))
  skeleton.pose_from_rotations(zero, rotations)
}

test "a keyed swing past half a turn keeps to the speed limit if it's really faster" {
  skeleton = free_shouldered(cube(2.0 * pi))
  var pose = passing_behind(skeleton, 0.11, 0), follower = Follower(skeleton, pose, gentle)
  for frame in 1..10 {
    next = follower.next(Request { pose: passing_behind(skeleton, 0.11, frame) }).pose
    expect largest_turn(pose, next) <= 0.1 + 1e-9
    pose = next
  }
}

test "the elbow keeps to the speed limit while the shoulder's angles outrun it" {
  skeleton = free_shouldered(cube(2.0 * pi))
  var follower = Follower(skeleton, passing_behind(skeleton, 0.09, 0), gentle)
  for frame in 1..10 {
    var pose = passing_behind(skeleton, 0.09, frame)
    pose.angles[arm_elbow].x = -2.0
    solved = follower.next(Request { pose }).pose
    expect skeleton.joints[0].turn_between(solved.angles[0], pose.angles[0]) < 1e-6
    expect solved.angles[arm_elbow].x.is_near(-0.1 * F64(frame), 1e-9)
  }
}

test "a hinge or a twist that's keyed through its limit doesn't come back in from the other" {
  for axis in Axis.all {
    skeleton = free_shouldered(Range { low: axis.times(-pi), high: axis.times(pi) })
    (before, after) = (axis.times(pi - 0.01), axis.times(0.01 - pi))
    start = Pose { shift: zero, angles: [before, zero, zero] }
    var follower = Follower(skeleton, start, gentle)
    solved = follower.next(Request { pose: Pose { shift: zero, angles: [after, zero, zero] } })
    expect largest_turn(start, solved.pose) <= 0.1 + 1e-9
  }
}

// ---- Trapped limbs ----

test "a trapped limb finds its way around, within the speed limit, and then stays" {
  skeleton = Skeleton(
    [joint(none, zero, hinge(:z, -0.5, 5.0)), joint(0, vec3(1.0, 0.0, 0.0), no_range)],
    no_range,
  )
  targets: List<Target> = [Target { joint: 1, position: vec3(F64.cos(4.5), F64.sin(4.5), 0.0) }]
  request = Request { pose: skeleton.rest_pose(), targets }
  var follower = Follower(skeleton, request.pose, gentle), previous = copy request.pose
  for frame in 0..200 {
    pose = follower.next(request).pose
    expect largest_turn(previous, pose) <= 0.1 + 1e-12
    if frame >= 150 { expect pose.angles[0].z.is_near(4.5, 1e-6) }
    previous = pose
  }
}

test "a limb that's pinned on its way around stays put" {
  var follower = Follower(clock(), clock().rest_pose(), gentle)
  position = play(edit follower, [trap(2, 0)], 50)[49].world[2].at
  expect position.y > 0.5

  for solution in play(edit follower, [Target { joint: 2, position, rank: 1 }, trap(2, 0)], 100) {
    expect solution.shortfalls[0].distance < 1e-6
  }
}

test "a limb stops going around for another that no longer outranks it" {
  var follower = Follower(clock(), clock().rest_pose(), gentle)
  position = play(edit follower, [trap(2, 1), trap(4, 0)], 50)[49].world[4].at
  expect position.y > 0.5

  (first, second) = each((1, 2), (-1, 0))
  targets = [Target { joint: 4, position, rank: second }, trap(2, first)]
  solutions = play(edit follower, targets, 200)
  expect solutions.all(solution => solution.shortfalls[0].distance < 1e-6)
  expect solutions[199].shortfalls[1].distance < 1e-6
}

test "a limb gets around, though its targets are listed in another order in each frame" {
  var follower = Follower(clock(), clock().rest_pose(), gentle)
  for _ in 0..100 {
    _ = play(edit follower, [trap(2, 0), trap(4, 0)], 1)
    _ = play(edit follower, [trap(4, 0), trap(2, 0)], 1)
  }

  last = play(edit follower, [trap(2, 0), trap(4, 0)], 1)[0]
  expect last.shortfalls.all(shortfall => shortfall.distance < 1e-6)
}

// ---- Weights ----

test "a fading hand goes its share of the way in the world, and is short by the rest" {
  (weight, position) = (each(1e-300, 0.25, 0.9), vec3(1.2, 1.9, 3.3))
  turn = Quat.from_rotation_vector(vec3(0.0, 0.0, pi / 2.0))
  placement = Transform { turn, at: vec3(1.0, 2.0, 3.0) }
  targets = [Target { ..hand_at(position), weight }]
  solution = solve(arm(), Request { placement, pose: arm().rest_pose(), targets })

  free = vec3(1.55, 2.0, 3.0)
  expect is_near(solution.world[arm_hand].at, free * (1.0 - weight) + position * weight, 1e-6)
  expect solution.shortfalls[0].distance.is_near((1.0 - weight) * (position - free).length(), 1e-6)
}

test "a fading rotation takes the shorter turn, whichever sign its quaternion has" {
  rotation = Quat.from_rotation_vector(vec3(0.0, each(3.0, 3.0 - 2.0 * pi), 0.0))
  hand = Target { ..hand_at(vec3(0.0, -0.55, 0.0)), rotation, weight: 0.5, rotation_weight: 0.4 }
  expect reach_with_arm([hand]).pose.angles[0].y.is_near(0.6, 1e-6)
}

test "a share of 0 gives just the poses that leaving it out gives" (seed: Int, size: JointCount) {
  var rng = random.new(seed)
  skeleton = random_skeleton(edit rng, size)
  (pose, given) = (random_pose(edit rng, skeleton), random_targets(edit rng, skeleton))
  var listing = Follower(skeleton, pose, gentle), dropping = Follower(skeleton, pose, gentle)
  for frame in 0..5 {
    all = Request { pose, targets: with_any_weights(edit rng, given) }
    var targets = all.targets.filter(target => target.weight != some(0.0))
    for edit target in targets {
      if target.rotation_weight == some(0.0) { target.rotation = none }
    }

    expect listing.next(all).pose == dropping.next(Request { pose, targets }).pose
    if frame == 0 {
      expect solve(skeleton, all).pose == solve(skeleton, Request { pose, targets }).pose
    }
  }
}

test "a pin stays put however the weights below it jump" (seed: Int, size: JointCount) {
  var rng = random.new(seed)
  skeleton = random_skeleton(edit rng, size)
  (pose, pinned) = (random_pose(edit rng, skeleton), rng.below(size))
  pin = Target { joint: pinned, position: skeleton.frames(pose)[pinned].at, rank: 3 }
  lower = random_targets(edit rng, skeleton)
  var follower = Follower(skeleton, pose, gentle)
  for _ in 0..5 {
    request = Request { pose, targets: [pin] + with_any_weights(edit rng, lower) }
    for _ in 0..4 {
      expect follower.next(request).shortfalls[0].distance <= 2e-4 * skeleton.span
    }
  }
}

test "a limb that's trapped during a fade gets around gently, even with no speed limit" {
  var follower = Follower(clock(), clock().rest_pose(), no_limit)
  _ = play(edit follower, [], 1)
  solutions = play(edit follower, [Target { ..trap(2, 0), weight: 0.99 }], 100)
  for frame in 1..100 {
    expect largest_turn(solutions[frame - 1].pose, solutions[frame].pose) < 0.2
  }

  expect solutions[99].shortfalls[0].distance < 0.02
}

test "a hand lets go of a target that was far out of reach from the first frame" {
  far = Target { ..hand_at(vec3(0.0, -0.55, each(2.0, 1e6, 1e300))), weight: 0.5 }
  pose = arm().rest_pose()
  var follower = Follower(arm(), solve(arm(), Request { pose, targets: [far] }).pose, gentle)
  _ = play(edit follower, [far], 1)
  last = play(edit follower, [Target { ..far, weight: 1e-305 }], 150)[149]
  expect is_near(last.world[arm_hand].at, vec3(0.0, -0.55, 0.0), 0.001)
}

test "a fading hand gets over another target for it that was absurd" {
  held = Target { ..hand_at(vec3(0.0, -0.25, 0.3)), weight: 0.5 }
  absurd = Target { ..hand_at(vec3(each(1e6, F64.max_value()), 0.0, 0.0)), weight: 0.9 }
  var follower = Follower(arm(), arm().rest_pose(), gentle)
  _ = play(edit follower, [held], 5)
  _ = play(edit follower, [held, absurd], 5)
  expect is_near(
    play(edit follower, [held], 500)[499].world[arm_hand].at,
    vec3(0.0, -0.4, 0.15),
    0.001,
  )
}

test "a fading rotation doesn't snap as its shorter turn changes sides" {
  twisted = List.filled_by(200, frame => Target {
    ..hand_at(vec3(0.0, -0.55, 0.0)),
    rotation: Quat.from_rotation_vector(vec3(0.0, 3.1 + 0.001 * F64(frame), 0.0)),
    rotation_weight: 0.5,
  })

  var shown = solve(arm(), Request { pose: arm().rest_pose(), targets: [twisted[0]] }).pose
  var follower = Follower(arm(), shown, no_limit)
  for target in twisted {
    pose = play(edit follower, [target], 1)[0].pose
    expect largest_turn(shown, pose) <= 0.15
    shown = pose
  }

  expect shown.angles[0].y.is_near((3.299 - 2.0 * pi) / 2.0, 1e-3)
}

// ---- Locks ----

test "a locked elbow keeps its keyed bend, and the hand falls short by what that costs" {
  pose = Pose { shift: zero, angles: [zero, vec3(-1.0, 0.0, 0.0), zero] }
  request = Request { pose, targets: [hand_at(vec3(0.0, -0.2, 0.3))] }
  expect solve(arm(), request).shortfalls[0].distance < 1e-7

  solution = solve(arm(), Request { ..request, locks: [arm_elbow] })
  length = (0.3 * 0.3 + 0.25 * 0.25 + 2.0 * 0.3 * 0.25 * F64.cos(1.0)).sqrt()
  expect solution.pose.angles[arm_elbow] == pose.angles[arm_elbow]
  expect solution.shortfalls[0].distance.is_near(length - F64.hypot(0.2, 0.3), 1e-7)
}

test "a locked joint that's keyed past its limits stops at them" {
  pose = Pose { shift: zero, angles: [zero, vec3(-9.0, 1.0, 0.0), zero] }
  request = Request { pose, targets: [hand_at(vec3(0.0, -0.2, 0.3))], locks: [arm_elbow] }
  expect solve(arm(), request).pose.angles[arm_elbow] == vec3(-2.6, 0.0, 0.0)
}

test "a locked joint is posed as one with no room is, however the locks are listed" (
  seed: Int,
  size: JointCount,
) {
  var rng = random.new(seed)
  skeleton = random_skeleton(edit rng, size)
  (pose, locks) = (random_pose(edit rng, skeleton), random_locks(edit rng, size))
  targets = with_any_weights(edit rng, random_targets(edit rng, skeleton))
  var joints = copy skeleton.joints
  for index in locks {
    joints[index].limits = Range { low: pose.angles[index], high: pose.angles[index] }
  }

  // A rest rotation may be rounded anew each time that a skeleton is built from it.
  (usual, rigid) = (Skeleton(skeleton.joints, skeleton.travel), Skeleton(joints, skeleton.travel))
  solved = solve(usual, Request { pose, targets, locks: locks.reversed() + locks }).pose
  expect solved == solve(rigid, Request { pose, targets }).pose
  expect locks.all(index => solved.angles[index] == pose.angles[index])
}

test "a locked joint plays its keyed animation, however the targets below it jump and fade" (
  seed: Int,
  size: JointCount,
) {
  var rng = random.new(seed)
  skeleton = random_skeleton(edit rng, size)
  (from, to) = (random_pose(edit rng, skeleton), random_pose(edit rng, skeleton))
  (given, locks) = (random_targets(edit rng, skeleton), random_locks(edit rng, size))
  start = solve(skeleton, Request { pose: from, targets: given, locks }).pose
  var follower = Follower(skeleton, start, gentle)
  for frame in 1..=12 {
    pose = from.plus_change(from, to, F64(frame) / 40.0)
    solved = follower.next(Request { pose, targets: with_any_weights(edit rng, given), locks }).pose
    expect locks.all(index => solved.angles[index] == pose.angles[index])
  }
}

test "a locked joint whose keys jump keeps to the speed limit, and catches up at that speed" {
  var pose = arm().rest_pose(), follower = Follower(arm(), pose, gentle)
  (targets, locks) = ([hand_at(vec3(0.0, -0.55, 0.0))], [arm_elbow])
  _ = follower.next(Request { pose, targets, locks })
  pose.angles[arm_elbow].x = -0.25
  bends = List.filled_by(4, _ => follower.next(Request { pose, targets, locks }).pose.angles[1].x)
  expect bends == [-0.1, -0.2, -0.25, -0.25]
}

test "a limb stops going around once it's locked, and goes around once it's unlocked" {
  request = Request { pose: clock().rest_pose(), targets: [trap(2, 0)] }
  var follower = Follower(clock(), request.pose, gentle)
  expect play(edit follower, request.targets, 50)[49].world[2].at.y > 0.5

  for _ in 0..600 { _ = follower.next(Request { ..request, locks: [1] }) }
  expect follower.trail.pose == request.pose
  expect play(edit follower, request.targets, 200)[199].shortfalls[0].distance < 1e-6
}

test "locking a joint that moves no target changes no pose, even while a limb goes around" {
  var pose = clock().rest_pose()
  var plain = Follower(clock(), pose, gentle), locking = Follower(clock(), pose, gentle)
  for frame in 0..150 {
    pose.angles[3].z = 0.02 * F64(frame)
    request = Request { pose, targets: [trap(2, 0)] }
    locks: List<Int> = if frame % 20 < 10 { [3] } else { [] }
    expect largest_turn(plain.next(request).pose, locking.next(Request { ..request, locks }).pose)
      < 1e-6
  }
}

// ---- Locks that are set on a bent joint ----

// The hand's target bends the elbow by about 1.7 radians, where it's keyed straight.
fn bent_arm() -> (Request, Follower) {
  request = Request { pose: arm().rest_pose(), targets: [hand_at(vec3(0.0, -0.2, 0.3))] }
  (request, Follower(arm(), solve(arm(), request).pose, no_limit))
}

test "a bent elbow that's locked straightens calmly, even in a follower's first frame" {
  (request, start) = bent_arm()
  var follower = start
  for _ in 0..each(0, 5) { _ = follower.next(request) }

  for _ in 0..150 {
    before = copy follower.trail.pose
    pose = follower.next(Request { ..request, locks: [arm_elbow] }).pose
    expect 0.0 <= pose.angles[arm_elbow].x - before.angles[arm_elbow].x <= 0.025
  }

  expect follower.trail.pose.angles[arm_elbow] == zero
}

test "a joint that's keyed where it is as it's locked stays there" {
  (request, start) = bent_arm()
  var follower = start
  pose = follower.next(request).pose
  solved = follower.next(Request { ..request, pose, locks: [arm_elbow] }).pose
  expect solved.angles[arm_elbow] == pose.angles[arm_elbow]
}

test "an elbow with no target doesn't snap if it's unlocked halfway to its keyed angles" {
  (request, start) = bent_arm()
  var follower = start
  _ = follower.next(request)
  for frame in 0..150 {
    before = follower.trail.pose.angles[arm_elbow]
    locks: List<Int> = if frame < 20 { [arm_elbow] } else { [] }
    pose = follower.next(Request { pose: request.pose, locks }).pose
    expect is_near(pose.angles[arm_elbow], before, 0.05)
  }

  expect follower.trail.pose == request.pose
}

test "a frame's own targets have no say in how it eases a bent joint that's locked" (
  seed: Int,
  size: JointCount,
) {
  var rng = random.new(seed)
  skeleton = random_skeleton(edit rng, size)
  (pose, locks) = (random_pose(edit rng, skeleton), random_locks(edit rng, size))
  start = Follower(skeleton, random_pose(edit rng, skeleton), gentle)
  angles = List.filled_by(2, _ => {
    var follower = copy start
    targets = with_any_weights(edit rng, random_targets(edit rng, skeleton))
    solved = follower.next(Request { pose, targets, locks }).pose
    locks.map(index => solved.angles[index])
  })

  expect angles[0] == angles[1]
}

test "bent joints that are locked get to their keyed angles, even as those move" (
  seed: Int,
  size: JointCount,
) {
  var rng = random.new(seed)
  skeleton = random_skeleton(edit rng, size)
  (from, to) = (random_pose(edit rng, skeleton), random_pose(edit rng, skeleton))
  locks = random_locks(edit rng, size)
  var follower = Follower(skeleton, random_pose(edit rng, skeleton), gentle)
  var frame = 0
  loop {
    pose = from.plus_change(from, to, 0.5 + 0.4 * F64.sin(F64(frame) / 20.0))
    solved = follower.next(Request { pose, locks }).pose
    if locks.all(index => solved.angles[index] == pose.angles[index]) { break }
    frame += 1
    expect frame < 1000
  }
}

// ---- Numbers of any size ----

test "the unit of length makes no difference" {
  scale = each(1e-9, 100.0, 1e100)
  joints = arm().joints.map(each_joint => Joint { ..each_joint, offset: each_joint.offset * scale })
  position = vec3(0.1, -0.2, 0.3)
  scaled = solve(Skeleton(joints, no_range), Request {
    pose: arm().rest_pose(),
    targets: [hand_at(position * scale)],
  })

  expect largest_turn(scaled.pose, reach_with_arm([hand_at(position)]).pose) < 1e-5
}

test "a follower gets over an absurd target, even if its root may travel anywhere" {
  (far, travel) = (each(1e3, 1e150, 1e300), each(0.0, 1e150))
  skeleton = Skeleton(arm().joints, cube(travel))
  var follower = Follower(skeleton, skeleton.rest_pose(), gentle)
  for position in [vec3(0.0, -0.3, 0.3), vec3(far, far, far), vec3(0.0, -0.3, 0.3)] {
    _ = play(edit follower, [hand_at(position)], 1)
  }

  last = play(edit follower, [], 400)[399]
  expect is_near(last.world[arm_hand].at, vec3(0.0, -0.55, 0.0), 1e-6)
}

fn absurd_size(edit rng: random.Rng) -> F64 {
  sizes = [5e-324, 1e-160, 1e-9, 1.0, 1.0, 1.0, 1e9, 1e149]
  sizes[rng.below(sizes.size)]
}

test "no bone stretches, whatever sizes the numbers have" (seed: Int, size: JointCount) {
  var rng = random.new(seed)
  usual = random_skeleton(edit rng, size)
  bone_scale = absurd_size(edit rng)
  joints = usual.joints.map(each_joint => Joint {
    ..each_joint,
    offset: each_joint.offset * bone_scale,
    stiffness: absurd_size(edit rng),
  })

  skeleton = Skeleton(joints, cube(absurd_size(edit rng)))
  var pose = random_pose(edit rng, usual)
  pose.angles[0] = pose.angles[0] * absurd_size(edit rng)
  targets = random_targets(edit rng, usual)
    .map(target => Target { ..target, position: target.position * absurd_size(edit rng) })

  limit = SpeedLimit {
    turn: absurd_size(edit rng),
    shift: [1e-300, 1.0, F64.infinity()][rng.below(3)],
  }

  var follower = Follower(skeleton, pose, limit)
  request = Request { pose, targets }
  var solutions: List<Solution> = [
    solve(skeleton, request),
    follower.next(request),
    follower.next(request),
  ]
  for frame in 0..3 {
    weighted = Request { pose, targets: with_any_weights(edit rng, targets) }
    solutions.push(follower.next(weighted))
    if frame == 0 { solutions.push(solve(skeleton, weighted)) }
  }

  for frame in 0..3 {
    locking = Request { ..request, locks: random_locks(edit rng, size) }
    solutions.push(follower.next(locking))
    if frame == 0 { solutions.push(solve(skeleton, locking)) }
  }

  for solution in solutions {
    expect solution.shortfalls.all(
      shortfall => shortfall.distance.is_finite() and shortfall.angle.is_finite()
    )
    expect solution.rotations.all(turn => turn.parts.sum(part => part * part).is_near(1.0, 1e-12))

    // A position is only as exact as its own size allows.
    rounding = 1e-12 * (solution.world[0].at.length() + skeleton.span)
    for index, each_joint in joints {
      parent = each_joint.parent else continue
      bone = solution.world[index].at - solution.world[parent].at
      expect bone.length().is_near(each_joint.offset.length(), rounding + 1e-150)
    }
  }
}
