import math { pi }
import ./rig/geometry { Vec3, vec3, zero }
import ./rig/samples { arm, arm_hand, is_near }

test "a pose is brought within the limits" {
  pose = Pose {
    shift: vec3(1.0, 0.0, 0.0),
    angles: [vec3(0.5, 9.0, -9.0), vec3(1.0, 1.0, 0.0), zero],
  }

  expect solve(arm(), Request { pose }).pose
    == Pose { shift: zero, angles: [vec3(0.5, 2.0, -2.0), zero, zero] }
}

test "the placement carries the whole character" {
  turn = Quat.from_rotation_vector(vec3(0.0, 0.0, pi / 2.0))
  placement = Transform { turn, at: vec3(1.0, 2.0, 3.0) }
  solution = solve(arm(), Request { placement, pose: arm().rest_pose() })
  expect is_near(solution.world[arm_hand].at, vec3(1.55, 2.0, 3.0))
}

test "a pose or a placement that means nothing is refused" {
  pose = arm().rest_pose()
  nowhere = vec3(0.0, each(F64.nan(), F64.infinity()), 0.0)
  expect solve(arm(), Request { pose: Pose { ..pose, angles: [zero] } }) fails :bad_pose
  expect solve(arm(), Request { pose: Pose { ..pose, shift: nowhere } }) fails :bad_pose
  expect solve(arm(), Request {
    pose: Pose { ..pose, angles: [zero, nowhere, zero] },
  }) fails :bad_pose

  placement = each(
    Transform { turn: Quat.identity(), at: nowhere },
    Transform { turn: Quat { parts: [0.0; 4] }, at: zero },
  )
  expect solve(arm(), Request { placement, pose }) fails :bad_placement
}

fn reach_with_arm(take targets: List<Target>) -> Solution {
  solve(arm(), Request { pose: arm().rest_pose(), targets })
}

fn hand_at(position: Vec3) -> Target { Target { joint: arm_hand, position } }

test "a hand gets to a target in reach, with the elbow angle that trigonometry gives" {
  position = vec3(0.1, -0.2, 0.3)
  solution = reach_with_arm([hand_at(position)])
  expect is_near(solution.world[arm_hand].at, position, 1e-7)
  expect solution.shortfalls[0].distance < 1e-7

  bend = ((position.length_squared() - 0.3 * 0.3 - 0.25 * 0.25) / (2.0 * 0.3 * 0.25)).acos()
  expect solution.pose.angles[1].x.is_near(-bend, 1e-6)
}

test "a straight arm points at a target out of reach, however far it is" {
  (direction, distance) = (vec3(0.6, 0.0, 0.8), each(0.6, 5.0, 1e9, 1e200, F64.max_value()))
  solution = reach_with_arm([hand_at(direction * distance)])
  expect is_near(solution.world[arm_hand].at, direction * 0.55, 1e-4)
  expect solution.shortfalls[0].distance.is_near(distance - 0.55, 1e-7 * distance)
}

test "an elbow stops at its limit for a target that's too near" {
  solution = reach_with_arm([hand_at(vec3(0.0, -0.02, 0.05))])
  folded = (0.3 * 0.3 + 0.25 * 0.25 + 2.0 * 0.3 * 0.25 * F64.cos(2.6)).sqrt()
  expect solution.pose.angles[1].x == -2.6
  expect solution.shortfalls[0].distance.is_near(folded - F64.hypot(0.02, 0.05), 1e-7)
}

test "two targets for one hand share the shortfall" {
  solution = reach_with_arm([hand_at(vec3(0.1, -0.3, 0.2)), hand_at(vec3(-0.1, -0.3, 0.2))])
  expect is_near(solution.world[arm_hand].at, vec3(0.0, -0.3, 0.2), 1e-6)
}

test "a target that means nothing is refused" {
  expect reach_with_arm([
    hand_at(zero),
    Target { joint: each(-1, 3), position: zero },
  ]) fails :bad_target_joint(1)
  expect reach_with_arm([
    hand_at(vec3(0.0, each(F64.nan(), F64.infinity()), 0.0)),
  ]) fails :bad_target(0)
}
