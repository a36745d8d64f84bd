import math { pi }
import ./rig/geometry { vec3, zero }
import ./rig/samples { arm, arm_hand, is_near }

test "a pose is brought within the limits" {
  pose = Pose {
    shift: vec3(1.0, 0.0, 0.0),
    angles: [vec3(0.5, 9.0, -9.0), vec3(1.0, 1.0, 0.0), zero],
  }

  expect solve(arm(), Request { pose }).pose
    == Pose { shift: zero, angles: [vec3(0.5, 2.0, -2.0), zero, zero] }
}

test "the placement carries the whole character" {
  turn = Quat.from_rotation_vector(vec3(0.0, 0.0, pi / 2.0))
  placement = Transform { turn, at: vec3(1.0, 2.0, 3.0) }
  solution = solve(arm(), Request { placement, pose: arm().rest_pose() })
  expect is_near(solution.world[arm_hand].at, vec3(1.55, 2.0, 3.0))
}

test "a pose or a placement that means nothing is refused" {
  pose = arm().rest_pose()
  nowhere = vec3(0.0, each(F64.nan(), F64.infinity()), 0.0)
  expect solve(arm(), Request { pose: Pose { ..pose, angles: [zero] } }) fails :bad_pose
  expect solve(arm(), Request { pose: Pose { ..pose, shift: nowhere } }) fails :bad_pose
  expect solve(arm(), Request {
    pose: Pose { ..pose, angles: [zero, nowhere, zero] },
  }) fails :bad_pose

  placement = each(
    Transform { turn: Quat.identity(), at: nowhere },
    Transform { turn: Quat { parts: [0.0; 4] }, at: zero },
  )
  expect solve(arm(), Request { placement, pose }) fails :bad_placement
}
