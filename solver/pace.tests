import ../rig/geometry { Transform, cube, vec3 }
import ../rig/samples { arm, arm_hand }
import ./target { Target, stages_of }

test "the stride is calm again five seconds after any jump" {
  (far, travel) = (each(1.0, 1e3, 1e150, 1e300), each(0.0, 1e150))
  skeleton = Skeleton(arm().joints, cube(travel))
  pose = skeleton.rest_pose()
  var pace = Pace()
  for frame in 0..310 {
    position = if frame == 1 { vec3(far, far, far) } else { vec3(0.0, -0.3, 0.3) }
    stages = stages_of([Target { joint: arm_hand, position }], skeleton, Transform.identity())
    pace = pace.next(skeleton, stages, Transform.identity(), pose, pose, pose)
    if frame == 1 { expect pace.strides().all(stride => stride > 1.0) }
  }

  expect pace.strides().all(stride => stride == 0.012)
}

test "a keyed turn only sets the pace if its joint carries a marker" {
  (skeleton, pose) = (arm(), arm().rest_pose())
  (joint, is_hurried) = each((0, true), (arm_hand, false))
  var keyed = copy pose
  keyed.angles[joint].y = 1.0
  targets = [Target { joint: arm_hand, position: vec3(0.0, -0.55, 0.0) }]
  stages = stages_of(targets, skeleton, Transform.identity())
  expect (Pace().next(skeleton, stages, Transform.identity(), pose, pose, keyed).strides()[2]
      > 0.012)
    == is_hurried
}
