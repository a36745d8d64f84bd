import math { pi }
import random
import ./geometry { vec3 }
import ./samples {
  JointCount, random_pose, random_skeleton, arm, arm_elbow, arm_hand, arm_joints, hinge, is_near,
  no_range,
}

fn arm_with_elbow(change: fn(edit Joint)) -> Skeleton {
  var joints = arm_joints()
  change(edit joints[arm_elbow])
  Skeleton(joints, no_range)
}

test "a bent elbow carries the hand forward" {
  frames = arm().frames(Pose { shift: zero, angles: [zero, vec3(-pi / 2.0, 0.0, 0.0), zero] })
  expect is_near(frames[arm_elbow].at, vec3(0.0, -0.3, 0.0))
  expect is_near(frames[arm_hand].at, vec3(0.0, -0.3, 0.25))
}

test "a twist turns a swung limb about its own length" {
  angles: List<Vec3> = [vec3(0.0, pi / 2.0, pi / 2.0), vec3(-pi / 2.0, 0.0, 0.0), zero]
  frames = arm().frames(Pose { shift: vec3(0.0, 0.0, 1.0), angles })
  expect is_near(frames[arm_elbow].at, vec3(0.3, 0.0, 1.0))
  expect is_near(frames[arm_hand].at, vec3(0.3, 0.25, 1.0))
}

test "a rest rotation turns the bones below it, and never scales them" {
  skeleton = arm_with_elbow((edit elbow) => { elbow.rest = Quat { parts: [0.0, 0.0, 3.0, 3.0] } })
  expect is_near(skeleton.frames(skeleton.rest_pose())[arm_hand].at, vec3(0.25, -0.3, 0.0))
}

test "a pose comes back from its rotations, of either sign" (seed: Int, size: JointCount) {
  var rng = random.new(seed)
  skeleton = random_skeleton(edit rng, size)
  pose = random_pose(edit rng, skeleton)
  rotations = List.filled_by(size, index => {
    [x, y, z, real] = skeleton.joints[index].rotation(pose.angles[index]).parts
    scale = [1.0, -1.0, 3.0][rng.below(3)]
    Quat { parts: [x * scale, y * scale, z * scale, real * scale] }
  })

  back = skeleton.pose_from_rotations(pose.shift, rotations)
  for index, angles in pose.angles { expect is_near(back.angles[index], angles, 1e-9) }
}

test "a hinge that goes past half a turn gets its own angle back" {
  axis = each(Axis.all)
  elbow = Joint { ..arm_joints()[arm_elbow], limits: hinge(axis, 0.0, 5.0) }
  expect is_near(elbow.angles_for(elbow.rotation(axis.times(4.5))), axis.times(4.5))
}

test "rotations that mean nothing are refused" {
  expect arm().pose_from_rotations(zero, [Quat.identity()]) fails :bad_pose
  expect arm().pose_from_rotations(zero, [Quat { parts: [0.0; 4] }; 3]) fails :bad_pose
}

test "joints that don't form a tree are refused" {
  expect Skeleton([], no_range) fails :no_joints
  expect Skeleton(arm_joints()[1..], no_range) fails :bad_parent(0)
  parent: Int? = each(none, some(-1), some(1), some(2))
  expect arm_with_elbow((edit elbow) => { elbow.parent = parent }) fails :bad_parent(1)
}

test "numbers that mean nothing are refused" {
  bad = each(F64.nan(), F64.infinity(), -F64.infinity())
  expect arm_with_elbow((edit elbow) => { elbow.offset.y = bad }) fails :bad_offset(1)
  expect arm_with_elbow((edit elbow) => { elbow.rest.parts[0] = bad }) fails :bad_rest(1)
  expect arm_with_elbow((edit elbow) => { elbow.limits.high.z = bad }) fails :bad_limits(1)
  expect arm_with_elbow((edit elbow) => { elbow.stiffness = bad }) fails :bad_stiffness(1)
  expect Skeleton(arm_joints(), cube(bad)) fails :bad_travel
}

test "limits that are backward or in degrees are refused" {
  limits = each(hinge(:x, 1.0, -1.0), hinge(:x, 0.0, 150.0))
  expect arm_with_elbow((edit elbow) => { elbow.limits = limits }) fails :bad_limits(1)
}

test "a rest rotation of any size but 0 is accepted, and never scales a bone" {
  size = each(5e-324, 1e-200, 2e-162, 1e-160, 1e200, F64.max_value())
  skeleton = arm_with_elbow((edit elbow) => { elbow.rest = Quat { parts: [0.0, 0.0, size, size] } })
  expect is_near(skeleton.frames(skeleton.rest_pose())[arm_hand].at, vec3(0.25, -0.3, 0.0))
}
