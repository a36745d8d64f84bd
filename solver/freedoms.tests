import random
import ../rig/samples {
  JointCount, arm, arm_elbow, arm_hand, is_near, random_pose, random_skeleton,
}
import ./leash { turn_between }

test "only the unlocked angles above a marker are free" {
  skeleton = arm()
  expect Freedoms(skeleton, [Marker { joint: arm_hand }]).rows.size == 4
  expect Freedoms(skeleton, [Marker { joint: arm_elbow }]).rows.size == 3
}

test "a linkage predicts where a small step takes its marker" (seed: Int, size: JointCount) {
  var rng = random.new(seed)
  skeleton = random_skeleton(edit rng, size)
  pose = random_pose(edit rng, skeleton)
  marker = Marker { joint: size - 1, axis: Axis.all.get(rng.below(6)) }
  freedoms = Freedoms(skeleton, [marker, Marker { joint: rng.below(size) }])
  step = freedoms.rows.map(_ => 1e-6 * (rng.float() - 0.5))

  frames = skeleton.frames(pose)
  linkage = freedoms.linkage(marker, frames, freedoms.motions(pose, frames))
  after = marker.value(skeleton, skeleton.frames(freedoms.moved(pose, step)))
  expect is_near(marker.value(skeleton, frames) + freedoms.movement(linkage, step), after, 1e-10)
}

test "a turn's linkage predicts how a small step turns its joint" (seed: Int, size: JointCount) {
  var rng = random.new(seed)
  skeleton = random_skeleton(edit rng, size)
  (pose, joint) = (random_pose(edit rng, skeleton), rng.below(size))
  freedoms = Freedoms(skeleton, [Marker { joint: rng.below(size), axis: :x }])
  step = freedoms.rows.map(_ => 1e-6 * (rng.float() - 0.5))

  frames = skeleton.frames(pose)
  linkage = freedoms.turn_linkage(joint, freedoms.motions(pose, frames))
  after = skeleton.frames(freedoms.moved(pose, step))
  expect is_near(freedoms.movement(linkage, step), turn_between(frames[joint], after[joint]), 1e-10)
}

test "a spring's energy is right to the second order, even on a straight arm" (seed: Int) {
  var rng = random.new(seed)
  skeleton = arm()
  (pose, marker) = (skeleton.rest_pose(), Marker { joint: arm_hand })
  freedoms = Freedoms(skeleton, [marker])
  step = freedoms.rows.map(_ => 1e-3 * (rng.float() - 0.5))

  frames = skeleton.frames(pose)
  miss = marker.value(skeleton, frames) - Vec3 { x: 1.0, y: 2.0, z: 3.0 }
  var energy = freedoms.damped(0.0)
  linkage = freedoms.linkage(marker, frames, freedoms.motions(pose, frames))
  freedoms.add_spring(edit energy, linkage, Spring { weight: 1.0, miss, force: miss })

  after = marker.value(skeleton, skeleton.frames(freedoms.moved(pose, step)))
    - Vec3 { x: 1.0, y: 2.0, z: 3.0 }
  expect energy.value_at(step).is_near((after.length_squared() - miss.length_squared()) / 2.0, 2e-9)
}
