// The proof that bones keep their lengths, to within rounding. The prover can only bound rounding
// for numbers of a known size, so this is about a character that's measured in meters or
// centimeters. Tests try other sizes.

import ./geometry { Quat, Transform, Vec3, cube, is_unit }
import ./skeleton { Skeleton }

pub spec fn has_true_bones(skeleton: Skeleton, world: [Transform]) -> Bool {
  world.size == skeleton.joints.size and every index, joint in skeleton.joints {
    if joint.parent is some(parent) { spans(joint.offset, world[parent].at, world[index].at) }
  }
}

// Whether two places are a bone's length apart. For a bone of 0.3 m, that's to within 0.002 mm.
spec fn spans(bone: Vec3, from: Vec3, to: Vec3) -> Bool {
  if cube(100.0).has(bone) and cube(1e5).has(from) {
    ((to - from).length_squared() - bone.length_squared()).abs() <= 1e-6
  }
}

pub proof fn joined_bones_are_true(
  skeleton: Skeleton,
  base: Transform,
  angles: [Vec3],
  world: [Transform],
) {
  require world.size == skeleton.joints.size, angles.size == skeleton.joints.size
  require every index in 0..world.size { skeleton.is_joined(index, base, angles, world) }

  claim has_true_bones(skeleton, world)

  prove every index, joint in skeleton.joints {
    if joint.parent is some(parent) { spans(joint.offset, world[parent].at, world[index].at) }
  } by {
    if joint.parent is some(parent) {
      prove skeleton.is_joined(index, base, angles, world)
      a_frame_keeps_a_length(world[parent], joint.offset)
    }
  }
}

proof fn a_frame_keeps_a_length(frame: Transform, bone: Vec3) {
  require is_unit(frame.turn)

  claim spans(bone, frame.at, frame.transform_point(bone))

  if cube(100.0).has(bone) and cube(1e5).has(frame.at) {
    turned = frame.turn.rotate(bone)
    turning_keeps_a_length(frame.turn, bone)
    a_short_vector_has_small_parts(turned)
    moving_rounds_a_little(turned, frame.at)
    moved = (frame.at + turned) - frame.at
    close_vectors_have_close_lengths(turned, moved)
    errors_add_up(bone.length_squared(), turned.length_squared(), moved.length_squared())
    prove identical(frame.transform_point(bone), frame.at + turned)
  }
}

proof fn errors_add_up(first: F64, second: F64, third: F64) {
  require 0.0 <= first <= 31_000.0, (second - first).abs() <= 2e-7, (third - second).abs() <= 5e-7

  claim (third - first).abs() <= 1e-6
}

proof fn turning_keeps_a_length(turn: Quat, bone: Vec3) {
  require is_unit(turn), cube(100.0).has(bone)

  claim (turn.rotate(bone).length_squared() - bone.length_squared()).abs() <= 2e-7
  claim cube(1e4).has(turn.rotate(bone))
}

proof fn a_short_vector_has_small_parts(vector: Vec3) {
  require cube(1e4).has(vector), vector.length_squared() <= 31_000.0

  claim cube(200.0).has(vector)
}

proof fn moving_rounds_a_little(vector: Vec3, from: Vec3) {
  require cube(200.0).has(vector), cube(1e5).has(from)

  claim are_close((from + vector) - from, vector) and cube(201.0).has((from + vector) - from)
}

proof fn close_vectors_have_close_lengths(vector: Vec3, other: Vec3) {
  require cube(200.0).has(vector), cube(201.0).has(other), are_close(other, vector)

  claim (other.length_squared() - vector.length_squared()).abs() <= 5e-7
}

spec fn are_close(a: Vec3, b: Vec3) -> Bool {
  (a.x - b.x).abs() <= 1e-10 and (a.y - b.y).abs() <= 1e-10 and (a.z - b.z).abs() <= 1e-10
}
