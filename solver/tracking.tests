import random
import ../rig/geometry { Transform, cube }
import ../rig/samples { JointCount, random_pose, random_skeleton, random_vector }
import ./target { Target, stages_of }

test "slow targets never move or turn a joint far in a frame, whatever the skeleton or the speed limit" (
  seed: Int,
  size: JointCount,
) {
  check_slow_targets(seed, size)
}

test "two slow targets of different ranks for one joint aren't taken for one that jumps" {
  check_slow_targets(327683, 2)
}

fn check_slow_targets(seed: Int, size: JointCount) {
  var rng = random.new(seed)
  skeleton = random_skeleton(edit rng, size)
  keyed = random_pose(edit rng, skeleton)
  fastest = [0.15, 1.0, F64.infinity()][rng.below(3)]
  speeds = Speeds { limit: SpeedLimit { turn: fastest, shift: fastest } }

  var frames = skeleton.frames(keyed)
  var targets = List.filled_by(1 + rng.below(3), _ => {
    joint = rng.below(size)
    Target { joint, position: frames[joint].at, rank: rng.below(2) }
  })

  // On a human, the targets would go at 2 mm a frame, and a joint could move by 15 mm, and turn by
  // 9 degrees.
  (speed, max_move) = (0.00165 * skeleton.span, 0.0124 * skeleton.span)
  velocities = targets.map(_ => random_vector(edit rng, cube(1.0)).normalize_or_zero() * speed)
  placement = Transform.identity()
  var trail = Trail(keyed)
  for _ in 0..40 {
    // Only a limb that has to go around may move faster.
    if trail.detour is some(detour) and detour.goes_around { return }

    for index, velocity in velocities { targets[index].position += velocity }
    trail.advance(skeleton, speeds, stages_of(targets, skeleton, placement), placement, keyed)
    before = replace(edit frames, skeleton.frames(trail.pose))
    for joint, frame in frames {
      expect (frame.at - before[joint].at).length() <= max_move
      expect before[joint].turn.inverse().times(frame.turn).to_rotation_vector().length() <= 0.155
    }
  }
}
