// Bends a character's limbs toward ranked hand and foot targets, within its joint limits.

import ./rig/geometry { Quat, Transform, cube }
import ./rig/problem { Problem }
import ./rig/skeleton { Pose, Skeleton, max_length }
import ./solver/bounds { Bounds }

// What the animator wants in one frame.
pub data Request {
  // Where the character's own frame is in the world. The solver never moves it.
  placement: Transform = Transform.identity(),
  // The keyed pose.
  pose: Pose,
}

pub data Solution {
  pose: Pose,
  // Each joint's rotation from its parent's frame, which includes its rest rotation.
  rotations: List<Quat>,
  // Each joint's position and rotation in the world.
  world: List<Transform>,
}

// Poses a frame that stands alone, such as the first of a clip.
export fn solve(skeleton: Skeleton, request: Request) -> Solution fails Problem {
  checked = check_request(skeleton, request)
  describe(skeleton, checked, Bounds.of(skeleton).nearest(checked.pose))
}

// Returns the request with its quaternions scaled to a length of 1.
fn check_request(skeleton: Skeleton, request: Request) -> Request fails Problem {
  if not skeleton.fits(request.pose) { fail :bad_pose }
  if not cube(max_length).has(request.placement.at) { fail :bad_placement }
  turn = request.placement.turn.normalize() else fail :bad_placement
  Request { ..request, placement: Transform { turn, at: request.placement.at } }
}

fn describe(skeleton: Skeleton, request: Request, pose: Pose) -> Solution {
  joints = skeleton.joints
  Solution {
    pose,
    rotations: List.filled_by(joints.size, index => joints[index].rotation(pose.angles[index])),
    world: skeleton.frames(pose).map(frame => request.placement.times(frame)),
  }
}
