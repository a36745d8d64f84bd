// Why the library refused its input. A number is the position of the item that's at fault.
pub type Problem =
  | no_joints
  | bad_parent(Int)
  | bad_offset(Int)
  | bad_rest(Int)
  | bad_limits(Int)
  | bad_stiffness(Int)
  | bad_travel
  | bad_placement
  | bad_pose
  | bad_target_joint(Int)
  | bad_target(Int)
  | bad_speed_limit
  // Only the C++ wrapper can be given this, since Stet has no such Axis.
  | bad_twist_axis(Int)
  | bad_weight(Int)
  | bad_lock(Int)

// Says what was wrong, for a person to read.
export fn Problem.message(self) -> Text {
  match self {
    :no_joints => "a skeleton needs at least one joint"
    :bad_parent(joint) =>
      "joint {joint} needs an earlier joint as its parent, unless it's the first"
    :bad_offset(joint) => "joint {joint} needs an offset of finite numbers, up to 1e150"
    :bad_rest(joint) => "joint {joint} has a rest rotation that's zero or isn't finite"
    :bad_limits(joint) => "joint {joint} needs limits from low to high, in radians within 2 pi of 0"
    :bad_stiffness(joint) => "joint {joint} needs a finite stiffness above 0"
    :bad_travel => "the root's travel has to go from low to high, within 1e150 of 0"
    :bad_placement => "the placement needs a position within 1e150 of 0, and a rotation"
    :bad_pose => "the pose needs a finite shift, and finite angles or a rotation for each joint"
    :bad_target_joint(target) => "target {target} is for a joint that the skeleton doesn't have"
    :bad_target(target) => "target {target} has a number that isn't finite, or a rotation of zeros"
    :bad_speed_limit => "a speed limit has to be above 0"
    :bad_twist_axis(joint) => "joint {joint} needs x, y or z as its twist axis"
    :bad_weight(target) => "target {target} needs weights from 0 to 1"
    :bad_lock(lock) => "lock {lock} is for a joint that the skeleton doesn't have"
  }
}
