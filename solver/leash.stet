// Keeps every joint near where it was in the last frame, and facing much the same way. A speed
// limit can't, since a spine that turns at a fraction of the limit still flings the head about.

import ../rig/geometry { Transform, Vec3 }
import ../rig/skeleton { Pose, Skeleton }

// A leash is slack for a share of its length, and then pulls harder and harder. So the less a move
// gains, the more slowly it's made.
pub const gentle_slack = 0.33
pub const brisk_slack = 0.75
const hurried_slack = 0.9

// The pull at full length, which is more than a target's position ever pulls with.
const full_pull = 2.0

// A bone that twists moves no joint, but it does move the skin. So a turn of a radian counts as a
// move of this many spans, which is 10 cm on a human.
const girth = 0.08

// Ties each joint to its frame in `anchors`. The length is in spans, and may be infinite.
pub data Leash { anchors: List<Transform>, length: F64, slack: F64 = gentle_slack }

// Returns how many spans the joint that moves most is from one list of frames to the other.
pub fn longest_move(skeleton: Skeleton, before: [Transform], after: [Transform]) -> F64 {
  require after.size == before.size

  claim every stride: F64 {
    (result <= stride)
      == (stride >= 0.0
        and every joint, frame in before { spans_between(skeleton, frame, after[joint]) <= stride })
  }

  var longest = 0.0
  for joint, frame in before {
    longest = max(longest, spans_between(skeleton, frame, after[joint]))
  }

  longest
}

pub fn spans_between(skeleton: Skeleton, frame: Transform, other: Transform) -> F64 {
  (other.at - frame.at).length() / skeleton.span
}

// Returns the rotation vector from one frame to the other, in the character's frame.
pub fn turn_between(frame: Transform, other: Transform) -> Vec3 {
  other.turn.times(frame.turn.inverse()).to_rotation_vector()
}

// Returns how many spans the turn from one frame to the other counts as.
pub fn spans_turned(frame: Transform, other: Transform) -> F64 {
  girth * turn_between(frame, other).length()
}

fn longest_turn(before: [Transform], after: [Transform]) -> F64 {
  require after.size == before.size

  claim every stride: F64 {
    (result <= stride)
      == (stride >= 0.0
        and every joint, frame in before { spans_turned(frame, after[joint]) <= stride })
  }

  var longest = 0.0
  for joint, frame in before { longest = max(longest, spans_turned(frame, after[joint])) }
  longest
}

// Returns the longest of the joints' moves and turns, in spans.
pub fn longest_change(skeleton: Skeleton, before: [Transform], after: [Transform]) -> F64 {
  require after.size == before.size

  max(longest_move(skeleton, before, after), longest_turn(before, after))
}

// Returns the share of its length that the frames take up.
pub fn Leash.share_used(self, skeleton: Skeleton, frames: [Transform]) -> F64 {
  require frames.size == @anchors.size

  longest_change(skeleton, @anchors, frames) / @length
}

pub fn Leash.allows(self, skeleton: Skeleton, frames: [Transform]) -> Bool {
  require frames.size == @anchors.size

  longest_change(skeleton, @anchors, frames) <= @length
}

// Returns the leash that a pin may hurry on, when the placement would carry it away.
pub fn Leash.doubled(self) -> Leash {
  Leash { anchors: @anchors, length: 2.0 * @length, slack: hurried_slack }
}

// Returns the leash for whatever comes after a pin that has hurried to these frames. It's slack for
// as far as the pin had to go, or the body would twist to undo that.
pub fn Leash.let_out_to(self, skeleton: Skeleton, frames: [Transform]) -> Leash {
  require frames.size == @anchors.size

  claim identical(result, Leash { ..@doubled(), slack: result.slack })

  long = @doubled()
  Leash { ..long, slack: long.share_used(skeleton, frames).clamp(gentle_slack, hurried_slack) }
}

// Whether `after` is within the leash, or hasn't moved at all.
pub spec fn Leash.is_kept(self, skeleton: Skeleton, before: Pose, after: Pose) -> Bool {
  identical(after, before)
    or (skeleton.has_joints_of(after)
      and @anchors.size == skeleton.joints.size
      and @allows(skeleton, skeleton.frames(after)))
}

// What the leash does to a joint that has taken up the slack. As the joint moves on, the cost grows
// at the rate of the pull, and the pull at the rate of the stiffness.
pub data Tug {
  joint: Int,
  // Whether `moved` is a rotation vector. Otherwise it's in spans.
  is_turn: Bool,
  moved: Vec3,
  cost: F64,
  pull: F64,
  stiffness: F64,
}

pub fn Leash.tugs(self, skeleton: Skeleton, frames: [Transform]) -> List<Tug> {
  require frames.size == @anchors.size

  claim every tug in result { 0 <= tug.joint < frames.size }

  var tugs = List<Tug>()
  for joint, anchor in @anchors {
    moved = (frames[joint].at - anchor.at) / skeleton.span
    if @tug(joint, false, moved) is some(tug) { tugs.push(tug) }
    if @tug(joint, true, turn_between(anchor, frames[joint])) is some(tug) { tugs.push(tug) }
  }

  tugs
}

fn Leash.tug(self, joint: Int, is_turn: Bool, moved: Vec3) -> Tug? {
  claim if result is some(tug) { tug.joint == joint }

  length = if is_turn { @length / girth } else { @length }
  stretch = moved.length() - @slack * length
  if not stretch > 0.0 { return none }

  pull = full_pull * (stretch / ((1.0 - @slack) * length)).powi(2)
  Tug { joint, is_turn, moved, cost: pull * stretch / 3.0, pull, stiffness: 2.0 * pull / stretch }
}
