// A fade's origin is the frame that it goes its share of the way from, in the character's frame.
// That should be its joint's in the free pose. But the free pose jumps as another share leaves or
// reaches 1, and a limb may not be in it as its own share leaves 0. So the origin glides there.

import ../rig/geometry { Quat, Transform, Vec3, zero }
import ./fade { Change, Fade }
import ./leash { turn_between }
import ./target { Target }

// In a frame, it closes this share of its gap, but no more than so many spans or radians. A
// tenth of a percent of those is the least, so that it gets there.
const closing_share = 0.1
const greatest_move = 0.005
const greatest_turn = 0.03

// Only an absurd target draws it over this many spans away, and then it starts over.
const greatest_gap = 3.0

// The free pose's own motion, from `before` to `after`, is followed without delay.
pub fn next_origin(
  fade: Fade,
  placement: Transform,
  last: Transform,
  before: Transform,
  after: Transform,
  span: F64,
) -> Transform {
  goal = placement.inverse().times(fade.target.frame_or(placement.times(last)))
  stray = if (last.at - before.at).length() <= greatest_gap * span {
    last.at - before.at
  } else {
    zero
  }

  gap = narrowed(stray, greatest_move * span, fade.position(), goal.at - last.at)
  twist =
    narrowed(turn_between(before, last), greatest_turn, fade.rotation(), turn_between(last, goal))
  Transform { at: after.at + gap, turn: Quat.from_rotation_vector(twist).times(after.turn) }
}

// A falling share takes the gap along with it, so that the limb is free as it reaches 0. That part
// goes no faster than the fade itself does along its `line`.
fn narrowed(gap: Vec3, greatest_step: F64, share: Change, line: Vec3) -> Vec3 {
  length = gap.length()
  var step = min(max(closing_share * length, 1e-3 * greatest_step), greatest_step)
  if share.to < share.from {
    step += (share.from - share.to) * min(length / share.from, line.length())
  }

  if step < length { gap * (1.0 - step / length) } else { zero }
}

// A Follower's start may have been posed for other weights, or by another Follower. So the origin
// starts as far from the free pose as the joint is `shown` from the line to what it would ask for.
pub fn first_origin(
  target: Target,
  placement: Transform,
  shown: Transform,
  free: Transform,
) -> Transform {
  asked = asked_frame(target, placement, free)
  twist = off_line(turn_between(free, shown), turn_between(free, asked))
  Transform {
    at: free.at + off_line(shown.at - free.at, asked.at - free.at),
    turn: Quat.from_rotation_vector(twist).times(free.turn),
  }
}

// Returns the way to the point from the nearest one that's between 0 and `end`.
fn off_line(point: Vec3, end: Vec3) -> Vec3 {
  along = (end / end.max_abs_component()).normalize_or_zero()
  point - along * point.dot(along).max_ignoring_nan(0.0).min_ignoring_nan(end.length())
}

// Returns the origins once each joint that has several targets is handed on between them.
pub fn handed_over(fades: [Fade], origins: [Transform], placement: Transform) -> List<Transform> {
  proved require origins.size == fades.size

  claim result.size == fades.size

  // Only a share that's falling gives in to another target.
  claim every index, fade in fades { fade.keeps_unless_falling(origins[index], result[index]) }

  List.filled_by(fades.size, index => {
    var origin = origins[index]
    for other, heir in fades {
      invariant fades[index].keeps_unless_falling(origins[index], origin)

      if other == index or heir.target.joint != fades[index].target.joint { continue }
      origin =
        fades[index].handing_over(origin, heir, asked_frame(heir.target, placement, origins[other]))
    }

    origin
  })
}

// Returns what the target asks for in the character's frame.
fn asked_frame(target: Target, placement: Transform, origin: Transform) -> Transform {
  placed = placement.times(origin)
  placement.inverse().times(target.asked_from(placed).frame_or(placed))
}
