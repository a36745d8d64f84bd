// A lower rank that strains for its target takes the body to its limits. That costs a higher rank
// nothing while it's still. Once it moves, its limb may have no way left to follow, so the lower
// rank has to make room before that happens.

import ../rig/geometry { Axis, Range, Vec3 }
import ../rig/skeleton { Pose, Skeleton }
import ./freedoms { Habit }
import ./marker { Marker }
import ./room { room_habit }

// An angle is cramped in this share of its range at each end, and the more so the nearer its limit.
// A lower rank defers in full once that adds up to `full_cramp` angles that are on their limits.
const cramped_share = 0.15
const full_cramp = 3.0

// With no cramp, it still defers by this share. Otherwise it would snap a knee straight again as
// soon as that had room.
const least_share = 0.1

// The greatest share of the way that the higher ranks' joints go in a frame, as they make room.
const room_rate = 0.15

// The root also retreats to its keyed shift. A pull can draw the body past a higher-ranked hand,
// which would then have to go through it to follow its target. That's a large motion, so it's only
// made at the full rate for as much cramp as a cornered arm has.
const retreat_rate = 0.2
const cornered_cramp = 10.0

// A head has no limb to follow its target with, so the whole body has to go, and can lean into a
// corner while the lower rank is at ease. A marker counts as such if it has fewer spans of bones to
// itself than this, as any does on a human but a hand or a foot.
const least_limb = 0.6

// For such a marker, the body makes room with no strain, and in full from this much cramp.
const first_cramp = 0.5

// Whether little but the joints that are `shared` moves the marker.
pub fn lacks_a_limb(skeleton: Skeleton, marker: Marker, shared: [Bool]) -> Bool {
  proved require marker.is_on(skeleton) and shared.size == skeleton.joints.size

  // No angle moves the root, so none can corner it.
  if marker.carrier(skeleton) is none { return false }

  var own = 0.0, at = marker.joint
  while not shared[at] {
    invariant 0 <= at < shared.size
    decreases at

    joint = skeleton.joints[at]
    at = joint.parent else break
    own += joint.offset.length()
  }

  own < least_limb * skeleton.span
}

// What a stage owes to the higher ranks that are moving.
pub data Deference {
  // From 0 to 1.
  share: F64,
  // Whether one of them has no limb of its own. Then the legs have to make room too, so the higher
  // ranks that are still count in `carries`.
  is_for_body: Bool,
  // Which joints move their markers. The stage is free to use the others.
  carries: List<Bool>,
  keyed_shift: Vec3,
}

pub spec fn Deference.is_for(self, skeleton: Skeleton) -> Bool {
  @carries.size == skeleton.joints.size
}

// Returns what the stage's aims are weighed against in the frame after `previous`. The strain, from
// 0 to 1, says how much they're in the way.
pub fn Deference.habit(self, skeleton: Skeleton, previous: Pose, strain: F64) -> Habit {
  proved require @is_for(skeleton) and skeleton.has_joints_of(previous)

  claim skeleton.has_joints_of(result.pose)

  cramp = @cramp(skeleton, previous)
  owed = @share * strain
  share = owed * (cramp / full_cramp).clamp(least_share, 1.0)
  var habit = room_habit(skeleton, previous, @carries, room_rate, share)

  corner = if @is_for_body { full_cramp } else { cornered_cramp }
  retreat = retreat_rate * owed * min(cramp / corner, 1.0)
  habit.pose.shift = previous.shift + (@keyed_shift - previous.shift) * retreat
  habit
}

// Returns the strain that the body makes room for, even if the stage has none.
pub fn Deference.least_strain(self, skeleton: Skeleton, previous: Pose) -> F64 {
  proved require @is_for(skeleton) and skeleton.has_joints_of(previous)

  if @is_for_body { min(@cramp(skeleton, previous) / first_cramp, 1.0) } else { 0.0 }
}

// Returns how near their limits the joints are that move the higher ranks.
pub fn Deference.cramp(self, skeleton: Skeleton, pose: Pose) -> F64 {
  proved require @is_for(skeleton) and skeleton.has_joints_of(pose)

  var cramp = 0.0
  for index, joint in skeleton.joints {
    if @carries[index] { cramp += cramp_of(pose.angles[index], joint.limits) }
  }

  cramp
}

// Each angle counts for 1 on a limit, and for nothing if it has room, or no range at all.
fn cramp_of(angles: Vec3, limits: Range) -> F64 {
  Axis.all.sum(axis => {
    room = min(axis.of(angles - limits.low), axis.of(limits.high - angles))
    margin = cramped_share * axis.of(limits.high - limits.low)
    if room < margin { (1.0 - room / margin).powi(2) } else { 0.0 }
  })
}
