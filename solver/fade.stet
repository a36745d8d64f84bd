// Follows one target's shares from a frame to the next.

import math { pi }
import ../rig/geometry { Transform, partly_moved, partly_turned }
import ../rig/skeleton { Skeleton }
import ./leash { spans_between, spans_turned, turn_between }
import ./stage { Part }
import ./target { Target, have_joints, is_fading }

// A target as a frame had it. Its fade started from `origin`, in the character's frame.
pub data Snapshot { target: Target, origin: Transform = Transform.identity() }

// A target that isn't in one of the two frames has a weight of 0 there.
pub data Fade { last: Snapshot, target: Target }

pub spec fn Fade.is_for(self, skeleton: Skeleton) -> Bool {
  0 <= @target.joint < skeleton.joints.size and 0 <= @last.target.joint < skeleton.joints.size
}

pub spec fn are_taken_of(snapshots: [Snapshot], skeleton: Skeleton) -> Bool {
  every snapshot in snapshots { 0 <= snapshot.target.joint < skeleton.joints.size }
}

// Returns a fade for each target, and then one for each snapshot whose target is gone.
pub fn fades_of(targets: [Target], snapshots: [Snapshot], skeleton: Skeleton) -> List<Fade> {
  claim result.size >= targets.size
  claim every index, target in targets { identical(result[index].target, target) }
  claim if are_taken_of(snapshots, skeleton) and have_joints(targets, skeleton) {
    every fade in result { fade.is_for(skeleton) }
  }

  // A joint may have several targets, in any order. Two are the same if each is the other's
  // nearest.
  lasts = snapshots.map(snapshot => snapshot.target)
  heirs = lasts.map(last => nearest(last, targets, skeleton))
  var fades = List<Fade>(), is_kept = List.filled(snapshots.size, false)
  for index, target in targets {
    if nearest(target, lasts, skeleton) is some(at) and heirs[at] == some(index) {
      is_kept[at] = true
      fades.push(Fade { last: snapshots[at], target })
    } else {
      fades.push(Fade { last: Snapshot { target: Target { ..target, weight: 0.0 } }, target })
    }
  }

  for at, last in snapshots {
    if not is_kept[at] {
      fades.push(Fade { last, target: Target { ..last.target, weight: 0.0 } })
    }
  }

  fades
}

fn nearest(target: Target, others: [Target], skeleton: Skeleton) -> Int? {
  claim if result is some(at) { 0 <= at < others.size }

  at = try others.find_min_by(
    other => (
      other.joint != target.joint,
      other.rank != target.rank,
      (other.position - target.position).max_abs_component() / skeleton.span
        + (other.position_share() - target.position_share()).abs(),
    )
  )

  if others[at].joint == target.joint { at } else { none }
}

// The share of a position or a rotation, in the last frame and in this one.
pub data Change { from: F64, to: F64 }

pub fn Fade.position(self) -> Change {
  Change { from: @last.target.position_share(), to: @target.position_share() }
}

pub fn Fade.rotation(self) -> Change {
  Change { from: @last.target.rotation_share(), to: @target.rotation_share() }
}

fn Change.crosses_one(self) -> Bool {
  (@from == 1.0 and is_fading(@to)) or (is_fading(@from) and @to == 1.0)
}

fn Change.is_under_way(self) -> Bool { @to > 0.0 and @to != @from }

fn Change.ends(self) -> Bool { is_fading(@from) and @to == 0.0 }

// One that's added or taken away at full weight is left to count as a jump.
fn Change.is_recalled(self) -> Bool { not @ends() and (@from > 0.0 or is_fading(@to)) }

// A goal's turn lengthens the stride by a span for each radian, which at a fade's usual speed would
// take the leash off and let an elbow snap. So only this much of the fade's turn is counted.
const counted_turn = 0.15

fn Change.recalled_turn(self) -> F64 {
  if @to == 0.0 { @from } else { @to + (@from - @to) * counted_turn }
}

// Whether a share leaves or reaches 1 by a fade, which changes what the free pose is.
pub fn Fade.crosses_one(self) -> Bool { @position().crosses_one() or @rotation().crosses_one() }

// Returns the parts of the last frame's target whose shares are changing.
pub fn Fade.changing(self) -> List<Part> {
  Target { rank, joint, .. } = @last.target
  var parts = List<Part>()
  if @position().is_under_way() { parts.push(Part { rank, joint, is_rotation: false }) }
  if @rotation().is_under_way() { parts.push(Part { rank, joint, is_rotation: true }) }
  parts
}

// Returns the last frame's origin. At a share of 0 that's where the joint was `shown`, and at a
// share of 1 any will do, so it's the `free` one.
pub fn Fade.last_origin(self, shown: Transform, free: Transform) -> Transform {
  Transform {
    at: @origin_at(@position().from, shown, free).at,
    turn: @origin_at(@rotation().from, shown, free).turn,
  }
}

fn Fade.origin_at(self, share: F64, shown: Transform, free: Transform) -> Transform {
  if share == 0.0 { shown } else if share == 1.0 { free } else { @last.origin }
}

// As this target fades out, its joint may be handed to another that's fading in. Then it mustn't be
// held back as this share reaches 0, or the other reaches 1. So this returns the origin, drawn
// toward what the other has `asked` for by enough to get there on time.
pub fn Fade.handing_over(self, origin: Transform, heir: Fade, asked: Transform) -> Transform {
  Transform {
    at: partly_moved(origin.at, asked.at, @position().handed_to(heir.position())),
    turn: partly_turned(origin.turn, asked.turn, @rotation().handed_to(heir.rotation())),
  }
}

pub spec fn Fade.keeps_unless_falling(self, origin: Transform, after: Transform) -> Bool {
  (@position().to < @position().from or identical(after.at, origin.at))
    and (@rotation().to < @rotation().from or identical(after.turn, origin.turn))
}

fn Change.handed_to(self, heir: Change) -> F64 {
  is_leaving = is_fading(@to) and @to < @from
  is_coming = heir.to > 0.0 and heir.from < 1.0 and heir.from <= heir.to
  if not (is_leaving and is_coming) { return 0.0 }
  1.0 - (@to / @from) * ((1.0 - heir.to) / (1.0 - heir.from))
}

// Returns what the last frame would have asked for from `then`, had it listed what fades in now,
// and not what has faded out. This frame's origin is `now`. The last placement has put both in the
// world.
pub fn Fade.recalled(self, then: Transform, now: Transform) -> Target? {
  claim if result is some(target) { target.joint == @last.target.joint }

  if not @position().is_recalled() { return none }
  rotation = if @rotation().is_recalled() {
    @last.target.rotation else @target.rotation
  } else {
    none
  }

  recalled = Target { ..@last.target, rotation }.part_way(
    then,
    @position().from,
    @rotation().recalled_turn(),
  )
  if not @changes_sides(then, now) { return recalled }

  // The animator made no jump, so the body mustn't take it for one.
  Target { ..recalled, rotation: @target.asked_from(now).rotation }
}

// Whether the shorter turn has passed half a circle, and so goes the other way around.
fn Fade.changes_sides(self, then: Transform, now: Transform) -> Bool {
  last_turn = turn_between(then, @last.target.frame_or(then))
  turn = turn_between(now, @target.frame_or(now))
  is_fading(@rotation().to) and (turn - last_turn).length() > 1.5 * pi
}

// Returns how many spans the goal jumps by as a share drops to 0. `placement` is the last frame's.
pub fn Fade.drop(self, skeleton: Skeleton, placement: Transform) -> F64 {
  origin = placement.times(@last.origin)
  asked = @last.target.asked_from(origin).frame_or(origin)
  max(
    if @position().ends() { spans_between(skeleton, origin, asked) } else { 0.0 },
    if @rotation().ends() { spans_turned(origin, asked) } else { 0.0 },
  )
}
