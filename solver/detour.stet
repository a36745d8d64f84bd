// A limb that follows its target can get trapped, as an arm is that has been led behind the back.
// So can a body that has leaned when it should have squatted. Every small move then makes things
// worse. A detour lets go of the target, and glides to a pose that does better.

import ../rig/geometry { Axis }
import ../rig/skeleton { Pose, Skeleton }
import ./bounds { Bounds }
import ./frame { Frame }
import ./glide { Glide, fewest_frames }
import ./locks { starts_gently }
import ./lookout { Look, improved_stage, is_short, least_change }
import ./marker { Aim, Marker, are_for, are_on }
import ./release { Release }
import ./search { Style, search, search_afresh }
import ./stage { Stages, markers_of, suit }

// A marker strays if it has moved this far halfway through a detour.
const wide_berth = 0.2

pub type Detour {
  glide: Glide,
  pub readonly release: Release,
  // The released markers that stray. Their goals would only hold the glide back.
  strays: List<Marker>,
  // Whether a joint has to swing far from its target. Otherwise the body just shifts behind it,
  // which may turn it any way.
  pub readonly goes_around: Bool,
  least_frames: Int = fewest_frames,
}

pub spec fn Detour.is_for(self, skeleton: Skeleton) -> Bool {
  @glide.is_for(skeleton) and are_on(@release.markers, skeleton) and are_on(@strays, skeleton)
}

fn Detour.new(
  skeleton: Skeleton,
  stages: Stages,
  start: Pose,
  end: Pose,
  first_stage: Int,
) -> Detour {
  proved require suit(stages, skeleton) and 0 <= first_stage < stages.size
  proved require skeleton.has_joints_of(start) and skeleton.has_joints_of(end)

  claim result.is_for(skeleton)

  (before, after) = (skeleton.frames(start), skeleton.frames(end))
  markers = markers_of(stages[first_stage..])
  released = markers.filter(marker => marker.move(skeleton, before, after) > least_change)

  halfway = skeleton.frames(start.plus_change(start, end, 0.5))
  strays = released.filter(marker => marker.move(skeleton, before, halfway) > wide_berth)
  goes_around = strays.any(marker => marker.axis is none)
  release = Release { cause: stages[first_stage], markers: released }
  Detour { glide: Glide(skeleton, start, end), release, strays, goes_around }
}

// Returns a detour from the pose that the frame has come to, if one is worth it.
pub fn find_detour(frame: Frame, pose: Pose, look: Look) -> Detour? {
  proved require frame.skeleton.allows(pose)

  claim if result is some(detour) { detour.is_for(frame.skeleton) }

  // A limb that's only behind will catch up by itself.
  Frame { skeleton, stages, keyed, .. } = frame
  caught_up = search(skeleton, Bounds.of(skeleton), stages, pose, Style { restarts: 0 })
  if not is_short(skeleton, stages, caught_up, look) { return none }

  end = search_afresh(skeleton, stages, keyed, look.restarts)
  first_stage = try improved_stage(skeleton, stages, caught_up, end, look)
  detour = Detour(skeleton, stages, pose, end, first_stage)

  // The targets that are kept may block the way, and then the limb would set out over and over. So
  // this rehearses the detour at high speed.
  brisk = frame.sped_up(detour.glide.brisk_limit(frame.speeds.limit))
  var reached = copy pose, trial = copy detour
  for _ in 0..fewest_frames { reached = trial.advance(brisk, reached) }

  // Straying is never worth it for a few millimeters.
  standard = if detour.strays.is_empty() { look } else { Look.routine }
  _ = try improved_stage(skeleton, stages, caught_up, brisk.step(reached, reached), standard)
  detour
}

// Returns the frame's pose, after one that had `previous` and `last_keyed`.
pub fn Detour.follow(edit self, frame: Frame, previous: Pose, last_keyed: Pose) -> Pose {
  proved require @is_for(frame.skeleton)
  proved require frame.skeleton.has_joints_of(previous) and frame.skeleton.has_joints_of(last_keyed)

  claim @is_for(frame.skeleton) and (old self).may_go(frame, previous, result)

  // Its end goes on following the targets, so that it ends where they've got to.
  @glide.end = frame.step(@glide.end, @glide.end.plus_change(last_keyed, frame.keyed))
  @advance(frame, previous)
}

pub fn Detour.is_over(self) -> Bool { @glide.is_over() }

fn Detour.advance(edit self, frame: Frame, previous: Pose) -> Pose {
  proved require @is_for(frame.skeleton) and frame.skeleton.has_joints_of(previous)

  claim @is_for(frame.skeleton) and (old self).may_go(frame, previous, result)

  stride = if @goes_around { F64.infinity() } else { frame.stride() }
  waypoint = frame.waypoint(@glide.advance(frame.speeds.limit, stride, @least_frames))
  if @goes_around {
    frame.swing_to(previous, waypoint, @release)
  } else {
    frame.lead_to(previous, waypoint, @release, @wishes(frame.stages))
  }
}

// Whether the frame keeps the higher ranks and the speed limit, and is calm unless it goes around.
pub spec fn Detour.may_go(self, frame: Frame, before: Pose, after: Pose) -> Bool {
  require frame.skeleton.has_joints_of(before)

  frame.may_follow(before, after)
    and frame.as_taken(@goes_around).keeps_above(@release, before, after)
    and if starts_gently(frame.skeleton, before) and not @goes_around {
      frame.keeps_stride(before, after)
    }
}

// A limb that sets off around during a fade takes about as long as it would at the scenes' limit.
const fewest_frames_in_a_fade = 48

// It also lets go of its rotation, since keeping that all the way around would snap the arm about.
pub fn Detour.soften(edit self) {
  claim identical(self, Detour { ..old self, least_frames: @least_frames, release: @release })
  claim identical(@release.cause, old @release.cause)
  claim every skeleton: Skeleton {
    if (old self).is_for(skeleton) { @is_for(skeleton) }
  }

  if not (@goes_around and @glide.progress == 0.0) { return }
  @least_frames = fewest_frames_in_a_fade
  @release.markers.append(@strays.flat_map(stray => Axis.all.map(axis => Marker {
    joint: stray.joint,
    axis,
  })))
}

// Returns the detour once the locked joints have turned from one pose to the other, or none if it
// would bend one of them.
pub fn Detour.with_locks(self, is_locked: [Bool], before: Pose, after: Pose) -> Detour? {
  proved require before.angles.size == is_locked.size and after.angles.size == is_locked.size
  proved require @glide.end.angles.size == is_locked.size

  claim every skeleton: Skeleton {
    if @is_for(skeleton) and result is some(detour) { detour.is_for(skeleton) }
  }

  var detour = copy self
  for joint, has_lock in is_locked {
    if not has_lock { continue }
    if detour.glide.end.angles[joint] != before.angles[joint] { return none }
    detour.glide.end.angles[joint] = after.angles[joint]
  }

  detour
}

// Returns the aims that it lets go of, but can stay near.
fn Detour.wishes(self, stages: Stages) -> List<Aim> {
  claim every skeleton: Skeleton {
    if suit(stages, skeleton) { are_for(result, skeleton) }
  }

  stages.flat_map(
    stage => stage.aims.filter(
      aim => @release.lets_go_of(stage, aim) and not @strays.has(aim.marker)
    )
  )
}
