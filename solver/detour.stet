// A limb that follows its target can get trapped, as an arm is that has been led behind the back.
// So can a body that has leaned when it should have squatted. Every small move then makes things
// worse. A detour lets go of the target, and glides to a pose that does better.

import ../rig/geometry { Axis }
import ../rig/skeleton { Pose, Skeleton }
import ./glide { Glide, fewest_frames }
import ./lookout { least_change }
import ./marker { Aim, Marker, are_for, are_on }
import ./speeds { SpeedLimit }
import ./stage { Stage, Stages, markers_of, suit }

// A marker strays if it has moved this far halfway through a detour.
const wide_berth = 0.2

pub type Detour {
  // Its end goes on following the targets, so that it ends where they've got to.
  pub glide: Glide,
  // The stage that it's for. Those before it keep all their goals, and the others keep all but the
  // released ones.
  pub readonly cause: Stage,
  released: List<Marker>,
  // The released markers that stray. Their goals would only hold the glide back.
  strays: List<Marker>,
  // Whether a joint has to swing far from its target. Otherwise the body just shifts behind it,
  // which may turn it any way.
  pub readonly goes_around: Bool,
  // Whether it makes way for locks that are closing, and so lasts until they have.
  pub readonly is_route: Bool = false,
  least_frames: Int = fewest_frames,
}

pub spec fn Detour.is_for(self, skeleton: Skeleton) -> Bool {
  @glide.is_for(skeleton) and are_on(@released, skeleton) and are_on(@strays, skeleton)
}

pub fn Detour.new(
  skeleton: Skeleton,
  stages: Stages,
  start: Pose,
  end: Pose,
  first_stage: Int,
) -> Detour {
  proved require suit(stages, skeleton) and 0 <= first_stage < stages.size
  proved require skeleton.has_joints_of(start) and skeleton.has_joints_of(end)

  claim result.is_for(skeleton)

  (before, after) = (skeleton.frames(start), skeleton.frames(end))
  markers = markers_of(stages[first_stage..])
  released = markers.filter(marker => marker.move(skeleton, before, after) > least_change)

  halfway = skeleton.frames(start.plus_change(start, end, 0.5))
  strays = released.filter(marker => marker.move(skeleton, before, halfway) > wide_berth)
  goes_around = strays.any(marker => marker.axis is none)
  glide = Glide(skeleton, start, end)
  Detour { glide, cause: stages[first_stage], released, strays, goes_around }
}

// Returns a calm glide that keeps the first `count` stages, and lets go of all the rest. It's none
// if there are no stages.
pub fn Detour.as_route(
  skeleton: Skeleton,
  stages: Stages,
  start: Pose,
  end: Pose,
  count: Size,
) -> Detour? {
  proved require suit(stages, skeleton)
    and skeleton.has_joints_of(start)
    and skeleton.has_joints_of(end)

  claim if result is some(route) { route.is_for(skeleton) }

  if stages.is_empty() { return none }
  detour = Detour(skeleton, stages, start, end, min(count, stages.size - 1))
  released = markers_of(stages[min(count, stages.size)..])
  Detour { ..detour, released, strays: released, goes_around: false, is_route: true }
}

// Moves on by a frame, and returns the pose to be in.
pub fn Detour.advance(edit self, limit: SpeedLimit, stride: F64) -> Pose {
  proved require @glide.start.angles.size == @glide.end.angles.size

  @glide.advance(limit, stride, @least_frames)
}

// A limb that sets off around during a fade takes about as long as it would at the scenes' limit.
const fewest_frames_in_a_fade = 48

// It also lets go of its rotation, since keeping that all the way around would snap the arm about.
pub fn Detour.soften(edit self) {
  claim identical(self, Detour { ..old self, least_frames: @least_frames, released: @released })
  claim every skeleton: Skeleton {
    if (old self).is_for(skeleton) { @is_for(skeleton) }
  }

  if not (@goes_around and @glide.progress == 0.0) { return }
  @least_frames = fewest_frames_in_a_fade
  @released.append(@strays.flat_map(stray => Axis.all.map(axis => Marker {
    joint: stray.joint,
    axis,
  })))
}

// Returns the detour once the locked joints have turned from one pose to the other, or none if it
// would bend one of them.
pub fn Detour.with_locks(self, is_locked: [Bool], before: Pose, after: Pose) -> Detour? {
  proved require before.angles.size == is_locked.size and after.angles.size == is_locked.size
  proved require @glide.end.angles.size == is_locked.size

  claim every skeleton: Skeleton {
    if @is_for(skeleton) and result is some(detour) { detour.is_for(skeleton) }
  }

  var detour = copy self
  for joint, has_lock in is_locked {
    if not has_lock { continue }
    if detour.glide.end.angles[joint] != before.angles[joint] { return none }
    detour.glide.end.angles[joint] = after.angles[joint]
  }

  detour
}

pub fn Detour.has_strays(self) -> Bool { not @strays.is_empty() }

// Whether its stage is still there. Otherwise the targets that it lets go of might be giving way to
// one that they now outrank.
pub fn Detour.is_needed(self, stages: Stages) -> Bool {
  stages.any(stage => stage.rank == @cause.rank and stage.has_markers_of(@cause))
}

fn Detour.lets_go_of(self, stage: Stage, aim: Aim) -> Bool {
  not stage.comes_before(@cause) and @released.has(aim.marker)
}

// Returns the stages without the aims that the detour lets go of.
pub fn Detour.kept(self, stages: Stages) -> Stages {
  claim result.size == stages.size
  claim every index, stage in stages {
    if stage.rank > @cause.rank { identical(result[index], stage) }
  }

  claim every skeleton: Skeleton {
    if suit(stages, skeleton) { suit(result, skeleton) }
  }

  stages.map(stage => Stage {
    ..stage,
    aims: stage.aims.filter(aim => not @lets_go_of(stage, aim)),
  })
}

// Returns the aims that it lets go of, but can stay near.
pub fn Detour.wishes(self, stages: Stages) -> List<Aim> {
  claim every skeleton: Skeleton {
    if suit(stages, skeleton) { are_for(result, skeleton) }
  }

  stages.flat_map(
    stage => stage.aims.filter(aim => @lets_go_of(stage, aim) and not @strays.has(aim.marker))
  )
}

// Returns aims that take a route's released limbs along with it. They'd be left as they were if no
// marker needed them, and their own goals would draw the body back into the corner.
pub fn Detour.escorts(self, rig: Skeleton, waypoint: Pose) -> List<Aim> {
  proved require rig.has_joints_of(waypoint) and @is_for(rig)

  claim are_for(result, rig)

  frames = rig.frames(rig.admitted(waypoint))
  positions = @released.filter(marker => marker.axis is none)
  positions.map(marker => Aim { marker, goal: marker.value(rig, frames) })
}
