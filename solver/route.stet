// A route shifts the body to a pose in which closing locks won't corner a limb.
//
// It starts when a rehearsal finds one, and takes the place of any detour. The locks wait while it
// sets out. It's always calm, and only the keyed animation moves its end. It doesn't end when it
// gets there, or the ranks that it let go of would draw the body back. It's a part of the easing's
// plan, so it ends once no lock is closing, or sooner if the stage that it's for is gone.

import ../rig/skeleton { Pose, Skeleton }
import ./frame { Frame }
import ./glide { Glide }
import ./marker { Aim, are_for, are_on }
import ./release { Release }
import ./speeds { SpeedLimit }
import ./stage { Stages, markers_of, suit }

// The locks wait until a route has made this much progress, since a limb has the most room then.
const head_start = 0.6

pub type Route { glide: Glide, pub readonly release: Release }

pub spec fn Route.is_for(self, skeleton: Skeleton) -> Bool {
  @glide.is_for(skeleton) and are_on(@release.markers, skeleton)
}

// It keeps the first `count` stages, and lets go of all the rest. It's for the first of those, or
// for the last stage if it keeps them all.
pub fn Route.new(skeleton: Skeleton, stages: Stages, start: Pose, end: Pose, count: Int) -> Route {
  proved require suit(stages, skeleton) and 1 <= count <= stages.size
  proved require skeleton.has_joints_of(start) and skeleton.has_joints_of(end)

  claim result.is_for(skeleton)

  cause = stages[min(count, stages.size - 1)]
  Route {
    glide: Glide(skeleton, start, end),
    release: Release { cause, markers: markers_of(stages[count..]) },
  }
}

pub fn Route.is_setting_out(self) -> Bool { @glide.progress < head_start }

pub fn Route.has_arrived(self) -> Bool { @glide.is_over() }

// Returns the frame's pose, after one that had `previous` and `last_keyed`.
pub fn Route.follow(edit self, frame: Frame, previous: Pose, last_keyed: Pose) -> Pose {
  proved require @is_for(frame.skeleton)
  proved require frame.skeleton.has_joints_of(previous) and frame.skeleton.has_joints_of(last_keyed)

  claim @is_for(frame.skeleton) and frame.is_led(@release, previous, result)
  claim identical(@release, old @release)

  @glide.end = @glide.end.plus_change(last_keyed, frame.keyed)
  waypoint = frame.waypoint(@advance(frame.speeds.limit, frame.stride()))
  frame.lead_to(previous, waypoint, @release, @escorts(frame.skeleton, waypoint))
}

// Moves on by a frame or a step of a rehearsal, and returns the pose to be in.
pub fn Route.advance(edit self, limit: SpeedLimit, stride: F64) -> Pose {
  proved require @glide.start.angles.size == @glide.end.angles.size

  @glide.advance(limit, stride)
}

// Returns aims that take the released limbs along. They'd be left as they were if no marker needed
// them, and their own goals would draw the body back into the corner.
pub fn Route.escorts(self, rig: Skeleton, waypoint: Pose) -> List<Aim> {
  proved require rig.has_joints_of(waypoint) and @is_for(rig)

  claim are_for(result, rig)

  frames = rig.frames(rig.admitted(waypoint))
  positions = @release.markers.filter(marker => marker.axis is none)
  positions.map(marker => Aim { marker, goal: marker.value(rig, frames) })
}
