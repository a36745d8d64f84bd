// Works out what fading targets ask for in each frame of a clip.

import ../rig/geometry { Transform }
import ../rig/skeleton { Pose, Skeleton }
import ./fade { Fade, Snapshot, are_taken_of, fades_of }
import ./free_body { FreeBody }
import ./origin { first_origin, handed_over, next_origin }
import ./speeds { SpeedLimit }
import ./stage { suit }
import ./target { Target, have_joints, stages_of }
import ./tracking { Recall, Trail }
import ./weights { are_asked, in_full, in_play }

// What one frame leaves for the next one's fades.
pub type Fader {
  snapshots: List<Snapshot> = [],
  // It has none before the first frame.
  placement: Transform? = none,
  // It has none unless a share was fading.
  free: FreeBody? = none,
}

pub spec fn Fader.is_for(self, skeleton: Skeleton) -> Bool {
  are_taken_of(@snapshots, skeleton) and if @free is some(free) { free.is_for(skeleton) }
}

// Whether the last frame had no fade.
pub spec fn Fader.is_at_rest(self) -> Bool { @free is none }

pub fn Fader.new() -> Fader { Fader {} }

// How a frame recalls the one before it, what it's asked for, and the fader for the one after it.
pub data Outlook { recall: Recall? = none, asked: List<Target>, fader: Fader }

pub spec fn Outlook.is_for(self, skeleton: Skeleton) -> Bool {
  have_joints(@asked, skeleton)
    and @fader.is_for(skeleton)
    and if @recall is some(recall) { suit(recall.stages, skeleton) }
}

// `trail` is the body that's shown, as the last frame left it.
pub fn Fader.next(
  self,
  skeleton: Skeleton,
  limit: SpeedLimit,
  trail: Trail,
  targets: [Target],
  placement: Transform,
  keyed: Pose,
  is_locked: [Bool],
) -> Outlook {
  proved require @is_for(skeleton) and trail.is_for(skeleton) and limit.is_positive()
  proved require have_joints(targets, skeleton) and skeleton.allows(keyed)
  proved require is_locked.size == skeleton.joints.size and skeleton.allows(trail.pose)

  claim result.is_for(skeleton)
  claim are_asked(result.asked, in_play(targets))
  claim if not in_play(targets).any(target => target.has_fade()) {
    result.fader.is_at_rest() and if @is_at_rest() { result.recall is none }
  }

  playing = in_play(targets)
  has_fade = playing.any(target => target.has_fade())
  if not has_fade and @free is none {
    snapshots = playing.map(target => Snapshot { target })
    return Outlook { asked: playing, fader: Fader { snapshots, placement } }
  }

  fades = fades_of(playing, @snapshots, skeleton)
  var free = FreeBody(skeleton, trail)
  if has_fade {
    // When a share leaves or reaches 1, the free pose is another one. A body that had to get there
    // first would drag the limb that's letting go along with it.
    stages = stages_of(in_full(playing), skeleton, placement)
    if @placement is none or fades.any(fade => fade.crosses_one()) {
      free = FreeBody(skeleton, trail.afresh(skeleton, stages, keyed, is_locked))
    } else if @free is some(last) {
      free = last
    }

    free.advance(skeleton, limit, stages, placement, keyed, is_locked)
  }

  (then, now) = @origins(skeleton, fades, placement, trail.pose, free)
  snapshots =
    List.filled_by(playing.size, index => Snapshot { target: playing[index], origin: now[index] })

  // An origin that only drifts is no reason to hurry, so it's taken to have been still.
  recalled = if has_fade and free.is_brisk() { then } else { now }
  Outlook {
    recall: @recall(skeleton, fades, recalled, now),
    asked: snapshots.map(snapshot => snapshot.target.asked_from(placement.times(snapshot.origin))),
    fader: Fader { snapshots, placement, free: if has_fade { free } else { none } },
  }
}

// Returns each fade's origin in the last frame, which showed `pose`, and in this one.
fn Fader.origins(
  self,
  skeleton: Skeleton,
  fades: [Fade],
  placement: Transform,
  pose: Pose,
  free: FreeBody,
) -> (List<Transform>, List<Transform>) {
  proved require skeleton.has_joints_of(pose) and free.is_for(skeleton)
  proved require every fade in fades { fade.is_for(skeleton) }

  claim result.0.size == fades.size and result.1.size == fades.size

  shown = skeleton.frames(pose)
  var then = List<Transform>(), glided = List<Transform>()
  for fade in fades {
    joint = fade.target.joint
    (before, after) = (free.before[joint], free.after[joint])
    last = if @placement is none {
      first_origin(fade.target, placement, shown[joint], before)
    } else {
      fade.last_origin(shown[joint], before)
    }

    then.push(last)
    glided.push(next_origin(fade, placement, last, before, after, skeleton.span))
  }

  (then, handed_over(fades, glided, placement))
}

// Returns the last frame as if its fades had started from the origins `then`, or none if there was
// none. This frame's start from `now`.
fn Fader.recall(
  self,
  skeleton: Skeleton,
  fades: [Fade],
  then: [Transform],
  now: [Transform],
) -> Recall? {
  proved require then.size == fades.size and now.size == fades.size
  proved require every fade in fades { fade.is_for(skeleton) }

  claim if result is some(recall) { suit(recall.stages, skeleton) }

  placement = try @placement
  var targets = List<Target>(), drop = 0.0
  for index, fade in fades {
    invariant have_joints(targets, skeleton)

    recalled = fade.recalled(placement.times(then[index]), placement.times(now[index]))
    if recalled is some(target) { targets.push(target) }
    drop = max(drop, fade.drop(skeleton, placement))
  }

  Recall {
    stages: stages_of(targets, skeleton, placement),
    changing: fades.flat_map(fade => fade.changing()),
    drop,
  }
}
