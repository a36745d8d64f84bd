// Works out what fading targets ask for in each frame of a clip. While anything fades, a second
// body follows just the shares of 1, and so is in the free pose.

import ../rig/geometry { Transform }
import ../rig/skeleton { Pose, Skeleton }
import ./bounds { SpeedLimit }
import ./fade { Fade, Hold, are_held_on, fades_of }
import ./target { Target, have_joints, stages_of }
import ./tracking { Trail }
import ./weights { in_full, in_play }

// What one frame leaves for the next one's fades.
pub type Fader {
  holds: List<Hold> = [],
  // It has none before the first frame.
  placement: Transform? = none,
  // It has none unless a share was fading.
  free: Trail? = none,
}

pub spec fn Fader.is_for(self, skeleton: Skeleton) -> Bool {
  are_held_on(@holds, skeleton) and if @free is some(free) { free.is_for(skeleton) }
}

pub fn Fader.new() -> Fader { Fader {} }

// What a frame's search sets out from, what it's asked for, and the fader for the frame after it.
pub data Outlook { trail: Trail, asked: List<Target>, fader: Fader }

// `trail` is the body that's shown, as the last frame left it.
pub fn Fader.next(
  self,
  skeleton: Skeleton,
  limit: SpeedLimit,
  trail: Trail,
  targets: [Target],
  placement: Transform,
  keyed: Pose,
) -> Outlook {
  proved require @is_for(skeleton) and trail.is_for(skeleton) and limit.is_positive()
  proved require have_joints(targets, skeleton) and skeleton.allows(keyed)

  claim result.fader.is_for(skeleton) and result.trail.is_for(skeleton)
  claim have_joints(result.asked, skeleton) and identical(result.trail.pose, trail.pose)

  playing = in_play(targets)
  has_fade = playing.any(target => target.has_fade())
  if not has_fade and @free is none {
    holds = playing.map(target => Hold { target })
    return Outlook { trail, asked: playing, fader: Fader { holds, placement } }
  }

  fades = fades_of(playing, @holds, skeleton)
  shown = skeleton.frames(trail.pose)
  var free: Trail? = none, before = copy shown, after = copy shown
  if has_fade {
    // A body that glided to the new free pose would drag the fading limbs through the old one.
    stages = stages_of(in_full(playing), skeleton, placement)
    is_new = @placement is none or fades.any(fade => fade.crosses_one())
    var body = if is_new { trail.afresh(skeleton, stages, keyed) } else { @free else trail }
    before = skeleton.frames(body.pose)
    body.advance(skeleton, limit, stages, placement, keyed)
    after = skeleton.frames(body.pose)
    free = body
  }

  holds = playing.map(target => Hold { target, origin: after[target.joint] })
  Outlook {
    trail: @recalling(trail, skeleton, fades, fades.map(fade => {
      fade.last_origin(shown[fade.target.joint], before[fade.target.joint])
    })),
    asked: holds.map(hold => hold.target.asked_from(placement.times(hold.origin))),
    fader: Fader { holds, placement, free },
  }
}

// Returns the trail as if the last frame's fades had started from these origins.
fn Fader.recalling(
  self,
  trail: Trail,
  skeleton: Skeleton,
  fades: [Fade],
  origins: [Transform],
) -> Trail {
  proved require trail.is_for(skeleton) and origins.size == fades.size
  proved require every fade in fades { fade.is_for(skeleton) }

  claim result.is_for(skeleton) and identical(result.pose, trail.pose)

  placement = @placement else return trail
  var targets = List<Target>(), drop = 0.0
  for index, fade in fades {
    if fade.recalled(placement.times(origins[index])) is some(target) { targets.push(target) }
    drop = max(drop, fade.drop(skeleton, placement))
  }

  trail.recalling(
    skeleton,
    stages_of(targets, skeleton, placement),
    fades.flat_map(fade => fade.falling()),
    drop,
  )
}
