// Works out what fading targets ask for in each frame of a clip. While anything fades, a second
// body follows just the shares of 1, and so is in the free pose.

import ../rig/geometry { Transform }
import ../rig/skeleton { Pose, Skeleton }
import ./bounds { SpeedLimit }
import ./fade { Fade, Hold, are_held_on, fades_of }
import ./leash { longest_change }
import ./origin { first_origin, handed_over, next_origin }
import ./target { Target, have_joints, stages_of }
import ./tracking { Trail }
import ./weights { in_full, in_play }

// In spans a frame.
const settled_move = 1e-4

// What one frame leaves for the next one's fades.
pub type Fader {
  holds: List<Hold> = [],
  // It has none before the first frame.
  placement: Transform? = none,
  // It has none unless a share was fading.
  free: Trail? = none,
  // Whether that body has all but stopped. Then it needn't be posed until something changes.
  has_settled: Bool = false,
}

pub spec fn Fader.is_for(self, skeleton: Skeleton) -> Bool {
  are_held_on(@holds, skeleton) and if @free is some(free) { free.is_for(skeleton) }
}

pub fn Fader.new() -> Fader { Fader {} }

// What a frame's search sets out from, what it's asked for, and the fader for the frame after it.
pub data Outlook { trail: Trail, asked: List<Target>, fader: Fader }

// `trail` is the body that's shown, as the last frame left it.
pub fn Fader.next(
  self,
  skeleton: Skeleton,
  limit: SpeedLimit,
  trail: Trail,
  targets: [Target],
  placement: Transform,
  keyed: Pose,
) -> Outlook {
  proved require @is_for(skeleton) and trail.is_for(skeleton) and limit.is_positive()
  proved require have_joints(targets, skeleton) and skeleton.allows(keyed)

  claim result.fader.is_for(skeleton) and result.trail.is_for(skeleton)
  claim have_joints(result.asked, skeleton) and identical(result.trail.pose, trail.pose)

  playing = in_play(targets)
  has_fade = playing.any(target => target.has_fade())
  if not has_fade and @free is none {
    holds = playing.map(target => Hold { target })
    return Outlook { trail, asked: playing, fader: Fader { holds, placement } }
  }

  fades = fades_of(playing, @holds, skeleton)
  shown = skeleton.frames(trail.pose)
  var free: Trail? = none, before = copy shown, after = copy shown
  if has_fade {
    // When a share leaves or reaches 1, the free pose is another one. A second body that had to
    // get there first would drag the limb that's letting go along with it.
    stages = stages_of(in_full(playing), skeleton, placement)
    is_new = @placement is none or fades.any(fade => fade.crosses_one())
    var body = if is_new { trail.afresh(skeleton, stages, keyed) } else { @free else trail }
    before = skeleton.frames(body.pose)
    if not (@has_settled and body.is_idle_in(stages, keyed)) {
      body.advance(skeleton, limit, stages, placement, keyed)
    }

    after = skeleton.frames(body.pose)
    free = body
  }

  last_origins = fades.map(fade => {
    joint = fade.target.joint
    if @placement is none {
      return first_origin(fade.target, placement, shown[joint], before[joint])
    }

    fade.last_origin(shown[joint], before[joint])
  })

  glided = List.filled_by(fades.size, index => {
    joint = fades[index].target.joint
    next_origin(
      fades[index],
      placement,
      last_origins[index],
      before[joint],
      after[joint],
      skeleton.span,
    )
  })

  origins = handed_over(fades, glided, placement)

  // An origin that only drifts is no reason for the body to hurry, so it's taken to have been
  // still.
  is_brisk = free is some(body) and body.is_brisk()
  has_settled = has_fade and longest_change(skeleton, before, after) < settled_move
  holds =
    List.filled_by(playing.size, index => Hold { target: playing[index], origin: origins[index] })
  Outlook {
    trail: @recalling(
      trail,
      skeleton,
      fades,
      if is_brisk { last_origins } else { origins },
      origins,
    ),
    asked: holds.map(hold => hold.target.asked_from(placement.times(hold.origin))),
    fader: Fader { holds, placement, free, has_settled },
  }
}

// Returns the trail as if the last frame's fades had started from the origins `then`. This frame's
// start from `now`.
fn Fader.recalling(
  self,
  trail: Trail,
  skeleton: Skeleton,
  fades: [Fade],
  then: [Transform],
  now: [Transform],
) -> Trail {
  proved require trail.is_for(skeleton) and then.size == fades.size and now.size == fades.size
  proved require every fade in fades { fade.is_for(skeleton) }

  claim result.is_for(skeleton) and identical(result.pose, trail.pose)

  placement = @placement else return trail
  var targets = List<Target>(), drop = 0.0
  for index, fade in fades {
    recalled = fade.recalled(placement.times(then[index]), placement.times(now[index]))
    if recalled is some(target) { targets.push(target) }
    drop = max(drop, fade.drop(skeleton, placement))
  }

  trail.recalling(
    skeleton,
    stages_of(targets, skeleton, placement),
    fades.flat_map(fade => fade.changing()),
    drop,
  )
}
