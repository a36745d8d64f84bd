// Tells whether a stage's goals are on the move, as seen from the character. A pinned foot is,
// while the placement moves.

import ../rig/geometry { smoothstep }
import ./marker { Aim, goal_move }

// Goals are fully under way once they've got this many spans from where they rested, which is 24 mm
// on a human. So the slowest drag counts in the end, and a tremor hardly does.
const full_distance = 0.02

// Goals that move fewer spans than this in a frame count as still.
const least_move = 1e-5

// They rest after this many still frames, since a mouse needn't move in every frame of a drag.
const frames_to_stop = 20

pub type Course {
  pub readonly origin: List<Aim>,
  // The farthest that they've been from there, as a share of `full_distance`.
  farthest: F64 = 0.0,
  still_frames: Int = 0,
  // The joints whose shares change in the next frame. Their goals don't count as moving, since a
  // lower rank is to gain or lose its reach by degrees, and not all but let go.
  fading: List<Int> = [],
}

// Starts from goals that are at rest.
pub fn Course.new(aims: [Aim]) -> Course { Course { origin: aims } }

// Returns the course once the goals have gone from `last` to `aims`.
pub fn Course.next(self, last: [Aim], aims: [Aim]) -> Course {
  require last.size == aims.size, @origin.size == aims.size

  claim result.origin.size == aims.size

  counted = List.filled_by(aims.size, index => {
    if @fading.has(aims[index].marker.joint) { last[index] } else { aims[index] }
  })

  if goal_move(last, counted) >= least_move {
    share = (goal_move(@origin, counted) / full_distance).min_ignoring_nan(1.0)
    Course { origin: @origin, farthest: max(@farthest, share) }
  } else if @still_frames < frames_to_stop {
    Course { ..self, still_frames: @still_frames + 1, fading: [] }
  } else {
    Course(aims)
  }
}

// Returns the course of a stage that's taken to have had these aims.
pub fn Course.recalling(self, aims: [Aim], fading: [Int]) -> Course {
  claim result.origin.size == aims.size

  origin = aims.map(aim => {
    if fading.has(aim.marker.joint) { return aim }
    alike = @origin.filter(other => other.marker == aim.marker)
    alike.min_by(other => (other.goal - aim.goal).length()) else aim
  })

  Course { ..self, origin, fading }
}

// Returns 0 for goals at rest, and up to 1 for goals that are under way. It fades with a long tail,
// since a little of it holds a lower rank back, and the body would lurch as the last of it went.
pub fn Course.headway(self) -> F64 {
  left = 1.0 - F64(@still_frames) / F64(frames_to_stop)
  @farthest * smoothstep(left).powi(2)
}
