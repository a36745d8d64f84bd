// Lowers a cost from a starting pose, by Newton's method with damping (Levenberg-Marquardt). It
// finds the best pose near the start, which needn't be the best of all.

import ../rig/geometry { Transform, Vec3 }
import ../rig/skeleton { Pose, Skeleton }
import ./bounds { Bounds }
import ./freedoms { Freedoms, Spring }
import ./marker { Aim }
import ./quadratic { Quadratic }

// What a descent is after.
pub data Objective {
  // The markers to bring to their goals.
  aims: List<Aim>,
}

// A descent that hasn't settled after this many steps returns the best pose that it has found.
const max_steps = 200

// A longer step could leap to another way of reaching, with the elbow on the other side.
const max_step_turn = 0.5

// A step that's expected to gain less than this, or this share of the cost, isn't worth taking.
const least_gain = 1e-17
const least_share = 1e-12

const first_damping = 1e-2
const least_damping = 1e-7

// Returns the cost of a miss. A small one costs half its square, so equal aims share a shortfall
// evenly. A large one costs its length, so no goal pulls with a force over 1, however far it is.
pub fn miss_cost(miss: Vec3) -> F64 { miss.length_squared() / (1.0 + softened_length(miss)) }

fn softened_length(miss: Vec3) -> F64 { (1.0 + miss.length_squared()).sqrt() }

type Descent {
  skeleton: read Skeleton,
  bounds: read Bounds,
  objective: read Objective,
  freedoms: Freedoms,
}

// A pose, with its frames.
data Stance { pose: Pose, frames: List<Transform> }

pub fn descend(skeleton: Skeleton, bounds: Bounds, objective: Objective, start: Pose) -> Pose {
  freedoms = Freedoms(skeleton, objective.aims.map(aim => aim.marker))
  Descent { skeleton, bounds, objective, freedoms }.run(start)
}

fn Descent.run(self, start: Pose) -> Pose {
  var stance = @stance(start), damping = first_damping
  for _ in 0..max_steps {
    model = @model(stance, damping)
    step = model.lowest_point(@freedoms.rooms(@bounds, stance.pose, max_step_turn)) else {
      damping *= 4.0
      continue
    }

    (cost, expected_gain) = (@cost(stance), -model.value_at(step))
    if not expected_gain > least_gain + least_share * cost { break }

    trial = @stance(@freedoms.moved(stance.pose, step))
    gain = cost - @cost(trial)
    if gain > 0.0 { stance = trial }
    damping = next_damping(damping, gain / expected_gain)
  }

  stance.pose
}

// Takes bolder steps while the model's predictions come true, and shorter ones when they don't.
fn next_damping(damping: F64, share_gained: F64) -> F64 {
  if share_gained > 0.7 { return max(damping / 5.0, least_damping) }
  if share_gained > 0.2 { damping } else { damping * 4.0 }
}

fn Descent.stance(self, wanted: Pose) -> Stance {
  pose = @bounds.nearest(wanted)
  frames = @skeleton.frames(pose)
  Stance { pose, frames }
}

fn Descent.cost(self, stance: Stance) -> F64 {
  var cost = 0.0
  for aim in @objective.aims { cost += miss_cost(aim.miss(@skeleton, stance.frames)) }
  cost
}

// Returns the change in cost, as a function of a short step.
fn Descent.model(self, stance: Stance, damping: F64) -> Quadratic {
  motions = @freedoms.motions(stance.pose, stance.frames)
  var model = @freedoms.flat()
  for aim in @objective.aims {
    miss = aim.miss(@skeleton, stance.frames)
    weight = 1.0 / softened_length(miss)
    linkage = @freedoms.linkage(aim.marker, stance.frames, motions)
    @freedoms.add_spring(edit model, linkage, Spring { weight, miss, force: miss * weight })
  }

  for row in 0..model.gradient.size { model.curvature.add_to_diagonal(row, damping) }
  model
}
