// Lowers a cost from a starting pose, by Newton's method with damping (Levenberg-Marquardt). It
// finds the best pose near the start, which needn't be the best of all.

import ../rig/geometry { Transform, Vec3, zero }
import ../rig/skeleton { Pose, Skeleton }
import ./bounds { Bounds }
import ./freedoms { Freedoms, Habit, Linkage, Spring }
import ./leash { Leash, Tug }
import ./marker { Aim, Marker, are_for, are_held, keeps, total_miss }
import ./quadratic { Quadratic, Room }

// What a descent is after.
pub data Objective {
  // The markers to bring to their goals.
  aims: List<Aim>,
  // The markers that are at their goals, and have to stay there.
  holds: List<Aim>,
  habits: List<Habit> = [],
  leash: Leash? = none,
}

pub spec fn Objective.is_for(self, skeleton: Skeleton) -> Bool {
  are_for(@aims, skeleton)
    and are_for(@holds, skeleton)
    and (every habit in @habits { skeleton.has_joints_of(habit.pose) })
    and if @leash is some(leash) { leash.anchors.size == skeleton.joints.size }
}

pub fn Objective.freedoms(self, skeleton: Skeleton) -> Freedoms {
  proved require @is_for(skeleton)

  claim identical(result.skeleton, skeleton)

  Freedoms(skeleton, (@aims + @holds).map(aim => aim.marker))
}

// The aims cost their total miss, and not its square, so the last millimeter pulls as hard as the
// first. The corner that this would have at no miss is rounded off over this many spans.
const corner = 1e-4

// A hold is a spring, since a rigid one would have no solution where its limb is straight. The
// weaker grips are for a start that's far from the holds, and only find roughly where to go.
pub table Grip | weight: F64 | least_share: F64 {
  loose        | 3.0         | 1e-3
  snug         | 1e3         | 1e-4
  firm         | 1e9         | 1e-12
}

// A descent that hasn't settled after this many steps returns the best pose that it has found.
const max_steps = 200

// A longer step could leap to another way of reaching, with the elbow on the other side.
const max_step_turn = 0.5

// A step that's expected to gain less than this, or the grip's share of the cost, isn't worth
// taking.
const least_gain = 1e-17

const max_repairs = 4

const first_damping = 1e-2
const least_damping = 1e-7

type Descent {
  skeleton: read Skeleton,
  bounds: read Bounds,
  objective: read Objective,
  grip: Grip,
  freedoms: Freedoms,
}
  claim @bounds.is_for(@skeleton) and @objective.is_for(@skeleton)
  claim identical(@freedoms.skeleton, @skeleton)

// A pose, with its frames, how far each hold has slipped, and where the leash is taut.
data Stance { pose: Pose, frames: List<Transform>, slips: List<Vec3>, tugs: List<Tug> }

pub fn descend(
  skeleton: Skeleton,
  bounds: Bounds,
  objective: Objective,
  grip: Grip,
  start: Pose,
) -> Pose {
  proved require bounds.is_for(skeleton) and objective.is_for(skeleton) and bounds.allows(start)

  claim bounds.allows(result)
  claim if objective.leash is some(leash) { leash.is_kept(skeleton, start, result) }
  claim if grip == :firm and keeps(objective.holds, skeleton, start) {
    keeps(objective.holds, skeleton, result)
  }

  Descent { skeleton, bounds, objective, grip, freedoms: objective.freedoms(skeleton) }.run(start)
}

fn Descent.run(self, start: Pose) -> Pose {
  spec must_keep = @grip == :firm and keeps(@objective.holds, @skeleton, start)

  proved require @bounds.allows(start)

  claim @bounds.allows(result)
  claim if @objective.leash is some(leash) { leash.is_kept(@skeleton, start, result) }
  claim if must_keep { keeps(@objective.holds, @skeleton, result) }

  var stance = @stance(copy start), damping = first_damping
  var hold_forces = List.filled(@objective.holds.size, zero)
  for _ in 0..max_steps {
    // `breaks_leash` turns down any step that would break this.
    invariant if @objective.leash is some(leash) { leash.is_kept(@skeleton, start, stance.pose) }

    // `lets_go` turns down any step that would break this.
    invariant if must_keep { are_held(@objective.holds, @skeleton, stance.frames) }

    (model, linkages) = @model(stance, hold_forces, damping)
    step = model.lowest_point(@rooms(stance)) else {
      damping *= 4.0
      continue
    }

    (cost, expected_gain) = (@cost(stance), -model.value_at(step))
    if not expected_gain > least_gain + @grip.least_share * cost { break }

    expected_slips = List.filled_by(
      linkages.size,
      hold => stance.slips[hold] + @freedoms.movement(linkages[hold], step),
    )
    trial = @repaired(@moved(stance, step), expected_slips, expected_gain)
    gain = if @lets_go(stance, trial) or @breaks_leash(trial) { 0.0 } else { cost - @cost(trial) }
    if gain > 0.0 {
      stance = trial
      hold_forces = expected_slips.map(slip => slip * @grip.weight)
    }

    damping = next_damping(damping, gain / expected_gain)
  }

  stance.pose
}

// Takes bolder steps while the model's predictions come true, and shorter ones when they don't.
fn next_damping(damping: F64, share_gained: F64) -> F64 {
  if share_gained > 0.7 { return max(damping / 5.0, least_damping) }
  if share_gained > 0.2 { damping } else { damping * 4.0 }
}

// Whether the pose is within the bounds, and the rest of the stance is that pose's.
spec fn Descent.is_sound(self, stance: Stance) -> Bool {
  @bounds.allows(stance.pose)
    and stance.frames.size == @skeleton.joints.size
    and identical(stance.frames, @skeleton.frames(stance.pose))
    and stance.slips.size == @objective.holds.size
    and every tug in stance.tugs { 0 <= tug.joint < @skeleton.joints.size }
}

fn Descent.stance(self, take pose: Pose) -> Stance {
  proved require @bounds.allows(pose)

  claim identical(result.pose, pose) and @is_sound(result)

  frames = @skeleton.frames(pose)
  slips = @objective.holds.map(hold => hold.miss(@skeleton, frames))
  tugs = @objective.leash.map(leash => leash.tugs(@skeleton, frames)) else []
  Stance { pose, frames, slips, tugs }
}

fn Descent.lets_go(self, before: Stance, after: Stance) -> Bool {
  proved require @is_sound(before) and @is_sound(after)

  @grip == :firm
    and are_held(@objective.holds, @skeleton, before.frames)
    and not are_held(@objective.holds, @skeleton, after.frames)
}

fn Descent.breaks_leash(self, stance: Stance) -> Bool {
  proved require @is_sound(stance)

  @objective.leash is some(leash) and not leash.allows(@skeleton, stance.frames)
}

fn Descent.moved(self, stance: Stance, step: [F64]) -> Stance {
  proved require @is_sound(stance) and step.size == @freedoms.size()

  claim @is_sound(result)

  @stance(@bounds.nearest(@freedoms.moved(stance.pose, step)))
}

fn Descent.rooms(self, stance: Stance) -> List<Room> {
  proved require @is_sound(stance)

  claim result.size == @freedoms.size()

  @freedoms.rooms(@bounds, stance.pose, max_step_turn)
}

fn Descent.cost(self, stance: Stance) -> F64 {
  proved require @is_sound(stance)

  miss = total_miss(@objective.aims, @skeleton, stance.frames)
  miss * miss / (miss.hypot(corner) + corner)
    + @grip.weight * sum_of_squares(stance.slips) / 2.0
    + @objective.habits.sum(habit => @freedoms.habit_cost(habit, stance.pose))
    + stance.tugs.sum(tug => tug.cost)
}

fn sum_of_squares(vectors: [Vec3]) -> F64 { vectors.sum(vector => vector.length_squared()) }

// Returns the change in cost as a function of a short step, and each hold's linkage.
fn Descent.model(
  self,
  stance: Stance,
  hold_forces: [Vec3],
  damping: F64,
) -> (Quadratic, List<Linkage>) {
  proved require @is_sound(stance) and hold_forces.size == @objective.holds.size

  claim @freedoms.spans(result.0) and result.1.size == @objective.holds.size
  claim every linkage in result.1 { @freedoms.drives(linkage) }

  motions = @freedoms.motions(stance.pose, stance.frames)
  var model = @freedoms.damped(damping)
  for habit in @objective.habits { @freedoms.add_habit(edit model, habit, stance.pose) }

  // The urgency is how fast the aims' cost grows with the sum of their markers' costs.
  total = total_miss(@objective.aims, @skeleton, stance.frames)
  urgency = total.hypot(1.0) / total.hypot(corner)
  for aim in @objective.aims {
    miss = aim.miss(@skeleton, stance.frames)
    weight = urgency / aim.marker.softening(miss)
    linkage = @freedoms.linkage(aim.marker, stance.frames, motions)
    @freedoms.add_spring(edit model, linkage, Spring { weight, miss, force: miss * weight })
  }

  for tug in stance.tugs {
    linkage = if tug.is_turn {
      @freedoms.turn_linkage(tug.joint, motions)
    } else {
      @freedoms.linkage(Marker { joint: tug.joint }, stance.frames, motions)
    }

    @freedoms.add_tug(edit model, linkage, tug)
  }

  linkages = @objective.holds.map(hold => @freedoms.linkage(hold.marker, stance.frames, motions))
  for hold, linkage in linkages {
    spring = Spring { weight: @grip.weight, miss: stance.slips[hold], force: hold_forces[hold] }

    @freedoms.add_spring(edit model, linkage, spring)
  }

  (model, linkages)
}

// A step that's planned along straight lines moves the held markers along arcs, and so off their
// goals. This puts them back where the plan had them, or else only tiny steps would ever gain.
fn Descent.repaired(
  self,
  take trial: Stance,
  expected_slips: [Vec3],
  expected_gain: F64,
) -> Stance {
  proved require @is_sound(trial) and expected_slips.size == @objective.holds.size

  claim @is_sound(result)

  var stance = trial
  for _ in 0..max_repairs {
    errors = List.filled_by(expected_slips.size, hold => stance.slips[hold] - expected_slips[hold])
    if @grip.weight * sum_of_squares(errors) <= 0.01 * expected_gain { break }

    // Damping that shrinks with the error is safe on a straight limb, and still converges quickly.
    var model = @freedoms.damped(0.01 * sum_of_squares(errors).sqrt() + 1e-12)
    motions = @freedoms.motions(stance.pose, stance.frames)
    for index, hold in @objective.holds {
      linkage = @freedoms.linkage(hold.marker, stance.frames, motions)
      @freedoms.add_spring(edit model, linkage, Spring {
        weight: 1.0,
        miss: errors[index],
        force: zero,
      })
    }

    stance = @moved(stance, model.lowest_point(@rooms(stance)) else break)
  }

  stance
}
