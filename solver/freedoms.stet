// The numbers of a pose that a search may change, and how each of them moves a marker.

import ../rig/geometry { Axis, Range, Transform, Vec3, zero }
import ../rig/skeleton { Pose, Skeleton }
import ./bounds { Bounds }
import ./leash { Tug }
import ./marker { Marker, are_on, carriers }
import ./quadratic { Quadratic, Room }
import ./tree_matrix { Matrix, Shape }

// One of a joint's angles, in radians, or with no joint, one part of the root's shift, in spans.
data Freedom {
  joint: Int?,
  axis: Axis,
  // In the unit that `scale_stiffness` chooses. The shift has the root's.
  stiffness: F64,
}

// Each freedom is a row of the search's equations.
pub type Freedoms {
  pub readonly skeleton: read Skeleton,
  rows: List<Freedom> = [],
  shape: Shape = Shape(),
  last_shift_row: Int? = none,
  // For each joint, the last row that moves its frame.
  last_rows: List<Int?>,
}
  claim @rows.size == @shape.size() and @last_rows.size == @skeleton.joints.size
  claim every row in @rows { is_below(row.joint, @skeleton.joints.size) }
  claim is_below(@last_shift_row, @rows.size)
  claim every last in @last_rows { is_below(last, @rows.size) }

spec fn is_below(index: Int?, size: Int) -> Bool {
  if index is some(at) { 0 <= at < size }
}

pub fn Freedoms.size(self) -> Int { @rows.size }

// Whether the function's variables are these rows.
pub spec fn Freedoms.spans(self, energy: Quadratic) -> Bool {
  energy.has_size(@rows.size) and identical(energy.curvature.shape, @shape)
}

// Whether the linkage's levers are a path of these rows.
pub spec fn Freedoms.drives(self, linkage: Linkage) -> Bool {
  every depth, lever in linkage.levers { @shape.has_row_at(lever.row, depth) }
}

// Finds the freedoms that move any of the markers and have some range.
pub fn Freedoms.new(skeleton: Skeleton, markers: [Marker]) -> Freedoms {
  proved require are_on(markers, skeleton)

  claim identical(result.skeleton, skeleton)

  carries = carriers(skeleton, markers)
  var freedoms = Freedoms { skeleton, last_rows: List.filled(skeleton.joints.size, none) }
  freedoms.last_shift_row = freedoms.add(none, Axis.all, skeleton.travel, none)
  for index, joint in skeleton.joints {
    // The twist comes last, since a swing carries the twist's axis with it.
    axes = Axis.all.sorted_by(axis => axis == joint.twist_axis)
    above = freedoms.last_row(joint.parent)
    last = if carries[index] { freedoms.add(index, axes, joint.limits, above) } else { above }
    freedoms.last_rows[index] = last
  }

  freedoms.scale_stiffness()
  freedoms
}

// A row returns to the keyed pose at a rate that goes by its stiffness, so none may have less than
// this. Past the greatest, a row could pull a held marker from its place.
const least_stiffness = 0.025
const greatest_stiffness = 1e4

// Makes each stiffness a share of the stiffest row's, or of less if the loosest would get too
// little.
fn Freedoms.scale_stiffness(edit self) {
  claim identical(@skeleton, old @skeleton)

  given = @rows.map(row => row.stiffness)
  (least, greatest) = (given.min() else return, given.max() else return)
  unit = min(greatest, least / least_stiffness)
  @rows =
    @rows.map(row => Freedom { ..row, stiffness: min(row.stiffness / unit, greatest_stiffness) })
}

// Adds a chain of rows below `above`, and returns the chain's new end.
fn Freedoms.add(edit self, joint: Int?, axes: [Axis], limits: Range, above: Int?) -> Int? {
  proved require is_below(joint, @skeleton.joints.size) and is_below(above, @rows.size)

  claim is_below(result, @rows.size) and identical(@skeleton, old @skeleton)

  stiffness = @skeleton.joints[joint else 0].stiffness
  var last = above
  for axis in axes {
    if axis.of(limits.low) == axis.of(limits.high) { continue }
    @rows.push(Freedom { joint, axis, stiffness })
    last = @shape.add_row(last)
  }

  last
}

fn Freedoms.last_row(self, joint: Int?) -> Int? {
  proved require is_below(joint, @skeleton.joints.size)

  claim is_below(result, @rows.size)

  if joint is some(index) { @last_rows[index] } else { @last_shift_row }
}

// Returns each row's number in one pose, less its number in another.
fn Freedoms.gaps(self, pose: Pose, other: Pose) -> List<F64> {
  proved require @skeleton.has_joints_of(pose) and @skeleton.has_joints_of(other)

  claim result.size == @rows.size

  @rows.map(row => {
    joint = row.joint else return row.axis.of(pose.shift - other.shift) / @skeleton.span
    row.axis.of(pose.angles[joint] - other.angles[joint])
  })
}

// A pose to stay near. Each row is drawn to it by a spring, whose weight has one part that's
// multiplied by the row's stiffness, and one that isn't.
pub data Habit {
  pose: Pose,
  by_stiffness: F64 = 0.0,
  evenly: F64 = 0.0,
  // What the root's shift gets on top of those.
  on_shift: F64 = 0.0,
  // Which joints it draws, if not all.
  joints: List<Bool>? = none,
}

fn Habit.weight(self, row: Freedom) -> F64 {
  weight = @by_stiffness * row.stiffness + @evenly
  joint = row.joint else return weight + @on_shift
  if @joints is some(joints) and joints.get(joint) != some(true) { 0.0 } else { weight }
}

pub fn Freedoms.habit_cost(self, habit: Habit, pose: Pose) -> F64 {
  proved require @skeleton.has_joints_of(pose) and @skeleton.has_joints_of(habit.pose)

  var cost = 0.0
  for index, gap in @gaps(pose, habit.pose) { cost += habit.weight(@rows[index]) * gap * gap / 2.0 }
  cost
}

// Adds the change in the habit's cost, as a function of a step from the pose.
pub fn Freedoms.add_habit(self, edit energy: Quadratic, habit: Habit, pose: Pose) {
  proved require @spans(energy)
    and @skeleton.has_joints_of(pose)
    and @skeleton.has_joints_of(habit.pose)

  claim @spans(energy)

  for index, gap in @gaps(pose, habit.pose) {
    weight = habit.weight(@rows[index])
    energy.gradient[index] += weight * gap
    energy.curvature.add_to_diagonal(index, weight)
  }
}

// Returns how far each row can move from a pose that's within the bounds. An angle gets no more
// than `max_turn`.
pub fn Freedoms.rooms(self, bounds: Bounds, pose: Pose, max_turn: F64) -> List<Room> {
  proved require bounds.is_for(@skeleton) and @skeleton.has_joints_of(pose)

  claim result.size == @size()

  @rows.map(row => {
    if row.joint is some(joint) {
      room = room_in(bounds.angles[joint], pose.angles[joint], row.axis, 1.0)
      Room { low: max(room.low, -max_turn), high: min(room.high, max_turn) }
    } else {
      room_in(bounds.shift, pose.shift, row.axis, @skeleton.span)
    }
  })
}

fn room_in(range: Range, value: Vec3, axis: Axis, unit: F64) -> Room {
  Room { low: axis.of(range.low - value) / unit, high: axis.of(range.high - value) / unit }
}

// Returns the pose with each row changed by its part of the step.
pub fn Freedoms.moved(self, pose: Pose, step: [F64]) -> Pose {
  proved require @skeleton.has_joints_of(pose) and step.size == @size()

  claim @skeleton.has_joints_of(result)

  var moved = copy pose
  for index, row in @rows {
    change = row.axis.times(step[index])
    if row.joint is some(joint) {
      moved.angles[joint] += change
    } else {
      moved.shift += change * @skeleton.span
    }
  }

  moved
}

// Returns the pose with each angle that has a row moved by `change`, which is given its room.
pub fn Freedoms.bent(self, bounds: Bounds, pose: Pose, change: fn(Room) -> F64) -> Pose {
  proved require bounds.is_for(@skeleton) and @skeleton.has_joints_of(pose)

  claim if bounds.has_room() { bounds.allows(result) }

  var step = List<F64>()
  for index, room in @rooms(bounds, pose, F64.infinity()) {
    step.push(if @rows[index].joint is none { 0.0 } else { change(room) })
  }

  bounds.nearest(@moved(pose, step))
}

// Returns a function that only charges for a step's length, for terms to be added to. Stiff
// rows cost more, so that a reach begins with the loose joints.
pub fn Freedoms.damped(self, damping: F64) -> Quadratic {
  claim @spans(result)

  var curvature = Matrix.zeros(@shape)
  for index, row in @rows {
    curvature.add_to_diagonal(index, damping * (0.02 + row.stiffness))
  }

  Quadratic { gradient: List.filled(@rows.size, 0.0), curvature }
}

// What a freedom does to the frames below it, for each unit that it grows.
pub data Motion { spin: Vec3, pivot: Vec3, slide: Vec3 }

pub fn Freedoms.motions(self, pose: Pose, frames: [Transform]) -> List<Motion> {
  proved require @skeleton.has_joints_of(pose) and frames.size == @skeleton.joints.size

  claim result.size == @size()

  @rows.map(row => {
    index = row.joint else return Motion { spin: zero, pivot: zero, slide: row.axis.times(1.0) }
    joint = @skeleton.joints[index]
    local = joint.spin(pose.angles[index], row.axis)
    spin = if joint.parent is some(parent) { frames[parent].turn.rotate(local) } else { local }
    Motion { spin, pivot: frames[index].at / @skeleton.span, slide: zero }
  })
}

// How a marker moves with one row.
data Lever { row: Int, spin: Vec3, velocity: Vec3 }

// A marker's levers, from the root down. They're its Jacobian.
pub type Linkage { levers: List<Lever> }

pub fn Freedoms.linkage(self, marker: Marker, frames: [Transform], motions: [Motion]) -> Linkage {
  proved require marker.is_on(@skeleton)
  proved require frames.size == @skeleton.joints.size and motions.size == @size()

  claim @drives(result)

  last = @last_row(marker.carrier(@skeleton)) else return Linkage { levers: [] }
  value = marker.value(@skeleton, frames)
  levers = @shape.path(last).map(row => {
    motion = motions[row]
    velocity = if marker.axis is none {
      motion.spin.cross(value - motion.pivot) + motion.slide
    } else {
      motion.spin.cross(value)
    }

    Lever { row, spin: motion.spin, velocity }
  })

  Linkage { levers }
}

// Returns the linkage for a small turn of the joint's frame, as a rotation vector.
pub fn Freedoms.turn_linkage(self, joint: Int, motions: [Motion]) -> Linkage {
  proved require 0 <= joint < @skeleton.joints.size and motions.size == @size()

  claim @drives(result)

  last = @last_row(joint) else return Linkage { levers: [] }
  levers = @shape.path(last).map(row => Lever { row, spin: zero, velocity: motions[row].spin })
  Linkage { levers }
}

// Returns how far a small step would move the marker.
pub fn Freedoms.movement(self, linkage: Linkage, step: [F64]) -> Vec3 {
  proved require @drives(linkage) and step.size == @size()

  var total = zero
  for lever in linkage.levers { total += lever.velocity * step[lever.row] }
  total
}

// A spring that draws a marker to its goal, and whose energy is `weight` * `miss`^2 / 2.
pub data Spring {
  weight: F64,
  miss: Vec3,
  // The force that the spring is expected to settle at. A marker moves along arcs, so a force
  // makes the energy curve even where the marker has no leverage, as at the end of a straight arm.
  force: Vec3,
}

// Adds the spring's energy, as a function of the step.
pub fn Freedoms.add_spring(self, edit energy: Quadratic, linkage: Linkage, spring: Spring) {
  proved require @spans(energy) and @drives(linkage)

  claim @spans(energy)

  levers = linkage.levers[..]
  responses = levers.map(lever => lever.velocity * spring.weight + spring.force.cross(lever.spin))
  for depth, lever in levers {
    energy.gradient[lever.row] += spring.weight * spring.miss.dot(lever.velocity)
    energy.curvature.add_to_row(
      lever.row,
      responses[..depth + 1],
      above => above.dot(lever.velocity),
    )

    // Neither of a joint's two swings is above the other, so they get the mean of both orders.
    if depth > 0 and @is_second_swing(lever.row) {
      first = levers[depth - 1]
      difference = responses[depth].dot(first.velocity) - responses[depth - 1].dot(lever.velocity)
      energy.curvature.add_beside_diagonal(lever.row, difference / 2.0)
    }
  }
}

// Adds the tug's cost, as a function of the step.
pub fn Freedoms.add_tug(self, edit energy: Quadratic, linkage: Linkage, tug: Tug) {
  proved require @spans(energy) and @drives(linkage)

  claim @spans(energy)

  // Sideways, a leash acts as a spring with the same pull would. Lengthways, it's stiffer.
  distance = tug.moved.length()
  (weight, along) = (tug.pull / distance, tug.moved / distance)
  @add_spring(edit energy, linkage, Spring { weight, miss: tug.moved, force: along * tug.pull })

  rates = linkage.levers.map(lever => lever.velocity.dot(along))
  for depth, lever in linkage.levers {
    response = (tug.stiffness - weight) * rates[depth]
    energy.curvature.add_to_row(lever.row, rates[..depth + 1], rate => response * rate)
  }
}

fn Freedoms.is_second_swing(self, row: Int) -> Bool {
  proved require 0 <= row < @rows.size

  joint = @rows[row].joint else return false
  row > 0
    and @rows[row - 1].joint == some(joint)
    and @rows[row].axis != @skeleton.joints[joint].twist_axis
}
