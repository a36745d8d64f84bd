import ../rig/geometry { vec3 }
import ./marker { Marker }

fn goal_at(x: F64) -> List<Aim> {
  [Aim { marker: Marker { joint: 0 }, goal: vec3(x, 0.0, 0.0) }]
}

fn headway_after(frames: Int, place: fn(Int) -> F64) -> F64 {
  var course = Course(goal_at(place(0)))
  for frame in 0..frames {
    course = course.next(goal_at(place(frame)), goal_at(place(frame + 1)))
  }

  course.headway()
}

test "a slow drag gets fully under way, even if it only moves in every third frame" {
  expect headway_after(900, frame => 1e-4 * F64(frame / 3)) == 1.0
}

test "a tremor hardly counts, however long it lasts" {
  expect headway_after(900, frame => 1e-4 * F64(frame % 2)) < 0.01
}

test "goals are at rest twenty frames after they stop" {
  (frames, headway) = each((20, 1.0), (30, 0.25), (40, 0.0), (90, 0.0))
  expect headway_after(frames, frame => 0.01 * F64(min(frame, 20))) == headway
}
