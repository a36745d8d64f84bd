// Tests that the body moves calmly when the hand's target has a rotation.
#include <future>

#include "drags.hpp"

using namespace drags;
using namespace places;

namespace {

void the_body_stays_calm_while_the_wrist_unwinds() {
  check_all({
      {{right_side, {-0.3, 1.74, 0.21}}, 0.002, scenes::speed_limit, true},
      {{right_side, {0.706, 1.465, 0.354}}, 0.002, no_limit, true},
  });
}

void any_drag_that_keeps_its_facing_is_calm() {
  std::vector<Drag> drags = random_drags(24, {anywhere});
  for (Drag &drag : drags) drag.keeps_facing = true;
  check_all(drags, &Outcome::is_good_between_stances);
}

// Turns a knob once around, at under 0.1 degrees a frame. The wrist has to unwind on the way, unless
// it happens to have room.
void turn_knob(Vec3 axis, SpeedLimit limit) {
  constexpr int frames = 4000;
  const Skeleton skeleton(human::joints(), human::travel);
  Request request = standing_with({{human::right_hand, {-0.2, 1.05, 0.5}, 1}});
  Solution before = skeleton.solve(request);
  const Quat facing = before.world[human::right_hand].turn;
  Follower follower(skeleton, before.pose, limit);
  Outcome outcome;
  for (int frame = 0; frame < frames + still_frames; frame++) {
    double angle = 360 * human::degree * std::min(frame, frames) / frames;
    request.targets[2].rotation = times(from_rotation_vector(scenes::mix({}, axis, angle)), facing);
    Solution after = follower.next(request);
    outcome.add_step(before, after);
    CHECK(outcome.is_calm() && after.shortfalls[2].distance < 1e-4);
    before = after;
  }
  CHECK(before.shortfalls[2].angle < 1e-4);
}

void a_knob_is_turned_calmly_about_any_axis() {
  std::vector<std::future<void>> threads;
  for (Vec3 axis : {Vec3{1, 0, 0}, {-1, 0, 0}, {0, 1, 0}, {0, -1, 0}, {0, 0, 1}, {0, 0, -1}}) {
    for (SpeedLimit limit : {scenes::speed_limit, no_limit}) {
      threads.push_back(std::async(std::launch::async, turn_knob, axis, limit));
    }
  }
  for (auto &thread : threads) thread.get();
}

}  // namespace

int main() {
  the_body_stays_calm_while_the_wrist_unwinds();
  any_drag_that_keeps_its_facing_is_calm();
  a_knob_is_turned_calmly_about_any_axis();
}
