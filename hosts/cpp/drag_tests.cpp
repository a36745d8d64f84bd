// Tests that a hand that's dragged slowly is followed closely, by a body that moves calmly.
#include "drags.hpp"

using namespace drags;
using namespace places;

namespace {

Drag in_frames(Vec3 from, Vec3 to, int frames, SpeedLimit limit = scenes::speed_limit) {
  return {{from, to}, distance(from, to) / frames, limit};
}

void things_are_picked_up_from_the_floor() {
  Vec3 floor{-0.15, 0.1, 0.45};
  auto outcomes = check_all({
      in_frames(right_side, floor, 600),
      in_frames(right_side, floor, 2400),
      in_frames(right_side, floor, 600, no_limit),
      in_frames(right_side, {0.01, 0.3, 0.28}, 348),
      in_frames(right_side, {0.04, 0.14, 0.41}, 444),
  });
  for (const Outcome &outcome : outcomes) CHECK(outcome.shortfall <= 0.001);
}

void any_drag_to_a_low_place_is_calm() { check_all(random_drags(48, {low})); }

void the_arm_runs_out_of_reach_and_comes_back() {
  Vec3 too_far{-0.35, 1.15, 1.5};
  auto outcomes = check_all({
      in_frames(right_side, {0.27, 1.0, 1.49}, 758),
      in_frames(handle, too_far, 600),
      in_frames(too_far, handle, 600),
  });
  CHECK(outcomes[0].shortfall <= 0.163 && outcomes[1].shortfall <= 0.189 && outcomes[2].shortfall <= 0.001);
}

void any_drag_to_a_high_or_far_place_and_back_is_calm() {
  check_all(random_drags(16, {high}));
  check_all(random_drags(16, {far}));
  check_all(random_drags(8, {far, easy}));
}

void the_body_shifts_calmly_to_a_better_stance() {
  check_all(
      {
          {{right_side, {-0.09, 0.07, 0.8}}, 0.002, no_limit},
          {{right_side, {-0.45, 0.04, 0.93}}},
          {{right_side, {0.23, 0.09, 0.96}}},
      },
      &Outcome::is_good_between_stances);
}

// SURVEYS.md says that about one in five lags by over 2 cm.
void any_drag_far_along_the_floor_is_calm_and_most_keep_up() {
  auto outcomes = check_all(random_drags(32, {far_floor}), &Outcome::is_good_between_stances);
  CHECK(std::count_if(outcomes.begin(), outcomes.end(), std::mem_fn(&Outcome::keeps_up)) >= 26);
}

void no_bone_spins_about_its_own_length() {
  check_all({
      {{right_side, {0.075, 1.841, 1.075}}, 0.002, no_limit, true},
      {{right_side, {-0.135, 2.012, 1.522}}, 0.002, no_limit, true},
      {{right_side, {-0.6, 2.25, 0.23}}, 0.002, no_limit},
  });
}

}  // namespace

int main() {
  things_are_picked_up_from_the_floor();
  any_drag_to_a_low_place_is_calm();
  the_arm_runs_out_of_reach_and_comes_back();
  any_drag_to_a_high_or_far_place_and_back_is_calm();
  the_body_shifts_calmly_to_a_better_stance();
  any_drag_far_along_the_floor_is_calm_and_most_keep_up();
  no_bone_spins_about_its_own_length();
}
