// Plays each clip twice, with and without a lowest-ranked target for the right hand, and tests that
// the higher ranks do as well either way.
#include "ranks.hpp"

using namespace ranks;

namespace {

// How far a lower rank may draw a target, in meters or radians.
constexpr double max_slip = 1e-4;

// As in the scenes, each Follower first repeats the frame that was posed alone.
std::vector<Cost> costs_in(int count, std::function<Clip(std::mt19937 &)> any_clip) {
  return measure_drawn(count, any_clip, [](const Clip &clip) {
    return cost_in({clip.frames + 1, [&](int frame) { return clip.request_at(std::max(frame - 1, 0)); }});
  });
}

Clip stepping(Vec3 left_foot, Path right_hand, int frames) {
  auto request_at = [=](int frame) {
    Request request = standing_with({{human::right_hand, right_hand(frame), 0}});
    request.targets[0].position = mix(request.targets[0].position, left_foot, ramp(frame, 60, 180));
    return request;
  };
  return {frames, request_at};
}

Vec3 behind_the_back_and_out(int frame) {
  Vec3 behind = mix({-0.4, 1.0, -0.3}, {0.5, 1.1, -0.3}, ramp(frame, 0, 60));
  return mix(behind, {0.6, 1.2, 0.6}, ramp(frame, 60, 120));
}

void a_foot_that_steps_loses_nothing_to_a_wild_hand() {
  auto any_step = [](std::mt19937 &random) {
    Vec3 foot = random_within(random, places::left_step);
    return stepping(foot, any_wild_pull(random), 240);
  };
  for (Cost cost : costs_in(12, any_step)) CHECK(cost.foot_loss < max_slip);
}

void a_pinned_hand_loses_nothing_to_a_wild_one() {
  auto any_pin = [](std::mt19937 &random) {
    Vec3 pin = random_within(random, places::left_easy);
    return both_hands([=](int) { return pin; }, any_wild_pull(random), 240);
  };
  for (Cost cost : costs_in(8, any_pin)) CHECK(cost.foot_loss < max_slip && cost.loss < max_slip);
}

void moving_targets_lose_nothing_to_a_hand_that_goes_around() {
  auto any_step = [](std::mt19937 &random) {
    return stepping(random_within(random, places::left_step), behind_the_back_and_out, 300);
  };
  auto any_reach = [](std::mt19937 &random) {
    return both_hands(from_left_side(random_within(random, places::left_easy), 240), behind_the_back_and_out, 360);
  };
  for (const std::vector<Cost> &costs : {costs_in(4, any_step), costs_in(4, any_reach)}) {
    for (Cost cost : costs) {
      CHECK(cost.foot_loss < max_slip && cost.loss < max_slip);
      CHECK(cost.worst_shortfall > 0.3 && cost.last_shortfall < 1e-3);  // It did go around.
    }
  }
}

// A wild right hand mustn't twist the body so that the left, as it moves on, gets trapped.
void check_moving_hand(Range ends, int frames, double bound) {
  for (Cost cost : costs_in(8, any_wild(ends, frames, 150))) {
    CHECK(cost.foot_loss < max_slip && cost.last_loss < max_slip);
    CHECK(cost.loss < bound);
  }
}

void a_hand_that_moves_is_not_trapped_by_a_wild_one() {
  check_moving_hand(places::left_easy, 240, max_slip);
  check_moving_hand(places::left_far, 360, max_loss);
}

}  // namespace

int main() {
  a_foot_that_steps_loses_nothing_to_a_wild_hand();
  a_pinned_hand_loses_nothing_to_a_wild_one();
  moving_targets_lose_nothing_to_a_hand_that_goes_around();
  a_hand_that_moves_is_not_trapped_by_a_wild_one();
}
