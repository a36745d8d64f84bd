// Tests targets that have weights, in frames that are posed alone and in clips.
#include "fades.hpp"

using namespace fades;

namespace {

const Target hand_on_handle{human::right_hand, handle};

Request taking_handle(double weight, bool is_crouched) {
  Request request = standing_with({weighted(hand_on_handle, weight)});
  if (is_crouched) request.targets.push_back(crouch);
  return request;
}

void a_hand_goes_its_share_of_the_way_from_the_free_pose() {
  const struct {
    double weight;
    bool is_crouched;
    Vec3 hand;
    double shortfall;
  } cases[] = {
      {0, false, {-0.286, 0.898, 0.070}, 0.558}, {0.25, false, {-0.264, 0.936, 0.202}, 0.419}, {1, false, handle, 0},
      {0, true, {-0.286, 0.555, -0.075}, 0.841}, {0.5, true, {-0.243, 0.803, 0.263}, 0.421},
  };
  for (const auto &[weight, is_crouched, hand, shortfall] : cases) {
    Solution solution = posed_alone(taking_handle(weight, is_crouched));
    CHECK(distance(solution.world[human::right_hand].at, hand) <= 0.002);
    CHECK(std::abs(solution.shortfalls[2].distance - shortfall) <= 0.002);
  }
  CHECK(is_same(posed_alone(taking_handle(0, false)).pose, posed_alone(standing_with({})).pose));
  CHECK(is_same(posed_alone(taking_handle(0, true)).pose, posed_alone(standing_with({crouch})).pose));
}

void a_foot_keeps_its_place_and_turns_by_both_weights() {
  const double cases[][3] = {{1, 0.5, 0.2}, {0.5, 0.5, 0.3}, {0.5, 1, 0.2}};
  for (auto [weight, rotation_weight, angle] : cases) {
    Request request = standing_with({});
    request.targets[1].rotation = from_rotation_vector({0, 0.4, 0});
    request.targets[1] = weighted(request.targets[1], weight, rotation_weight);
    Shortfall shortfall = posed_alone(request).shortfalls[1];
    CHECK(shortfall.distance <= 0.002 && std::abs(shortfall.angle - angle) <= 0.005);
  }
}

template <typename Call>
bool is_refused_for_target_2(Call call) {
  try {
    call();
  } catch (const Error &error) {
    return std::string(error.what()).rfind("target 2 ", 0) == 0;
  }
  return false;
}

void a_bad_weight_is_refused_and_leaves_no_trace() {
  std::vector<Target> bad{weighted({99, handle}, 0)};
  for (double weight : {-0.1, 1.5, double(INFINITY), double(NAN)}) {
    bad.push_back(weighted(hand_on_handle, weight));
    bad.push_back(weighted(hand_on_handle, 1, weight));
  }

  const Skeleton skeleton(human::joints(), human::travel);
  Follower pestered(skeleton, human::standing(), scenes::speed_limit);
  Follower left_alone(skeleton, human::standing(), scenes::speed_limit);
  for (int frame = 0; frame <= 60; frame++) {
    for (const Target &target : bad) {
      CHECK(is_refused_for_target_2([&] { skeleton.solve(standing_with({target})); }));
      CHECK(is_refused_for_target_2([&] { pestered.next(standing_with({target})); }));
    }
    Request request = taking_handle(ramp(frame, 5, 25) - ramp(frame, 30, 50), false);
    CHECK(is_same(pestered.next(request).pose, left_alone.next(request).pose));
  }
}

}  // namespace

int main() {
  a_hand_goes_its_share_of_the_way_from_the_free_pose();
  a_foot_keeps_its_place_and_turns_by_both_weights();
  a_bad_weight_is_refused_and_leaves_no_trace();
}
