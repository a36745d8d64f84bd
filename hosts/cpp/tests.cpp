// Tests the built library from C++, on a whole character.
#include <random>

#include "checks.hpp"
#include "human.hpp"

using namespace checks;

namespace {

const std::vector<Joint> joints = human::joints();
const Skeleton skeleton(joints, human::travel);

Solution checked_solve(const Request &request) {
  Solution solution = skeleton.solve(request);
  check_solution(joints, human::travel, request, solution);
  return solution;
}

template <typename Call>
std::string refusal_of(Call call) {
  try {
    call();
  } catch (const Error &error) {
    return error.what();
  }
  return "accepted";
}

void the_character_stands_where_it_is_placed() {
  Transform placement{from_rotation_vector({0, 90 * human::degree, 0}), {5, 0, 0}};
  Solution solution = checked_solve({human::standing(), {}, placement});
  CHECK(distance(solution.world[human::left_toe].at, {5.16, 0, -0.1}) < 1e-12);
}

void a_placed_character_reaches_a_target_in_the_world() {
  Transform placement{from_rotation_vector({0, 90 * human::degree, 0}), {5, 0, 0}};
  Solution solution = checked_solve({human::standing(), {{human::right_hand, {5.6, 1.2, 0.2}}}, placement});
  CHECK(solution.shortfalls[0].distance < 1e-6);
}

std::vector<Target> with_feet_planted(Target other) {
  return {{human::left_foot, {0.1, 0.07, 0}, 9, no_turn},
          {human::right_foot, {-0.1, 0.07, 0}, 9, no_turn},
          other};
}

void feet_stay_planted_however_absurd_the_target() {
  for (double far : {2.0, 1e3, 1e30, 1e300}) {
    for (Vec3 position : {Vec3{far, 1, 0}, {0, far, 0}, {0, -far, far}, {-far, far, -far}}) {
      Solution solution = checked_solve({human::standing(), with_feet_planted({human::right_hand, position})});
      CHECK(solution.shortfalls[0].distance < 1e-6 && solution.shortfalls[1].distance < 1e-6);
      CHECK(solution.shortfalls[0].angle < 1e-6 && solution.shortfalls[1].angle < 1e-6);
    }
  }
}

Vec3 random_within(std::mt19937 &random, Range range) {
  auto between = [&](double low, double high) { return low + (high - low) * (random() / 0x1p32); };
  auto [low, high] = range;
  return {between(low.x, high.x), between(low.y, high.y), between(low.z, high.z)};
}

Pose random_pose(std::mt19937 &random) {
  Pose pose{random_within(random, human::travel), {}};
  for (const Joint &joint : joints) pose.angles.push_back(random_within(random, joint.limits));
  return pose;
}

// Returns targets that put the hands and feet where they are in a pose, so all can be met at once.
std::vector<Target> targets_from(const Pose &pose) {
  std::vector<Transform> world = checked_solve({pose}).world;
  auto target = [&](int joint, int rank) { return Target{joint, world[joint].at, rank, world[joint].turn}; };
  return {target(human::left_foot, 2), target(human::right_foot, 2), target(human::left_hand, 1),
          target(human::right_hand, 0)};
}

void targets_that_some_pose_meets_are_met() {
  std::mt19937 random(1);
  for (int round = 0; round < 500; round++) {
    Solution solution = checked_solve({human::standing(), targets_from(random_pose(random))});
    for (Shortfall shortfall : solution.shortfalls) CHECK(shortfall.distance < 1e-6 && shortfall.angle < 1e-6);
  }
}

void bad_input_is_thrown_with_its_reason() {
  CHECK(refusal_of([] { Skeleton({Joint{}, Joint{7}}); }) ==
        "joint 1 needs an earlier joint as its parent, unless it's the first");
  CHECK(refusal_of([] { skeleton.solve({}); }) ==
        "the pose needs a finite shift, and finite angles for each joint");
}

}  // namespace

int main() {
  the_character_stands_where_it_is_placed();
  a_placed_character_reaches_a_target_in_the_world();
  feet_stay_planted_however_absurd_the_target();
  targets_that_some_pose_meets_are_met();
  bad_input_is_thrown_with_its_reason();
}
