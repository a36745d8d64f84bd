// Fades targets in and out on the human, and measures how it goes.
#pragma once

#include <cstring>

#include "clips.hpp"

namespace fades {

using namespace clips;

constexpr Vec3 handle{-0.2, 1.05, 0.6};
const Target crouch{human::pelvis, {0, 0.6, -0.15}, 1};

inline Target weighted(Target target, double weight, double rotation_weight = 1) {
  target.weight = weight;
  target.rotation_weight = rotation_weight;
  return target;
}

// The feet come first.
inline Request standing_with(const std::vector<Target> &others) {
  Request request{human::standing(), scenes::planted_feet()};
  request.targets.insert(request.targets.end(), others.begin(), others.end());
  return request;
}

inline Solution posed_alone(const Request &request) {
  Solution solution = Skeleton(human::joints(), human::travel).solve(request);
  check_solution(human::joints(), human::travel, request, solution);
  return solution;
}

inline bool is_same(const Pose &a, const Pose &b) {
  return std::memcmp(&a.shift, &b.shift, sizeof(Vec3)) == 0 &&
         std::memcmp(a.angles.data(), b.angles.data(), a.angles.size() * sizeof(Vec3)) == 0;
}

}  // namespace fades
