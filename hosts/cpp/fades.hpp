// Fades targets in and out on the human, and measures how it goes.
#pragma once

#include <cstring>

#include "clips.hpp"

namespace fades {

using namespace clips;

constexpr Vec3 handle{-0.2, 1.05, 0.6};
const Target crouch{human::pelvis, {0, 0.6, -0.15}, 1};

inline Target weighted(Target target, double weight, double rotation_weight = 1) {
  target.weight = weight;
  target.rotation_weight = rotation_weight;
  return target;
}

// The feet come first.
inline Request standing_with(const std::vector<Target> &others) {
  Request request{human::standing(), scenes::planted_feet()};
  request.targets.insert(request.targets.end(), others.begin(), others.end());
  return request;
}

inline Solution posed_alone(const Request &request) {
  Solution solution = Skeleton(human::joints(), human::travel).solve(request);
  check_solution(human::joints(), human::travel, request, solution);
  return solution;
}

inline bool is_same(const Pose &a, const Pose &b) {
  return std::memcmp(&a.shift, &b.shift, sizeof(Vec3)) == 0 &&
         std::memcmp(a.angles.data(), b.angles.data(), a.angles.size() * sizeof(Vec3)) == 0;
}

// A weight in each frame.
using Weight = std::function<double(int frame)>;

inline Weight eased(int start, int end) {
  return [=](int frame) { return ramp(frame, start, end); };
}

inline Weight steady(int start, int end) {
  return [=](int frame) { return std::clamp(double(frame - start) / (end - start), 0.0, 1.0); };
}

inline const Weight full = [](int) { return 1.0; };

inline Weight less(Weight rise, Weight fall) {
  return [=](int frame) { return rise(frame) - fall(frame); };
}

struct Fade {
  Target target;
  Weight weight = full;
};

inline Clip fading(std::vector<Fade> fades, int frames, SpeedLimit limit) {
  auto request_at = [=](int frame) {
    Request request = standing_with({});
    for (const Fade &fade : fades) request.targets.push_back(weighted(fade.target, fade.weight(frame)));
    return request;
  };
  return {frames, request_at, limit};
}

// The farthest that any joint is from one solution to the other.
inline double gap_between(const Solution &a, const Solution &b) {
  double gap = 0;
  for (std::size_t joint = 0; joint < a.world.size(); joint++) {
    gap = std::max(gap, distance(a.world[joint].at, b.world[joint].at));
  }
  return gap;
}

inline double longest_move(const std::vector<Solution> &solutions) {
  double longest = 0;
  for (std::size_t frame = 1; frame < solutions.size(); frame++) {
    longest = std::max(longest, gap_between(solutions[frame - 1], solutions[frame]));
  }
  return longest;
}

}  // namespace fades
