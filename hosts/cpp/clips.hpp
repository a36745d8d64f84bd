// Plays clips of the human with its feet pinned, and measures them. Each feature's header builds on
// this one, and on no other feature's.
#pragma once

#include <cstring>

#include "checks.hpp"
#include "places.hpp"
#include "samples.hpp"
#include "scenes.hpp"

namespace clips {

using namespace checks;
using namespace samples;
using scenes::mix;
using scenes::ramp;
using scenes::standing_with;

// These are NOTES.md's numbers, in meters and radians.
constexpr double max_foot_slip = 0.001;
constexpr double max_loss = 0.02;                    // To a lower rank, or to a lock's easing.
constexpr double max_move = 0.015, max_turn = 0.15;  // Of any joint in a frame, while targets are slow.
constexpr double max_lag = 0.02;                     // Behind the closest pose, while a target moves.
constexpr double max_last_gap = 0.005;               // The same, once it has been still for a while.
constexpr int still_frames = 120;

constexpr SpeedLimit no_limit{INFINITY, INFINITY};

inline SpeedLimit either_limit(std::mt19937 &random) { return random() % 2 ? scenes::speed_limit : no_limit; }

inline SpeedLimit any_limit(std::mt19937 &random) {
  const SpeedLimit limits[] = {scenes::speed_limit, {0.5, 0.15}, no_limit};
  return limits[random() % 3];
}

const Target crouch{human::pelvis, {0, 0.6, -0.15}, 1};

// Goes from 0 to 1 between two frames, with no easing.
inline double steady_ramp(int frame, int start, int end) {
  return std::clamp(double(frame - start) / (end - start), 0.0, 1.0);
}

struct Line {
  Vec3 from, to;
};

// The targets are the two feet, and then any others, the lowest rank last.
struct Clip {
  int frames;
  std::function<Request(int frame)> request_at;
  SpeedLimit limit = scenes::speed_limit;
  Range travel = human::travel;
};

// Where the placement goes from the origin, how far it turns about y, and in how many frames.
struct Move {
  Vec3 to;
  double turn = 0;
  int frames = 30;

  Transform at(int frame) const {
    double share = ramp(frame, 0, frames);
    return {from_rotation_vector({0, turn * share, 0}), mix({}, to, share)};
  }
};

inline Clip without_lowest(Clip clip) {
  clip.request_at = [with = clip.request_at](int frame) {
    Request request = with(frame);
    request.targets.pop_back();
    return request;
  };
  return clip;
}

inline Solution posed_alone(const Request &request) {
  Solution solution = Skeleton(human::joints(), human::travel).solve(request);
  check_solution(human::joints(), human::travel, request, solution);
  return solution;
}

// Frame 0 is posed alone. Also checks the bones and the limits in every frame.
inline std::vector<Solution> play(const Clip &clip) {
  const std::vector<Joint> joints = human::joints();
  const Skeleton skeleton(joints, clip.travel);
  std::vector<Solution> solutions{skeleton.solve(clip.request_at(0))};
  Follower follower(skeleton, solutions[0].pose, clip.limit);
  for (int frame = 1; frame <= clip.frames; frame++) {
    Request request = clip.request_at(frame);
    solutions.push_back(follower.next(request));
    check_solution(joints, clip.travel, request, solutions.back());
  }
  return solutions;
}

inline double worst_shortfall(const std::vector<Solution> &solutions, int target) {
  double worst = 0;
  for (const Solution &solution : solutions) worst = std::max(worst, solution.shortfalls.at(target).distance);
  return worst;
}

inline double foot_slip(const std::vector<Solution> &solutions) {
  return std::max(worst_shortfall(solutions, 0), worst_shortfall(solutions, 1));
}

inline bool is_same(const Pose &a, const Pose &b) {
  return std::memcmp(&a.shift, &b.shift, sizeof(Vec3)) == 0 &&
         std::memcmp(a.angles.data(), b.angles.data(), a.angles.size() * sizeof(Vec3)) == 0;
}

// The farthest that any joint is from one solution to the other.
inline double gap_between(const Solution &a, const Solution &b) {
  double gap = 0;
  for (std::size_t joint = 0; joint < a.world.size(); joint++) {
    gap = std::max(gap, distance(a.world[joint].at, b.world[joint].at));
  }
  return gap;
}

// Of any joint in the world, in one frame.
inline double longest_move(const std::vector<Solution> &solutions) {
  double longest = 0;
  for (std::size_t frame = 1; frame < solutions.size(); frame++) {
    longest = std::max(longest, gap_between(solutions[frame - 1], solutions[frame]));
  }
  return longest;
}

// The same, for one joint.
inline double longest_move(const std::vector<Solution> &solutions, int joint) {
  double longest = 0;
  for (std::size_t frame = 1; frame < solutions.size(); frame++) {
    longest = std::max(longest, distance(solutions[frame - 1].world[joint].at, solutions[frame].world[joint].at));
  }
  return longest;
}

}  // namespace clips
