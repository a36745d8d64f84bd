// Four short clips, which stand in for an animation tool's keyframes.
#pragma once

#include <algorithm>
#include <cmath>
#include <functional>

#include "human.hpp"

namespace scenes {

using namespace posing;

constexpr int frames_per_second = 60;
constexpr SpeedLimit speed_limit{0.15, 0.04};

struct Scene {
  const char *name;
  double seconds;
  std::function<Request(double time)> request_at;
};

// Goes smoothly from 0 to 1 between two times.
inline double ramp(double time, double start, double end) {
  double share = std::clamp((time - start) / (end - start), 0.0, 1.0);
  return share * share * (3 - 2 * share);
}

inline Vec3 mix(Vec3 a, Vec3 b, double share) {
  return {a.x + (b.x - a.x) * share, a.y + (b.y - a.y) * share, a.z + (b.z - a.z) * share};
}

inline std::vector<Target> planted_feet() {
  return {{human::left_foot, {0.1, 0.07, 0}, 2, no_turn}, {human::right_foot, {-0.1, 0.07, 0}, 2, no_turn}};
}

// The planted feet come first among its targets.
inline Request standing_with(const std::vector<Target> &others) {
  Request request{human::standing(), planted_feet()};
  request.targets.insert(request.targets.end(), others.begin(), others.end());
  return request;
}

// The right hand goes to a door handle, which then swings away, out of reach, and comes back.
inline Request reach(double time) {
  Vec3 side{-0.28, 0.9, 0.08}, handle{-0.2, 1.05, 0.6}, too_far{-0.35, 1.15, 1.5};
  double away = ramp(time, 1.25, 3) - ramp(time, 3.5, 5.25);
  Request request{human::standing(), planted_feet()};
  request.targets.push_back({human::right_hand, mix(mix(side, handle, ramp(time, 0, 1)), too_far, away), 1});
  return request;
}

// The pelvis sinks from straight legs and rises again, while the hands go forward for balance.
inline Request crouch(double time) {
  double depth = ramp(time, 0, 1.5) - ramp(time, 2, 3.5);
  Request request{human::standing(), planted_feet()};
  request.pose.angles[human::pelvis].x = 25 * human::degree * depth;
  request.pose.angles[human::neck].x = -20 * human::degree * depth;
  request.targets.push_back({human::pelvis, mix({0, 0.95, 0}, {0, 0.45, -0.2}, depth), 1});
  request.targets.push_back({human::left_hand, mix({0.28, 0.9, 0.08}, {0.18, 0.8, 0.5}, depth)});
  request.targets.push_back({human::right_hand, mix({-0.28, 0.9, 0.08}, {-0.18, 0.8, 0.5}, depth)});
  return request;
}

constexpr double rung_gap = 0.25, ladder_z = 0.38;

// Returns where a limb is that climbs two rungs every two seconds. It lets go at `first_move`, and
// swings out from the ladder on its way up.
inline Vec3 climbing(Vec3 start, double first_move, double time) {
  double cycles = std::floor((time - first_move) / 2);
  double share = ramp(time - first_move - 2 * cycles, 0, 0.9);
  return {start.x, start.y + 2 * rung_gap * (cycles + share), start.z - 0.4 * share * (1 - share)};
}

// Each hand moves with the opposite foot, while the tool carries the character steadily upward.
inline Request ladder(double time) {
  Request request{human::standing()};
  request.placement.at.y = 0.25 + rung_gap * time;
  for (int knee : {human::left_knee, human::right_knee}) request.pose.angles[knee].x = 60 * human::degree;
  for (int hip : {human::left_hip, human::right_hip}) request.pose.angles[hip].x = -45 * human::degree;

  double ankle_y = rung_gap + 0.07, ankle_z = ladder_z - 0.13;
  request.targets = {
      {human::left_foot, climbing({0.12, ankle_y, ankle_z}, 0, time), 2, no_turn},
      {human::right_foot, climbing({-0.12, ankle_y + rung_gap, ankle_z}, 1, time), 2, no_turn},
      {human::left_hand, climbing({0.2, 7 * rung_gap, ladder_z}, 1, time), 1},
      {human::right_hand, climbing({-0.2, 6 * rung_gap, ladder_z}, 0, time), 1},
  };
  return request;
}

// A crouching character takes a handle and lets go. Only the target's weight changes.
inline Request grasp(double time) {
  Request request{human::standing(), planted_feet()};
  request.targets.push_back({human::pelvis, {0, 0.6, -0.15}, 1});
  Target handle{human::right_hand, {-0.2, 1.05, 0.6}};
  handle.weight = ramp(time, 0.5, 1.5) - ramp(time, 2.5, 3.5);
  request.targets.push_back(handle);
  return request;
}

inline std::vector<Scene> all() {
  return {{"reach", 6, reach}, {"crouch", 4, crouch}, {"ladder", 4, ladder}, {"grasp", 4, grasp}};
}

struct Frame {
  Request request;
  Solution solution;
};

// This is all that a tool does with the library: solve the first frame, and follow from there.
inline std::vector<Frame> play(const Skeleton &skeleton, const Scene &scene) {
  Follower follower(skeleton, skeleton.solve(scene.request_at(0)).pose, speed_limit);
  std::vector<Frame> frames;
  for (int frame = 0; frame <= scene.seconds * frames_per_second; frame++) {
    Request request = scene.request_at(double(frame) / frames_per_second);
    frames.push_back({request, follower.next(request)});
  }
  return frames;
}

}  // namespace scenes
