// Keys a joint by quaternions as it swings far around, and measures how well that's played.
#pragma once

#include "clips.hpp"

namespace turns {

using namespace clips;

constexpr double pi = 180 * human::degree;

inline Range cube(double extent) { return {{-extent, -extent, -extent}, {extent, extent, extent}}; }

inline Quat turn_about(Vec3 axis, double angle) { return from_rotation_vector(mix({}, axis, angle / distance(axis, {}))); }

// The root is keyed by its rotation in each frame, and the other joints keep theirs from `pose`.
struct Turn {
  std::vector<Joint> joints;
  Pose pose;
  std::function<Quat(int frame)> rotation_at;
  SpeedLimit limit;
  int frames = 220;
  // Is given the keyed pose's own solution.
  std::function<void(Request &, const Solution &)> add_to = [](Request &, const Solution &) {};
  int first_frame = 0;  // It's posed alone.
};

// README.md's arm, with a shoulder that can turn any way.
inline Turn of_arm(std::function<Quat(int)> rotation_at, SpeedLimit limit) {
  std::vector<Joint> arm{{{}, {0, 1.4, 0}, cube(2 * pi)}, {0, {0, -0.3, 0}, {{-2.6, 0, 0}, {0, 0, 0}}}, {1, {0, -0.25, 0}}};
  return {arm, {{}, {{}, {-0.5, 0, 0}, {}}}, rotation_at, limit};
}

inline void hold_hand(Request &request, const Solution &keyed) { request.targets = {{2, keyed.world[2].at}}; }

// Each is the worst of any frame.
struct Played {
  double off_keys = 0;   // How far a joint is from its keyed place.
  double shortfall = 0;  // Of any target.
  double turn = 0;       // How far a joint really turns from its parent.
};

inline Played play(const Turn &turn) {
  const Skeleton skeleton(turn.joints);
  Solution keyed;
  auto request_at = [&](int frame) {
    std::vector<Quat> rotations = skeleton.solve({turn.pose}).rotations;
    rotations[0] = turn.rotation_at(frame);
    Request request{skeleton.pose_from_rotations({}, rotations)};
    keyed = skeleton.solve(request);
    CHECK(angle_between(keyed.rotations[0], rotations[0]) < 1e-6);
    turn.add_to(request, keyed);
    return request;
  };

  Played played;
  Solution before = skeleton.solve(request_at(turn.first_frame));
  Follower follower(skeleton, before.pose, turn.limit);
  for (int frame = turn.first_frame + 1; frame <= turn.frames; frame++) {
    const Request request = request_at(frame);
    Solution after = follower.next(request);
    check_solution(turn.joints, {}, request, after);
    for (std::size_t joint = 0; joint < turn.joints.size(); joint++) {
      played.off_keys = std::max(played.off_keys, distance(after.world[joint].at, keyed.world[joint].at));
      played.turn = std::max(played.turn, angle_between(before.rotations[joint], after.rotations[joint]));
    }
    for (Shortfall shortfall : after.shortfalls) played.shortfall = std::max(played.shortfall, shortfall.distance);
    before = after;
  }
  return played;
}

}  // namespace turns
