// Keys a joint by quaternions as it swings far around, and measures how well that's played.
#pragma once

#include "arm.hpp"
#include "clips.hpp"

namespace turns {

using namespace clips;

constexpr double pi = 180 * human::degree;

inline Range cube(double extent) { return {{-extent, -extent, -extent}, {extent, extent, extent}}; }

inline Quat turn_about(Vec3 axis, double angle) { return from_rotation_vector(mix({}, axis, angle / distance(axis, {}))); }

// The root is keyed by its rotation in each frame, and the other joints keep theirs from `pose`.
struct Turn {
  std::vector<Joint> joints;
  Pose pose;
  std::function<Quat(int frame)> rotation_at;
  SpeedLimit limit;
  int frames = 220;
  // Is given the keyed pose's own solution.
  std::function<void(Request &, const Solution &)> add_to = [](Request &, const Solution &) {};
  int first_frame = 0;  // It's posed alone.
};

// README.md's arm, with a shoulder that can turn any way.
inline Turn of_arm(std::function<Quat(int)> rotation_at, SpeedLimit limit) {
  std::vector<Joint> joints = arm::joints();
  joints[arm::shoulder].limits = cube(2 * pi);
  return {joints, {{}, {{}, {-0.5, 0, 0}, {}}}, rotation_at, limit};
}

inline void hold_hand(Request &request, const Solution &keyed) {
  request.targets = {{arm::hand, keyed.world[arm::hand].at}};
}

// The hand's target is 93% of the way from the shoulder to its keyed place, which is 4 cm short of that.
inline void draw_hand_in(Request &request, const Solution &keyed) {
  request.targets = {{arm::hand, mix(keyed.world[arm::shoulder].at, keyed.world[arm::hand].at, 0.93)}};
}

struct Played {
  // These are the worst of any frame.
  double off_keys = 0;   // How far a joint is from its keyed place.
  double shortfall = 0;  // Of any target.
  double turn = 0;       // How far a joint really turns from its parent.

  int fast_turns = 0;  // How many times a joint really turns over `max_turn` in a frame.
  double last_shortfall = 0;
};

inline Played play(const Turn &turn) {
  const Skeleton skeleton(turn.joints);
  Solution keyed;
  auto request_at = [&](int frame) {
    std::vector<Quat> rotations = skeleton.solve({turn.pose}).rotations;
    rotations[0] = turn.rotation_at(frame);
    Request request{skeleton.pose_from_rotations({}, rotations)};
    keyed = skeleton.solve(request);
    CHECK(angle_between(keyed.rotations[0], rotations[0]) < 1e-6);
    turn.add_to(request, keyed);
    return request;
  };

  Played played;
  Solution before = skeleton.solve(request_at(turn.first_frame));
  Follower follower(skeleton, before.pose, turn.limit);
  for (int frame = turn.first_frame + 1; frame <= turn.frames; frame++) {
    const Request request = request_at(frame);
    Solution after = follower.next(request);
    check_solution(turn.joints, {}, request, after);
    for (std::size_t joint = 0; joint < turn.joints.size(); joint++) {
      played.off_keys = std::max(played.off_keys, distance(after.world[joint].at, keyed.world[joint].at));
      double angle = angle_between(before.rotations[joint], after.rotations[joint]);
      played.turn = std::max(played.turn, angle);
      played.fast_turns += angle > max_turn + 1e-9;
    }
    for (Shortfall shortfall : after.shortfalls) played.shortfall = std::max(played.shortfall, shortfall.distance);
    before = after;
  }
  for (Shortfall last : before.shortfalls) played.last_shortfall = std::max(played.last_shortfall, last.distance);
  return played;
}

// The arm swings 190 to 260 degrees any way, at up to 0.14 radians a frame. It leans by anything
// from nothing to half a radian. Half of the shoulders are limited to half a turn each way, so it starts
// from a twist that the lean won't take to that hard stop. Half of the Followers start on the way.
inline Turn any_swing(std::mt19937 &random) {
  double heading = between(random, -pi, pi), twist = random() % 2 * between(random, -2.5, 2.5);
  double lean = (random() % 2 ? 0.5 : -0.5) * (random() % 8 ? std::pow(10, between(random, -3, 0)) : 0);
  double angle = between(random, 190, 260) * human::degree;
  int frames = std::ceil(1.5 * angle / between(random, 0.02, 0.14));
  Vec3 axis{std::cos(heading), 0, std::sin(heading)}, across{-axis.z, 0, axis.x};
  auto rotation_at = [=](int frame) {
    Quat swing = times(turn_about(axis, angle * ramp(frame, 10, 10 + frames)), turn_about(across, lean));
    return times(swing, from_rotation_vector({0, twist, 0}));
  };
  Turn turn = of_arm(rotation_at, random() % 3 ? scenes::speed_limit : no_limit);
  turn.joints[0].limits = cube(random() % 2 ? pi : 2 * pi);
  turn.frames = frames + 40;
  turn.first_frame = random() % 2 * int(between(random, 0, frames));
  return turn;
}

}  // namespace turns
