// Checks a solution as a tool would see it. The tool draws from the joints' rotations alone, so
// these work from those, by arithmetic that shares nothing with the library's.
#pragma once

#include <cmath>
#include <cstdio>
#include <cstdlib>

#include "posing.hpp"

#define CHECK(condition)                                                      \
  do {                                                                        \
    if (!(condition)) {                                                       \
      std::fprintf(stderr, "%s:%d: failed: %s\n", __FILE__, __LINE__, #condition); \
      std::exit(1);                                                           \
    }                                                                         \
  } while (false)

namespace checks {

using namespace posing;

inline Vec3 plus(Vec3 a, Vec3 b) { return {a.x + b.x, a.y + b.y, a.z + b.z}; }
inline double distance(Vec3 a, Vec3 b) { return std::hypot(a.x - b.x, a.y - b.y, a.z - b.z); }

inline Quat times(Quat first, Quat second) {
  auto [x, y, z, w] = first.parts.data;
  auto [i, j, k, r] = second.parts.data;
  return {{{w * i + x * r + y * k - z * j, w * j + y * r + z * i - x * k,
            w * k + z * r + x * j - y * i, w * r - x * i - y * j - z * k}}};
}

inline Quat inverse(Quat turn) {
  auto [x, y, z, w] = turn.parts.data;
  return {{{-x, -y, -z, w}}};
}

// A quaternion that isn't of length 1 stretches the vector.
inline Vec3 rotate(Quat turn, Vec3 v) {
  Quat turned = times(times(turn, {{{v.x, v.y, v.z, 0}}}), inverse(turn));
  return {turned.parts.data[0], turned.parts.data[1], turned.parts.data[2]};
}

inline double angle_between(Quat a, Quat b) {
  auto [x, y, z, w] = times(inverse(a), b).parts.data;
  return 2 * std::atan2(std::hypot(x, y, z), std::abs(w));
}

inline Quat from_rotation_vector(Vec3 v) {
  double angle = distance(v, {}), scale = angle == 0 ? 0 : std::sin(angle / 2) / angle;
  return {{{v.x * scale, v.y * scale, v.z * scale, std::cos(angle / 2)}}};
}

inline Quat rotation_of(const Joint &joint, Vec3 angles) {
  Vec3 swing = angles, twist{};
  if (joint.twist_axis == Axis::x) std::swap(swing.x, twist.x);
  if (joint.twist_axis == Axis::y) std::swap(swing.y, twist.y);
  if (joint.twist_axis == Axis::z) std::swap(swing.z, twist.z);
  return times(joint.rest, times(from_rotation_vector(swing), from_rotation_vector(twist)));
}

inline bool is_within(Vec3 v, Range range) {
  auto [low, high] = range;
  return low.x <= v.x && v.x <= high.x && low.y <= v.y && v.y <= high.y && low.z <= v.z && v.z <= high.z;
}

struct Refusal {
  std::string reason = "accepted";
  posing_Problem problem{};
};

template <typename Call>
Refusal refusal_of(Call call) {
  try {
    call();
  } catch (const Error &error) {
    return {error.what(), error.problem};
  }
  return {};
}

// Checks what holds of every solution, whatever was asked for.
inline void check_solution(const std::vector<Joint> &joints, Range travel, const Request &request,
                           const Solution &solution) {
  CHECK(is_within(solution.pose.shift, travel));
  auto [facing, origin] = request.placement;
  Transform base{facing, plus(origin, rotate(facing, solution.pose.shift))};

  std::vector<Transform> drawn;
  for (std::size_t index = 0; index < joints.size(); index++) {
    const Joint &joint = joints[index];
    Vec3 angles = solution.pose.angles.at(index);
    Quat rotation = solution.rotations.at(index);
    CHECK(is_within(angles, joint.limits));
    CHECK(angle_between(rotation, rotation_of(joint, angles)) < 1e-9);

    Transform above = joint.parent ? drawn[*joint.parent] : base;
    Transform here{times(above.turn, rotation), plus(above.at, rotate(above.turn, joint.offset))};
    CHECK(std::abs(distance(here.at, above.at) - distance(joint.offset, {})) < 1e-9);
    CHECK(distance(here.at, solution.world.at(index).at) < 1e-9);
    CHECK(angle_between(here.turn, solution.world[index].turn) < 1e-9);
    drawn.push_back(here);
  }

  CHECK(solution.shortfalls.size() == request.targets.size());
  for (std::size_t index = 0; index < request.targets.size(); index++) {
    const Target &target = request.targets[index];
    double gap = distance(drawn[target.joint].at, target.position);
    CHECK(std::abs(solution.shortfalls[index].distance - gap) <= 1e-9 * (1 + gap));
    double angle = target.rotation ? angle_between(drawn[target.joint].turn, *target.rotation) : 0;
    CHECK(std::abs(solution.shortfalls[index].angle - angle) < 1e-9);
  }
}

}  // namespace checks
