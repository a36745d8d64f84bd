// The library's C interface in C++17, with vectors, destructors and exceptions. The generated
// posing.h documents each field of the structs that are named here.
#pragma once

#include <memory>
#include <optional>
#include <stdexcept>
#include <string>
#include <vector>

// Otherwise the C structs are hidden types, and g++ warns about each struct that holds one.
#ifndef STET_HIDES_NOTHING
#define STET_HIDES_NOTHING
#endif
#include "posing.h"

namespace posing {

using Vec3 = posing_Vec3F64;       // {x, y, z}
using Quat = posing_QuatF64;       // {x, y, z, w}
using Transform = posing_PoseF64;  // {turn, at}
using Range = posing_Range;        // {low, high}
using Shortfall = posing_Shortfall;  // {distance, angle}
using SpeedLimit = posing_SpeedLimit;  // {turn, shift}, for each frame

inline constexpr Quat no_turn{{{0, 0, 0, 1}}};

enum class Axis : posing_Axis { x = posing_Axis_x, y = posing_Axis_y, z = posing_Axis_z };

struct Joint {
  std::optional<int> parent;  // An earlier joint. Only the first has none.
  Vec3 offset{};              // The bone, in the parent's frame.
  Range limits{};             // In radians.
  Axis twist_axis = Axis::y;
  double stiffness = 1;
  Quat rest = no_turn;
};

struct Pose {
  Vec3 shift{};
  std::vector<Vec3> angles;
};

struct Target {
  int joint;
  Vec3 position;  // In the world.
  int rank = 0;   // The greater rank wins.
  std::optional<Quat> rotation{};
  double weight = 1;           // From 0 to 1. At 0, it's as if the target weren't there.
  double rotation_weight = 1;  // The rotation's share is the two weights multiplied.
};

struct Request {
  Pose pose;
  std::vector<Target> targets{};
  Transform placement{no_turn, {}};
  std::vector<int> locks{};  // The joints that keep to their keyed angles, whatever the targets.
};

struct Solution {
  Pose pose;
  std::vector<Quat> rotations;
  std::vector<Transform> world;
  std::vector<Shortfall> shortfalls;  // In the order of the targets.
};

// What's thrown for input that the library refuses.
class Error : public std::invalid_argument {
 public:
  explicit Error(posing_Problem reason) : std::invalid_argument(message(reason)), problem(reason) {}

  posing_Problem problem;

 private:
  static std::string message(const posing_Problem &reason) {
    posing_Text text = posing_Problem_message(&reason);
    std::unique_ptr<posing_Text, void (*)(posing_Text *)> owner(&text, posing_drop_Text);
    return {text.data, text.size};
  }
};

namespace detail {

// The library would end the process at an axis that's none of the three, as one cast from a file's
// number can be.
inline void check_axes(const std::vector<Joint> &joints) {
  for (std::size_t index = 0; index < joints.size(); index++) {
    if (joints[index].twist_axis <= Axis::z) continue;
    posing_Problem problem{};
    problem.kind = posing_Problem_bad_twist_axis;
    problem.bad_twist_axis = index;
    throw Error(problem);
  }
}

inline posing_Joint to_c(const Joint &joint) {
  posing_Joint plain{};
  plain.parent = {joint.parent.has_value(), joint.parent.value_or(0)};
  plain.offset = joint.offset;
  plain.rest = joint.rest;
  plain.twist_axis = static_cast<posing_Axis>(joint.twist_axis);
  plain.limits = joint.limits;
  plain.stiffness = joint.stiffness;
  return plain;
}

inline posing_Target to_c(const Target &target) {
  posing_Target plain{};
  plain.joint = target.joint;
  plain.position = target.position;
  plain.rotation = {target.rotation.has_value(), target.rotation.value_or(no_turn)};
  plain.rank = target.rank;
  plain.weight = {true, target.weight};
  plain.rotation_weight = {true, target.rotation_weight};
  return plain;
}

template <typename Plain, typename Item>
std::vector<Plain> all_to_c(const std::vector<Item> &items) {
  std::vector<Plain> plain;
  for (const Item &item : items) plain.push_back(to_c(item));
  return plain;
}

// A capacity of 0 tells the library that a list is only lent, so it won't write to it or free it.
inline posing_Pose lend(const Pose &pose) {
  return {pose.shift, {const_cast<Vec3 *>(pose.angles.data()), pose.angles.size(), 0}};
}

// Holds the lists that the C struct only points to.
struct LentRequest {
  explicit LentRequest(const Request &request)
      : targets(all_to_c<posing_Target>(request.targets)),
        locks(request.locks.begin(), request.locks.end()),
        plain{request.placement, lend(request.pose), {targets.data(), targets.size(), 0},
              {locks.data(), locks.size(), 0}} {}

  LentRequest(const LentRequest &) = delete;

  std::vector<posing_Target> targets;
  std::vector<int64_t> locks;
  posing_Request plain;
};

template <typename List>
auto to_vector(const List &list) {
  return std::vector(list.data, list.data + list.size);
}

inline Solution receive(posing_SolutionOrProblem result) {
  if (result.kind != posing_SolutionOrProblem_ok) throw Error(result.failed);
  std::unique_ptr<posing_Solution, void (*)(posing_Solution *)> ok(&result.ok, posing_drop_Solution);
  return {{ok->pose.shift, to_vector(ok->pose.angles)}, to_vector(ok->rotations),
          to_vector(ok->world), to_vector(ok->shortfalls)};
}

}  // namespace detail

// A skeleton never changes, so copies share it, and any number of threads may solve with it at once.
class Skeleton {
 public:
  explicit Skeleton(const std::vector<Joint> &joints, const Range &travel = {})
      : joint_count_(joints.size()) {
    detail::check_axes(joints);
    auto plain = detail::all_to_c<posing_Joint>(joints);
    auto result = posing_Skeleton_new({plain.data(), plain.size()}, &travel);
    if (result.kind != posing_SkeletonOrProblem_ok) throw Error(result.failed);
    handle_.reset(new posing_Skeleton(result.ok), [](posing_Skeleton *handle) {
      posing_drop_Skeleton(handle);
      delete handle;
    });
  }

  // There are no moves, which would leave a Skeleton with no handle.
  Skeleton(const Skeleton &) = default;
  Skeleton &operator=(const Skeleton &) = default;

  Pose rest_pose() const { return {{}, std::vector<Vec3>(joint_count_)}; }

  // Converts a pose that's kept as each joint's rotation from its parent's frame.
  Pose pose_from_rotations(Vec3 shift, const std::vector<Quat> &rotations) const {
    auto result =
        posing_Skeleton_pose_from_rotations(handle_.get(), &shift, {rotations.data(), rotations.size()});
    if (result.kind != posing_PoseOrProblem_ok) throw Error(result.failed);
    std::unique_ptr<posing_Pose, void (*)(posing_Pose *)> ok(&result.ok, posing_drop_Pose);
    return {ok->shift, detail::to_vector(ok->angles)};
  }

  // Poses a frame that stands alone, such as the first of a clip.
  Solution solve(const Request &request) const {
    detail::LentRequest lent(request);
    return detail::receive(posing_solve(handle_.get(), &lent.plain));
  }

 private:
  friend class Follower;

  std::size_t joint_count_;
  std::shared_ptr<posing_Skeleton> handle_;
};

// Poses the frames of a clip or a drag in order. Only one thread may use it at a time.
class Follower {
 public:
  Follower(const Skeleton &skeleton, const Pose &start, SpeedLimit limit) {
    posing_Pose plain = detail::lend(start);
    auto result = posing_Follower_new(skeleton.handle_.get(), &plain, &limit);
    if (result.kind != posing_FollowerOrProblem_ok) throw Error(result.failed);
    handle_ = result.ok;
  }

  Follower(const Follower &) = delete;
  Follower &operator=(const Follower &) = delete;
  ~Follower() { posing_drop_Follower(&handle_); }

  Solution next(const Request &request) {
    detail::LentRequest lent(request);
    return detail::receive(posing_Follower_next(&handle_, &lent.plain));
  }

 private:
  posing_Follower handle_;
};

}  // namespace posing
