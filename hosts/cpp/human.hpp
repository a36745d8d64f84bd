// A sample character, in meters. It stands on y = 0 and faces along z, with its left hand along x.
#pragma once

#include "posing.hpp"

namespace human {

using posing::Vec3;

constexpr double degree = 3.14159265358979323846 / 180;

// The right side's joints follow the left's, in the same order.
enum JointId {
  pelvis, waist, chest, neck, head,
  left_collar, left_shoulder, left_elbow, left_hand, left_hip, left_knee, left_foot, left_toe,
  right_collar, right_shoulder, right_elbow, right_hand, right_hip, right_knee, right_foot, right_toe,
};

constexpr int to_right = right_collar - left_collar;
constexpr posing::Range travel{{-0.3, -0.7, -0.4}, {0.3, 0.1, 0.2}};

inline posing::Range degrees(Vec3 low, Vec3 high) {
  return {{low.x * degree, low.y * degree, low.z * degree},
          {high.x * degree, high.y * degree, high.z * degree}};
}

inline posing::Joint mirrored(posing::Joint joint) {
  auto [low, high] = joint.limits;
  if (*joint.parent >= left_collar) *joint.parent += to_right;
  joint.offset.x = -joint.offset.x;
  joint.limits = {{low.x, -high.y, -high.z}, {high.x, -low.y, -low.z}};
  return joint;
}

// With every angle at 0, the character is in a T pose.
inline std::vector<posing::Joint> joints() {
  using posing::Axis;
  std::vector<posing::Joint> all{
      {{}, {0, 0.95, 0}, degrees({-15, -30, -10}, {45, 30, 10}), Axis::y, 10},
      {pelvis, {0, 0.12, 0}, degrees({-15, -20, -15}, {35, 20, 15}), Axis::y, 8},
      {waist, {0, 0.18, 0}, degrees({-15, -25, -15}, {25, 25, 15}), Axis::y, 8},
      {chest, {0, 0.25, 0}, degrees({-40, -70, -30}, {50, 70, 30}), Axis::y, 2},
      {neck, {0, 0.14, 0}},
      {chest, {0.03, 0.19, 0}, degrees({0, -20, -10}, {0, 15, 25}), Axis::x, 6},
      {left_collar, {0.16, 0, 0}, degrees({-100, -130, -100}, {70, 45, 85}), Axis::x, 0.5},
      {left_shoulder, {0.29, 0, 0}, degrees({0, -150, 0}, {0, 0, 0}), Axis::x, 0.3},
      {left_elbow, {0.27, 0, 0}, degrees({-90, -30, -70}, {90, 30, 70}), Axis::x, 0.5},
      {pelvis, {0.1, -0.04, 0}, degrees({-125, -45, -20}, {25, 45, 45}), Axis::y, 0.5},
      {left_hip, {0, -0.43, 0}, degrees({0, 0, 0}, {150, 0, 0}), Axis::y, 0.3},
      {left_knee, {0, -0.41, 0}, degrees({-40, -20, -25}, {45, 20, 25}), Axis::y, 0.5},
      {left_foot, {0, -0.07, 0.16}},
  };
  for (int left = left_collar; left < right_collar; left++) all.push_back(mirrored(all[left]));
  return all;
}

// Stands with straight legs, and arms at the sides.
inline posing::Pose standing() {
  posing::Pose pose{{}, std::vector<Vec3>(right_toe + 1)};
  pose.angles[left_shoulder].z = -80 * degree;
  pose.angles[right_shoulder].z = 80 * degree;
  pose.angles[left_elbow].y = -15 * degree;
  pose.angles[right_elbow].y = 15 * degree;
  return pose;
}

}  // namespace human
