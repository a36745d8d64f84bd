// Locks joints of the human, and measures how it goes.
#pragma once

#include "fades.hpp"

namespace locks {

using namespace fades;

using Locks = std::vector<int>;

const Locks back{human::pelvis, human::waist, human::chest}, knees{human::left_knee, human::right_knee};

inline Request locking(const Locks &locks, Request request) {
  request.locks = locks;
  return request;
}

// The farthest that a locked joint is from its keyed angles, in radians.
inline double lock_gap(const Request &request, const Solution &solution) {
  double gap = 0;
  for (int joint : request.locks) {
    gap = std::max(gap, distance(solution.pose.angles[joint], request.pose.angles[joint]));
  }
  return gap;
}

}  // namespace locks
