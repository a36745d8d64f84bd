// Locks joints of the human, and measures how it goes.
#pragma once

#include "clips.hpp"

namespace locks {

using namespace clips;

using Locks = std::vector<int>;

const Locks back{human::pelvis, human::waist, human::chest}, knees{human::left_knee, human::right_knee};
const Locks hips{human::left_hip, human::right_hip};

// A lock that's set on a bent joint gets it to its keyed angles in this many frames, even if it waits.
constexpr int most_closing_frames = 400;

inline Request locking(const Locks &locks, Request request) {
  request.locks = locks;
  return request;
}

// The targets are still, and the locks are set from frame 31 on.
inline Clip locked_late(const Locks &locks, const std::vector<Target> &others, int frames, SpeedLimit limit) {
  return {frames, [=](int frame) { return locking(frame > 30 ? locks : Locks{}, standing_with(others)); }, limit};
}

// The farthest that a locked joint is from its keyed angles, in radians.
inline double lock_gap(const Request &request, const Solution &solution) {
  double gap = 0;
  for (int joint : request.locks) {
    gap = std::max(gap, distance(solution.pose.angles[joint], request.pose.angles[joint]));
  }
  return gap;
}

// Whether no locked angle ever turns away from its still key, and each is on it in time.
inline bool closes_in_time(const Clip &clip, const std::vector<Solution> &solutions) {
  for (int frame = 31; frame <= clip.frames; frame++) {
    const Request request = clip.request_at(frame);
    for (int joint : request.locks) {
      for (double Vec3::*axis : {&Vec3::x, &Vec3::y, &Vec3::z}) {
        auto gap_in = [&](int at) { return std::abs(solutions[at].pose.angles[joint].*axis - request.pose.angles[joint].*axis); };
        if (gap_in(frame) > (frame > 30 + most_closing_frames ? 0 : gap_in(frame - 1))) return false;
      }
    }
  }
  return true;
}

}  // namespace locks
