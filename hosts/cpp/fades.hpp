// Fades targets in and out on the human.
#pragma once

#include "clips.hpp"

namespace fades {

using namespace clips;

inline Target weighted(Target target, double weight, double rotation_weight = 1) {
  target.weight = weight;
  target.rotation_weight = rotation_weight;
  return target;
}

// A weight in each frame.
using Weight = std::function<double(int frame)>;

inline Weight eased(int start, int end) {
  return [=](int frame) { return ramp(frame, start, end); };
}

inline Weight steady(int start, int end) {
  return [=](int frame) { return steady_ramp(frame, start, end); };
}

inline const Weight full = [](int) { return 1.0; };

inline Weight less(Weight rise, Weight fall) {
  return [=](int frame) { return rise(frame) - fall(frame); };
}

struct Fade {
  Target target;
  Weight weight = full;
};

inline Clip fading(std::vector<Fade> fades, int frames, SpeedLimit limit) {
  auto request_at = [=](int frame) {
    Request request = standing_with({});
    for (const Fade &fade : fades) request.targets.push_back(weighted(fade.target, fade.weight(frame)));
    return request;
  };
  return {frames, request_at, limit};
}

}  // namespace fades
