// The ways in which a drawn fade or lock can miss the numbers in NOTES.md.
#pragma once

#include "clips.hpp"

namespace clips {

// A lock that's set on a bent joint seldom takes over this many frames to get it to its keyed angles.
constexpr int closing_frames = 240;

// Each distance is 0 unless it's over its bound.
struct Faults {
  double slip = 0;      // Of a foot, or of a full target that outranks every fade.
  double jump = 0;      // Of any joint in one frame.
  double lag = 0;       // Behind the closest pose as a weight reaches 1, and all along in a slow fade.
  double last_gap = 0;  // At a rest: behind the closest pose, or once all has faded out, from the free one.
  int closing = 0;      // How many frames had a locked joint off its keyed angles.

  bool is_none() const { return slip == 0 && jump == 0 && lag == 0 && last_gap == 0 && closing <= closing_frames; }
};

inline void note(double &fault, double gap, double bound) {
  if (gap > bound) fault = std::max(fault, gap);
}

// The faults of many clips, with the longest closing of any.
struct Tally {
  Misses slip{}, jump{}, lag{}, last_gap{};
  int closing = 0;

  void add(Faults faults) {
    slip.add(faults.slip, 0);
    jump.add(faults.jump, 0);
    lag.add(faults.lag, 0);
    last_gap.add(faults.last_gap, 0);
    closing = std::max(closing, faults.closing);
  }
};

}  // namespace clips
