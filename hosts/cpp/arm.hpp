// README.md's arm, which hangs straight down from a shoulder that's 1.4 m up.
#pragma once

#include "posing.hpp"

namespace arm {

enum JointId { shoulder, elbow, hand };

inline std::vector<posing::Joint> joints() {
  return {
      {{}, {0, 1.4, 0}, {{-2, -1.5, -2}, {2, 1.5, 2}}},
      {shoulder, {0, -0.3, 0}, {{-2.6, 0, 0}, {0, 0, 0}}},
      {elbow, {0, -0.25, 0}},
  };
}

}  // namespace arm
