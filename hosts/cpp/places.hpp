// Places around the standing human, in meters, and the regions that targets are drawn from.
#pragma once

#include "posing.hpp"

namespace places {

using posing::Range;
using posing::Vec3;

// Where the hands hang, and a door handle that's in reach of the right one.
constexpr Vec3 right_side{-0.28, 0.9, 0.08}, left_side{0.28, 0.9, 0.08};
constexpr Vec3 handle{-0.2, 1.05, 0.6};

// For the right hand, in front of the character.
constexpr Range low{{-0.6, 0.05, 0.2}, {0.4, 0.6, 0.7}};
constexpr Range high{{-0.6, 1.4, 0.2}, {0.5, 2.4, 1.0}};
constexpr Range far{{-0.8, 0.35, 1.1}, {0.7, 1.9, 1.7}};
constexpr Range far_floor{{-0.6, 0.02, 0.7}, {0.6, 0.35, 1.4}};
constexpr Range easy{{-0.5, 0.6, 0.3}, {0.2, 1.5, 0.7}};
constexpr Range anywhere{{-0.9, 0.02, 0.15}, {0.8, 2.3, 1.7}};

// Where a hand reaches low, so that the back is well bent.
constexpr Range low_reach{{-0.5, 0.45, 0.2}, {0.3, 1.0, 0.6}};

// A pull that's high and far straightens the legs, and one across the body winds up the left arm.
constexpr Range all_around{{-1.5, 0, -1}, {1.5, 2.3, 1.5}};
constexpr Range high_and_far{{-0.9, 1.3, 0.7}, {1.2, 2.3, 1.6}}, across{{0.6, 1.5, 0.5}, {1.3, 2.2, 1.3}};

// Where the left hand's rail may start and end.
constexpr Range by_left_hip{{0.3, 0.9, -0.1}, {0.5, 1.1, 0.1}}, left_front{{0.3, 1.1, 0.5}, {0.5, 1.3, 0.7}};
constexpr Range left_near{{0.1, 0.7, -0.1}, {0.6, 1.5, 0.5}};
constexpr Range left_easy{{-0.2, 0.6, 0.3}, {0.5, 1.5, 0.7}}, left_far{{-0.7, 0.35, 1.1}, {0.8, 1.9, 1.7}};

// Where the left foot may step to.
constexpr Range left_step{{0.05, 0.07, -0.3}, {0.4, 0.5, 0.5}};

// Where the head may duck to.
constexpr Range under_head{{-0.15, 1.05, -0.1}, {0.15, 1.45, 0.3}};

}  // namespace places
