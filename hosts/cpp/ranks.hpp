// Clips in which a lower rank or the placement could draw a target away, and what that costs.
#pragma once

#include "clips.hpp"

namespace ranks {

using namespace clips;

// The placement moves over straight legs, and the root can't shift.
inline Clip sinking(Move move, SpeedLimit limit = scenes::speed_limit) {
  auto request_at = [=](int frame) {
    return Request{human::standing(), scenes::planted_feet(), move.at(frame - 10)};
  };
  return {move.frames + 60, request_at, limit, {}};
}

inline Clip with_travel(Clip clip, Range travel = human::travel) {
  clip.travel = travel;
  return clip;
}

// The right hand reaches for a place, and then the placement moves.
inline Clip carrying(Vec3 hand, Move move, SpeedLimit limit = scenes::speed_limit) {
  auto request_at = [=](int frame) {
    Request request{human::standing(), scenes::planted_feet(), move.at(frame - 120)};
    request.targets.push_back({human::right_hand, mix(places::right_side, hand, ramp(frame, 0, 90)), 0});
    return request;
  };
  return {120 + move.frames + still_frames, request_at, limit};
}

// Where a target is in each frame.
using Path = std::function<Vec3(int frame)>;

// The left hand outranks the right.
inline Clip both_hands(Path left, Path right, int frames) {
  auto request_at = [=](int frame) {
    return standing_with({{human::left_hand, left(frame), 1}, {human::right_hand, right(frame), 0}});
  };
  return {frames, request_at};
}

// The right hand pulls, and then the left slides along a rail.
inline Clip sliding(Line pull, Line rail, int frames) {
  return both_hands([=](int frame) { return mix(rail.from, rail.to, ramp(frame, 130, 130 + frames)); },
                    [=](int frame) { return mix(pull.from, pull.to, ramp(frame, 0, 120)); },
                    130 + frames + still_frames);
}

// The right hand's target is still, while a joint that outranks it leaves its standing place.
inline Clip ducking(int joint, Line way, Vec3 hand, int frames, SpeedLimit limit) {
  auto request_at = [=](int frame) {
    Target higher{joint, mix(way.from, way.to, ramp(frame, 60, 60 + frames)), 1};
    return standing_with({higher, {human::right_hand, hand, 0}});
  };
  return {60 + frames + 2 * still_frames, request_at, limit};
}

// The most that a knee or an elbow turns in a frame, from `first_frame` on.
inline double longest_hinge_turn(const std::vector<Solution> &solutions, std::size_t first_frame) {
  double longest = 0;
  for (std::size_t frame = first_frame; frame < solutions.size(); frame++) {
    const std::vector<Vec3> &before = solutions[frame - 1].pose.angles, &after = solutions[frame].pose.angles;
    for (int hinge : {human::left_knee, human::right_knee, human::left_elbow, human::right_elbow}) {
      longest = std::max(longest, distance(before[hinge], after[hinge]));
    }
  }
  return longest;
}

// Counts the frames in which a joint doubles back, at over 4 mm a frame each way.
inline int shudders(const std::vector<Solution> &solutions, std::size_t first_frame) {
  int count = 0;
  for (std::size_t frame = first_frame; frame < solutions.size(); frame++) {
    bool doubles_back = false;
    for (int joint = 0; joint <= human::right_toe; joint++) {
      auto at = [&](int ago) { return solutions[frame - ago].world[joint].at; };
      double out = distance(at(2), at(1)), back = distance(at(1), at(0));
      doubles_back |= std::min(out, back) > 0.004 && distance(at(2), at(0)) < 0.7 * std::max(out, back);
    }
    count += doubles_back;
  }
  return count;
}

// What the lowest rank costs the others, next to the same clip without it, and how it does itself.
// A loss is how much farther off a target is, in meters or radians.
struct Cost {
  double foot_slip = 0;            // It's 0 if the feet don't stay put even with no lower rank.
  double foot_loss = 0;            // The most in any frame.
  double loss = 0, last_loss = 0;  // Of any other higher rank: the most in any frame, and in the last.

  double worst_shortfall = 0, last_shortfall = 0;  // These are the lowest rank's own.
  double last_gap = 0;                             // How much farther off than in the closest pose it ends.
};

inline Cost cost_in(const Clip &clip) {
  const std::vector<Solution> together = play(clip), alone = play(without_lowest(clip));
  const std::size_t lowest = alone[0].shortfalls.size();

  Cost cost;
  if (foot_slip(alone) <= max_foot_slip) cost.foot_slip = foot_slip(together);
  for (int frame = 0; frame <= clip.frames; frame++) {
    for (std::size_t target = 0; target < lowest; target++) {
      Shortfall with = together[frame].shortfalls[target], without = alone[frame].shortfalls[target];
      double loss = std::max(with.distance - without.distance, with.angle - without.angle);
      double &worst = target < 2 ? cost.foot_loss : cost.loss;
      worst = std::max(worst, loss);
      if (target >= 2 && frame == clip.frames) cost.last_loss = std::max(cost.last_loss, loss);
    }
  }

  Solution closest = Skeleton(human::joints(), clip.travel).solve(clip.request_at(clip.frames));
  cost.worst_shortfall = worst_shortfall(together, lowest);
  cost.last_shortfall = together.back().shortfalls[lowest].distance;
  cost.last_gap = cost.last_shortfall - closest.shortfalls[lowest].distance;
  return cost;
}

// Half go straight down. The quickest have no speed limit, which would keep the knees from bending.
inline Clip any_sinking(std::mt19937 &random) {
  Move move{random_within(random, {{-0.1, -0.35, -0.1}, {0.1, -0.05, 0.1}}), between(random, -0.4, 0.4),
            int(between(random, 10, 70))};
  if (random() % 2) move = {{0, move.to.y, 0}, 0, move.frames};
  return sinking(move, move.frames < 22 || random() % 3 == 0 ? no_limit : scenes::speed_limit);
}

// The same, with any part of the usual travel, or a little more.
inline Clip any_sinking_with_any_travel(std::mt19937 &random) {
  Clip clip = any_sinking(random);
  return with_travel(clip, {random_within(random, {human::travel.low, {}}), random_within(random, {{}, {0.3, 0.2, 0.3}})});
}

inline Clip any_sinking_with_travel(std::mt19937 &random) { return with_travel(any_sinking(random)); }

inline auto any_carrying(Range pulls, double least_depth = 0) {
  return [=](std::mt19937 &random) {
    Vec3 hand = random_within(random, pulls);
    Move move{random_within(random, {{-0.15, -0.25, -0.15}, {0.15, -least_depth, 0.15}}),
              between(random, -0.7, 0.7)};
    return carrying(hand, move, random() % 5 == 0 ? no_limit : scenes::speed_limit);
  };
}

// The left hand peaks at 4 to 8 mm a frame, which is 1.5 times its mean speed.
inline auto any_sliding(Range pulls, Range starts, Range ends) {
  return [=](std::mt19937 &random) {
    Line pull{random_within(random, places::all_around), random_within(random, pulls)};
    Line rail{random_within(random, starts), random_within(random, ends)};
    return sliding(pull, rail, std::ceil(1.5 * distance(rail.from, rail.to) / between(random, 0.004, 0.008)));
  };
}

// The right hand is flung to one place and then another. Most are out of reach.
inline Path any_wild_pull(std::mt19937 &random) {
  Vec3 first = random_within(random, places::all_around), second = random_within(random, places::all_around);
  return [=](int frame) { return mix(mix(places::right_side, first, ramp(frame, 0, 60)), second, ramp(frame, 60, 180)); };
}

inline Path from_left_side(Vec3 place, int frames) {
  return [=](int frame) { return mix(places::left_side, place, ramp(frame, 30, 30 + frames)); };
}

// The left hand goes slowly to its place during a wild pull.
inline auto any_wild(Range ends, int frames, int frames_after = still_frames) {
  return [=](std::mt19937 &random) {
    Path left = from_left_side(random_within(random, ends), frames);
    return both_hands(left, any_wild_pull(random), 30 + frames + frames_after);
  };
}

// Half have no speed limit. The joint goes 2 to 6 mm a frame on average.
inline Clip any_move_over_a_hand(std::mt19937 &random, int joint, Range ends, Range hands) {
  Vec3 from = Skeleton(human::joints()).solve({human::standing()}).world[joint].at;
  Line way{from, random_within(random, ends)};
  Vec3 hand = random_within(random, hands);
  int frames = std::ceil(distance(way.from, way.to) / between(random, 0.002, 0.006));
  return ducking(joint, way, hand, frames, random() % 2 ? scenes::speed_limit : no_limit);
}

inline auto any_duck(Range hands) {
  return [=](std::mt19937 &random) { return any_move_over_a_hand(random, human::head, places::under_head, hands); };
}

inline Clip any_other_joint(std::mt19937 &random) {
  const std::pair<int, Range> all[] = {
      {human::pelvis, {{-0.15, 0.5, -0.25}, {0.15, 0.85, 0.1}}},
      {human::chest, {{-0.15, 0.75, -0.2}, {0.15, 1.1, 0.2}}},
      {human::neck, {{-0.15, 0.95, -0.1}, {0.15, 1.3, 0.3}}},
      {human::left_shoulder, {{0, 0.9, -0.1}, {0.35, 1.3, 0.3}}},
      {human::left_elbow, {{0, 0.6, -0.2}, {0.5, 1.3, 0.4}}},
      {human::left_knee, {{0, 0.38, 0.05}, {0.25, 0.46, 0.25}}},
  };
  auto [joint, ends] = all[random() % 6];
  return any_move_over_a_hand(random, joint, ends, places::easy);
}

}  // namespace ranks
