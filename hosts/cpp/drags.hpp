// Drags the human's right hand slowly, with its feet pinned, and measures how it goes.
#pragma once

#include "clips.hpp"

namespace drags {

using namespace clips;

// Far along the floor, the closest pose has the hips to the left, to the right or in a deep squat,
// and which it is changes along the way. The hand may lag this far while the body shifts over.
constexpr double max_lag_between_stances = 0.09;

// The target goes through the places at a steady speed, in meters a frame, and then is still.
struct Drag {
  std::vector<Vec3> places;
  double speed = 0.002;
  SpeedLimit limit = scenes::speed_limit;
  bool keeps_facing = false;  // Whether the hand is to stay turned as it starts, as with a full cup.
};

struct Outcome {
  double longest_move = 0, longest_turn = 0;  // Of any joint in the world, in one frame.
  // How much worse than the closest pose the hand did while the target moved. It's exact only if
  // it's over `max_lag`.
  double lag = 0;
  double shortfall = 0, least_shortfall = 0;  // At the end, and in the closest pose there.

  void add_step(const Solution &before, const Solution &after) {
    for (std::size_t joint = 0; joint < before.world.size(); joint++) {
      Transform from = before.world[joint], to = after.world[joint];
      longest_move = std::max(longest_move, distance(from.at, to.at));
      longest_turn = std::max(longest_turn, angle_between(from.turn, to.turn));
    }
  }

  bool is_calm() const { return longest_move <= max_move && longest_turn <= max_turn; }
  bool keeps_up() const { return lag <= max_lag; }
  bool arrives() const { return shortfall <= (least_shortfall < 1e-5 ? 0.001 : least_shortfall + 0.005); }
  bool is_good() const { return is_calm() && keeps_up() && arrives(); }
  bool is_good_between_stances() const { return is_calm() && lag <= max_lag_between_stances && arrives(); }
};

inline void describe(const Drag &drag, const Outcome &outcome) {
  for (Vec3 place : drag.places) std::printf("(%.3f, %.3f, %.3f) ", place.x, place.y, place.z);
  std::printf("turned %.0f degrees, ", outcome.longest_turn / human::degree);
  std::printf("moved %.1f mm, lagged %.1f, and ended %.1f short, where %.1f is possible\n",
              outcome.longest_move * 1000, outcome.lag * 1000, outcome.shortfall * 1000,
              outcome.least_shortfall * 1000);
}

inline std::vector<Vec3> path_of(const Drag &drag) {
  std::vector<Vec3> path{drag.places[0]};
  for (std::size_t leg = 1; leg < drag.places.size(); leg++) {
    Vec3 from = drag.places[leg - 1], to = drag.places[leg];
    int frames = std::ceil(distance(from, to) / drag.speed - 1e-9);
    for (int frame = 1; frame <= frames; frame++) {
      path.push_back(mix(from, to, double(frame) / frames));
    }
  }
  return path;
}

// Also checks the bones, the limits and the feet in every frame.
inline Outcome play(const Drag &drag) {
  const std::vector<Joint> joints = human::joints();
  const Skeleton skeleton(joints, human::travel);
  const std::vector<Vec3> path = path_of(drag);
  auto request_for = [](Vec3 hand) { return standing_with({{human::right_hand, hand, 1}}); };
  auto closest = [&](Vec3 hand) { return skeleton.solve(request_for(hand)).shortfalls[2].distance; };

  Outcome outcome;
  Solution before = skeleton.solve(request_for(path[0]));
  Follower follower(skeleton, before.pose, drag.limit);
  const Quat facing = before.world[human::right_hand].turn;
  double closest_bound = 0;
  for (std::size_t frame = 1; frame < path.size() + still_frames; frame++) {
    Request request = request_for(path[std::min(frame, path.size() - 1)]);
    if (drag.keeps_facing) request.targets[2].rotation = facing;
    Solution after = follower.next(request);
    check_solution(joints, human::travel, request, after);
    for (Shortfall foot : {after.shortfalls[0], after.shortfalls[1]}) {
      CHECK(foot.distance < 1e-4 && foot.angle < 1e-4);
    }
    outcome.add_step(before, after);

    // The closest pose is slow to find. Its shortfall can't shrink faster than the target moves,
    // which is enough to clear most frames.
    outcome.shortfall = after.shortfalls[2].distance;
    closest_bound = std::max(closest_bound - drag.speed, 0.0);
    if (frame < path.size() && outcome.shortfall - closest_bound > max_lag) {
      closest_bound = closest(path[frame]);
      outcome.lag = std::max(outcome.lag, outcome.shortfall - closest_bound);
    }
    before = after;
  }

  outcome.least_shortfall = closest(path.back());
  return outcome;
}

inline std::vector<Outcome> play_all(const std::vector<Drag> &drags) { return map_in_threads(drags, play); }

// Describes each drag that goes wrong, before it fails.
inline std::vector<Outcome> check_all(const std::vector<Drag> &drags,
                                      std::function<bool(const Outcome &)> passes = &Outcome::is_good) {
  std::vector<Outcome> outcomes = play_all(drags);
  for (std::size_t index = 0; index < drags.size(); index++) {
    if (!passes(outcomes[index])) describe(drags[index], outcomes[index]);
  }
  CHECK(std::all_of(outcomes.begin(), outcomes.end(), passes));
  return outcomes;
}

// Draws drags from the side through a place in each region, at several speeds and speed limits.
inline std::vector<Drag> random_drags(int count, std::vector<Range> regions, unsigned seed = 1) {
  std::mt19937 random(seed);
  const SpeedLimit limits[] = {scenes::speed_limit, {0.5, 0.15}, no_limit};
  std::vector<Drag> drags;
  for (int index = 0; index < count; index++) {
    Drag drag{{places::right_side}, index % 8 == 7 ? 0.0007 : 0.002, limits[index % 3]};
    for (Range region : regions) drag.places.push_back(random_within(random, region));
    drags.push_back(drag);
  }
  return drags;
}

}  // namespace drags
