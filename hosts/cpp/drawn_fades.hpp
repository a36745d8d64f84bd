// Draws fades, and measures each against the numbers in NOTES.md.
#pragma once

#include "fades.hpp"
#include "faults.hpp"

namespace fades {

constexpr double slow_speed = 0.002;

// A quick fade is calm if no joint goes over this many times as fast as its lines are traveled.
constexpr double max_haste = 3;

// A target that could be met is behind by this much for each radian, as NOTES.md counts a turn.
constexpr double meters_per_radian = 0.1;

// How far a joint may end from where it does in a clip that never had the fade.
constexpr double max_unsettled = 0.03;

struct Drawn {
  std::vector<Fade> fades;
  std::vector<int> stops;  // The frames after which no weight changes for a while.
  SpeedLimit limit;
  bool is_slow = false;  // Then it has one fade, which is first, and rule 8 holds for it.
  std::vector<Target> others{};
  std::function<void(int frame, Request &)> animate = [](int, Request &) {};

  Clip clip() const {
    std::vector<Fade> all = fades;
    for (const Target &other : others) all.push_back({other});
    Clip clip = fading(all, stops.back() + still_frames, limit);
    clip.request_at = [plain = clip.request_at, animate = animate](int frame) {
      Request request = plain(frame);
      animate(frame, request);
      return request;
    };
    return clip;
  }
};

// The lengths of the lines are taken from the shortfalls. The placement's speed counts too, as it is
// a meter from its origin.
inline double max_move_in(const Drawn &drawn, const std::vector<Solution> &solutions) {
  const Clip clip = drawn.clip();
  double speed = 0;
  for (int frame = 1; frame <= clip.frames; frame++) {
    Transform from = clip.request_at(frame - 1).placement, to = clip.request_at(frame).placement;
    speed = std::max(speed, distance(from.at, to.at) + angle_between(from.turn, to.turn));
  }
  for (std::size_t index = 0; index < drawn.fades.size() && !drawn.is_slow; index++) {
    const Weight &weight = drawn.fades[index].weight;
    double rate = 0;
    for (std::size_t frame = 1; frame < solutions.size(); frame++) {
      rate = std::max(rate, std::abs(weight(frame) - weight(frame - 1)));
    }
    speed += rate * worst_shortfall(solutions, 2 + index);
  }
  return std::max(max_move, max_haste * speed);
}

// Returns the most that a slow fade is farther from what it asks for than the closest pose is. That's
// slow to find, but its miss can't shrink faster than the fade moves, which clears most frames.
inline double slow_lag(const Clip &clip, const std::vector<Solution> &solutions) {
  double lag = 0, closest_bound = 0;
  for (int frame = 1; frame <= clip.frames; frame++) {
    const Request request = clip.request_at(frame);
    const Target &target = request.targets[2];
    Vec3 asked = mix(solutions[0].world[target.joint].at, target.position, target.weight);
    double miss = distance(asked, solutions[frame].world[target.joint].at);
    closest_bound = std::max(closest_bound - slow_speed, 0.0);
    if (target.weight != clip.request_at(frame - 1).targets[2].weight && miss - closest_bound > max_lag) {
      closest_bound = distance(asked, posed_alone(request).world[target.joint].at);
      lag = std::max(lag, miss - closest_bound);
    }
  }
  return lag;
}

inline Faults faults_in(const Drawn &drawn) {
  const Clip clip = drawn.clip();
  const std::vector<Solution> solutions = play(clip);
  auto behind = [&](int frame, int index) {
    Shortfall shown = solutions[frame].shortfalls[index], least = posed_alone(clip.request_at(frame)).shortfalls[index];
    bool can_be_met = least.distance < 1e-5 && least.angle < 1e-5;
    return std::max(shown.distance - least.distance, can_be_met ? meters_per_radian * shown.angle : 0);
  };

  Faults faults;
  note(faults.jump, longest_move(solutions), max_move_in(drawn, solutions));
  if (drawn.is_slow) note(faults.lag, slow_lag(clip, solutions), max_lag);
  int top_rank = 0;
  for (const Fade &fade : drawn.fades) top_rank = std::max(top_rank, fade.target.rank);
  for (int frame = 1; frame <= clip.frames; frame++) {
    const Request request = clip.request_at(frame), last = clip.request_at(frame - 1);
    bool is_rest = std::count(drawn.stops.begin(), drawn.stops.end(), frame - still_frames) > 0;
    for (std::size_t index = 0; index < request.targets.size(); index++) {
      if (request.targets[index].weight < 1) continue;
      double shortfall = solutions[frame].shortfalls[index].distance;
      if (index < 2 || request.targets[index].rank > top_rank) note(faults.slip, shortfall, max_foot_slip);
      if (last.targets[index].weight < 1) note(faults.lag, behind(frame, index), max_lag);
      if (is_rest) {
        double gap = behind(frame, index);
        note(faults.last_gap, gap, shortfall - gap < 1e-5 ? 0.001 : max_last_gap);
      }
    }
  }

  // A body that still holds a hand to something has several poses that are as good.
  bool is_all_gone = std::all_of(drawn.fades.begin(), drawn.fades.end(), [&](const Fade &fade) {
    return fade.weight(clip.frames) == 0;
  });
  if (is_all_gone && (drawn.others.empty() || drawn.others[0].joint == human::pelvis)) {
    Drawn without = drawn;
    without.fades.clear();
    note(faults.last_gap, gap_between(solutions.back(), play(without.clip()).back()), max_unsettled);
  }
  return faults;
}

// The right hand takes hold and lets go at 2 mm a frame.
inline auto any_slow(Range region, std::vector<Target> others = {}) {
  return [=](std::mt19937 &random) {
    Target hand{human::right_hand, random_within(random, region)};
    Vec3 free = posed_alone(standing_with(others)).world[human::right_hand].at;
    int frames = std::ceil(distance(free, hand.position) / slow_speed), fall = frames + still_frames;
    Fade fade{hand, less(steady(0, frames), steady(fall, fall + frames))};
    return Drawn{{fade}, {frames, fall + frames}, any_limit(random), true, others};
  };
}

// Each target fades in, out or both, over 30 to 120 frames, with easing or at a steady rate.
inline Drawn any_quick(std::mt19937 &random, const std::vector<Target> &targets, std::vector<Target> others = {}) {
  Drawn drawn{{}, {0}, any_limit(random), false, others};
  for (const Target &target : targets) {
    auto shape = random() % 3 ? eased : steady;
    int start = between(random, 0, 60), end = start + between(random, 30, 120);
    Weight weight = shape(start, end);
    if (int kind = random() % 3; kind == 1) {
      weight = less(full, weight);
    } else if (kind == 2) {
      start = end + between(random, 0, 40);
      end = start + between(random, 30, 120);
      weight = less(weight, shape(start, end));
    }
    drawn.fades.push_back({target, weight});
    drawn.stops[0] = std::max(drawn.stops[0], end);
  }
  return drawn;
}

// Half are crouched, and half have a rotation that's up to 0.5 radians off about each axis.
inline auto any_hand(Range region) {
  return [=](std::mt19937 &random) {
    Target hand{human::right_hand, random_within(random, region)};
    if (random() % 2) {
      Quat off = from_rotation_vector(random_within(random, {{-0.5, -0.5, -0.5}, {0.5, 0.5, 0.5}}));
      hand.rotation = times(off, posed_alone(standing_with({hand})).world[human::right_hand].turn);
    }
    std::vector<Target> others(random() % 2, crouch);
    return any_quick(random, {hand}, others);
  };
}

// In half of these, the crouch fades too.
inline auto any_overlap(Range region) {
  return [=](std::mt19937 &random) {
    Vec3 right = random_within(random, region), left = random_within(random, region);
    std::vector<Target> targets{{human::right_hand, right, int(random() % 2)},
                                {human::left_hand, {-left.x, left.y, left.z}, int(random() % 2)}};
    if (random() % 2) targets.push_back(crouch);
    return any_quick(random, targets);
  };
}

inline Drawn any_rail_over_a_strain(std::mt19937 &random) {
  Target rail{human::left_hand, random_within(random, places::left_near), 1};
  Target strain{human::right_hand, random_within(random, places::far)};
  return any_quick(random, {rail}, {strain});
}

inline Drawn any_pull_under_a_rail(std::mt19937 &random) {
  Target rail{human::left_hand, random_within(random, places::left_near), 1};
  Target pull{human::right_hand, random_within(random, places::anywhere)};
  return any_quick(random, {pull}, {rail});
}

inline Drawn any_carried(std::mt19937 &random) {
  Drawn drawn = any_quick(random, {{human::right_hand, random_within(random, places::anywhere)}});
  Move move{random_within(random, {{-0.15, -0.25, -0.15}, {0.15, 0, 0.15}}), between(random, -0.7, 0.7)};
  int start = between(random, 1, drawn.stops[0] - move.frames + 1);
  drawn.animate = [=](int frame, Request &request) { request.placement = move.at(frame - start); };
  return drawn;
}

}  // namespace fades
