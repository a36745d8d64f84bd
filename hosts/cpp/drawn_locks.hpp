// Draws clips that have locks, and measures each against the numbers in NOTES.md.
#pragma once

#include "faults.hpp"
#include "locks.hpp"

namespace locks {

struct Locked {
  Clip clip;
  std::vector<int> rests;  // The frames before which nothing has changed for 120 frames.
  bool is_slow = true;     // Whether the targets and the keyed pose are.
};

inline Faults faults_in(const Locked &drawn) {
  const std::vector<Solution> solutions = play(drawn.clip);
  Faults faults;
  note(faults.slip, foot_slip(solutions), max_foot_slip);
  if (drawn.is_slow) note(faults.jump, longest_move(solutions), max_move);
  for (int frame = 0; frame <= drawn.clip.frames; frame++) {
    faults.closing += lock_gap(drawn.clip.request_at(frame), solutions[frame]) > 0;
  }
  for (int frame : drawn.rests) {
    Solution closest = posed_alone(drawn.clip.request_at(frame));
    for (std::size_t index = 2; index < closest.shortfalls.size(); index++) {
      double least = closest.shortfalls[index].distance;
      note(faults.last_gap, solutions[frame].shortfalls[index].distance - least, least < 1e-5 ? 0.001 : max_last_gap);
    }
  }
  return faults;
}

inline Locks any_back(std::mt19937 &random) { return {back.begin() + random() % 2, back.end()}; }

inline Locks any_legs(std::mt19937 &random) {
  const Locks all[] = {knees, {human::left_knee}, {human::right_knee, human::right_foot},
                       {human::left_hip, human::left_knee, human::left_foot}};
  return all[random() % 4];
}

inline Locks any_arm(std::mt19937 &random) {
  const Locks all[] = {{human::right_elbow}, {human::right_shoulder}, {human::right_collar, human::right_elbow}};
  return all[random() % 3];
}

inline Locks any_joints(std::mt19937 &random) {
  Locks locks;
  for (int joint = 0; joint <= human::right_toe; joint++) {
    if (random() % 4 == 0) locks.push_back(joint);
  }
  return locks;
}

using AnyLocks = Locks (*)(std::mt19937 &);

// The right hand is dragged from its keyed place at 2 mm a frame, with the same locks throughout.
inline auto any_locked_drag(AnyLocks any_locks) {
  return [=](std::mt19937 &random) {
    Locks locks = any_locks(random);
    Line line{posed_alone(standing_with({})).world[human::right_hand].at, random_within(random, places::anywhere)};
    int frames = std::ceil(distance(line.from, line.to) / 0.002), end = frames + still_frames;
    auto request_at = [=](int frame) {
      return locking(locks, standing_with({{human::right_hand, mix(line.from, line.to, steady_ramp(frame, 0, frames))}}));
    };
    return Locked{{end, request_at, either_limit(random)}, {end}};
  };
}

// The right hand's target is still, and half are crouched. The locks are set, and later taken off.
inline auto any_switch(AnyLocks any_locks) {
  return [=](std::mt19937 &random) {
    Locks locks = any_locks(random);
    bool is_crouched = random() % 2;
    Request unlocked = standing_with({{human::right_hand, random_within(random, places::anywhere)}});
    if (is_crouched) unlocked.targets.push_back(crouch);
    const int on = 30, off = on + closing_frames + still_frames, end = off + 2 * still_frames;
    auto request_at = [=](int frame) {
      return locking(on < frame && frame <= off ? locks : Locks{}, unlocked);
    };
    return Locked{{end, request_at, either_limit(random)}, {off, end}};
  };
}

// While the right hand pulls, the locked joints are keyed to another pose in which the feet can stay.
inline auto any_keyed(AnyLocks any_locks) {
  return [=](std::mt19937 &random) {
    Locks locks = any_locks(random);
    Target hand{human::right_hand, random_within(random, places::anywhere)};
    Target hips{human::pelvis, random_within(random, {{-0.1, 0.65, -0.15}, {0.1, 0.9, 0.05}}), 1,
                from_rotation_vector(random_within(random, {{-0.2, -0.4, -0.1}, {0.6, 0.4, 0.1}}))};
    Pose to = posed_alone(standing_with({hips})).pose;
    to.angles[human::chest] = random_within(random, human::joints()[human::chest].limits);
    int frames = between(random, 30, 120), end = 30 + frames + still_frames;
    auto request_at = [=](int frame) {
      Request request = locking(locks, standing_with({hand}));
      double share = ramp(frame, 30, 30 + frames);
      for (int joint : locks) request.pose.angles[joint] = mix(request.pose.angles[joint], to.angles[joint], share);
      return request;
    };
    return Locked{{end, request_at, either_limit(random)}, {end}, false};
  };
}

// The right hand's target is still, and so is a higher-ranked left hand's, if there are `rails`.
inline auto any_late_lock(std::function<Locks(std::mt19937 &)> any_locks, Range hands, std::optional<Range> rails = {}) {
  return [=](std::mt19937 &random) {
    Locks locks = any_locks(random);
    std::vector<Target> others;
    if (rails) others.push_back({human::left_hand, random_within(random, *rails), 1});
    others.push_back({human::right_hand, random_within(random, hands)});
    return locked_late(locks, others, 30 + most_closing_frames + 60, either_limit(random));
  };
}

inline auto just(Locks locks) {
  return [=](std::mt19937 &) { return locks; };
}

// How far a lock's easing knocks the limbs off their targets.
struct Knock {
  double foot = 0;
  double hand = 0;  // The higher-ranked one, if it's in reach both with the locks and without.
};

// Also checks the easing.
inline Knock knock_in(const Clip &clip) {
  const std::vector<Solution> solutions = play(clip);
  CHECK(closes_in_time(clip, solutions));
  auto is_met = [](const Solution &solution) { return solution.shortfalls[2].distance < 1e-4; };
  bool stays_in_reach = is_met(solutions[0]) && is_met(posed_alone(clip.request_at(clip.frames)));
  return {foot_slip(solutions), stays_in_reach ? worst_shortfall(solutions, 2) : 0};
}

}  // namespace locks
