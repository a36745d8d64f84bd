// Tests locked joints, in frames that are posed alone and in clips.
#include <numeric>

#include "arm.hpp"
#include "drawn_locks.hpp"
#include "fades.hpp"

using namespace locks;
using fades::eased, fades::Fade, fades::fading, fades::less, fades::steady, fades::weighted;
using places::handle;

namespace {

constexpr double max_lock_gap = 1e-6;

Target hand_at(Vec3 place) { return {human::right_hand, place}; }

// Also checks the locks and the feet.
Solution posed_with(const Locks &locks, const std::vector<Target> &others) {
  Request request = locking(locks, standing_with(others));
  Solution solution = posed_alone(request);
  CHECK(lock_gap(request, solution) <= max_lock_gap && foot_slip({solution}) <= max_foot_slip);
  return solution;
}

void a_locked_elbow_leaves_the_hand_short() {
  const Skeleton skeleton(arm::joints());
  Request request{skeleton.rest_pose(), {{arm::hand, {0, 1.2, 0.3}, 1}}};
  request.pose.angles[arm::elbow].x = -1;
  CHECK(skeleton.solve(request).shortfalls[0].distance < 1e-6);

  request.locks = {arm::elbow};
  Solution solution = skeleton.solve(request);
  CHECK(lock_gap(request, solution) <= max_lock_gap);
  CHECK(std::abs(solution.shortfalls[0].distance - 0.123) <= 0.001);
}

void a_locked_back_stays_upright() {
  CHECK(posed_with(back, {hand_at(handle)}).shortfalls[2].distance <= 0.001);

  Solution low = posed_with(back, {hand_at({-0.2, 0.7, 0.5})});
  CHECK(low.shortfalls[2].distance <= 0.015);
  CHECK(angle_between(low.world[human::chest].turn, no_turn) <= max_lock_gap);

  Target far = hand_at({-0.35, 1.15, 1.1});
  CHECK(posed_with({}, {far}).shortfalls[2].distance <= 0.001);
  double shortfall = posed_with(back, {far}).shortfalls[2].distance;
  CHECK(0.28 <= shortfall && shortfall <= 0.30);
}

void locked_knees_do_not_crouch_even_in_the_free_pose() {
  Solution free = posed_with(knees, {crouch});
  Solution halfway = posed_with(knees, {crouch, weighted(hand_at(handle), 0.5)});
  for (const Solution &solution : {free, halfway}) {
    CHECK(0.30 <= solution.shortfalls[2].distance && solution.shortfalls[2].distance <= 0.31);
  }
  Vec3 middle = mix(free.world[human::right_hand].at, handle, 0.5);
  CHECK(distance(halfway.world[human::right_hand].at, middle) <= 0.002);
}

void a_body_that_is_locked_all_over_still_shifts() {
  Request request{human::standing(), {hand_at(handle)}};
  request.locks.resize(human::joints().size());
  std::iota(request.locks.begin(), request.locks.end(), 0);
  Solution solution = posed_alone(request);
  CHECK(lock_gap(request, solution) <= max_lock_gap);
  CHECK(distance(solution.pose.shift, {0.086, 0.1, 0.2}) <= 0.001);
  CHECK(std::abs(solution.shortfalls[0].distance - 0.334) <= 0.001);
}

void locks_are_a_set() {
  auto pose_with = [](const Locks &locks) { return posed_with(locks, {hand_at(handle)}).pose; };
  CHECK(is_same(pose_with({human::chest, human::waist, human::chest}), pose_with({human::waist, human::chest})));
  CHECK(is_same(pose_with({}), posed_alone(standing_with({hand_at(handle)})).pose));
}

void a_lock_for_no_joint_is_refused() {
  Follower follower(Skeleton(human::joints(), human::travel), human::standing(), scenes::speed_limit);
  for (int joint : {21, -1}) {
    Request request = locking({human::waist, joint}, standing_with({hand_at(handle)}));
    for (Refusal refusal : {refusal_of([&] { posed_alone(request); }), refusal_of([&] { follower.next(request); })}) {
      CHECK(refusal.reason == "lock 1 is for a joint that the skeleton doesn't have");
      CHECK(refusal.problem.kind == posing_Problem_bad_lock && refusal.problem.bad_lock == 1);
    }
  }
}

// Also checks the locks and the feet in every frame.
std::vector<Solution> played_with(const Locks &locks, Clip clip) {
  clip.request_at = [=, plain = clip.request_at](int frame) { return locking(locks, plain(frame)); };
  std::vector<Solution> solutions = play(clip);
  for (int frame = 0; frame <= clip.frames; frame++) {
    CHECK(lock_gap(clip.request_at(frame), solutions[frame]) <= max_lock_gap);
  }
  CHECK(foot_slip(solutions) <= max_foot_slip);
  return solutions;
}

void a_hand_is_dragged_with_the_back_locked(SpeedLimit limit) {
  const Vec3 keyed = posed_alone(standing_with({})).world[human::right_hand].at;
  auto request_at = [=](int frame) {
    return standing_with({hand_at(mix(keyed, handle, steady_ramp(frame, 0, 600)))});
  };
  std::vector<Solution> solutions = played_with(back, {720, request_at, limit});
  CHECK(longest_move(solutions) <= 0.015 && solutions.back().shortfalls[2].distance <= 0.001);
}

void a_hand_holds_still_while_a_locked_chest_turns(SpeedLimit limit) {
  auto request_at = [](int frame) {
    Request request = standing_with({hand_at({-0.2, 1.05, 0.4})});
    request.pose.angles[human::chest].y = -0.4 * ramp(frame, 30, 90);
    return request;
  };
  CHECK(worst_shortfall(played_with({human::waist, human::chest}, {150, request_at, limit}), 2) <= 0.002);
}

void a_hand_fades_in_a_crouch_with_the_back_locked(SpeedLimit limit) {
  Fade hand{hand_at({-0.2, 0.95, 0.3}), less(eased(30, 90), eased(150, 210))};
  std::vector<Solution> solutions = played_with(back, fading({{crouch}, hand}, 330, limit));
  CHECK(longest_move(solutions) <= 0.03 && worst_shortfall(solutions, 2) <= 0.001);
  for (int frame = 100; frame <= 150; frame++) CHECK(solutions[frame].shortfalls[3].distance <= 0.001);
}

void a_followed_free_pose_has_the_same_locks(SpeedLimit limit) {
  Solution last = played_with(knees, fading({{crouch}, {hand_at(handle), steady(0, 400)}}, 200, limit)).back();
  Vec3 free = played_with(knees, fading({{crouch}}, 200, limit)).back().world[human::right_hand].at;
  CHECK(distance(last.world[human::right_hand].at, mix(free, handle, 0.5)) <= 0.002);
}

// Each frame's turn would take the feet 4 cm away, which is farther than a slow body may move.
void feet_stay_pinned_under_a_locked_pelvis_that_bows_quickly(SpeedLimit limit) {
  auto request_at = [](int frame) {
    Request request = standing_with({});
    request.pose.angles[human::pelvis].x = 0.7 * steady_ramp(frame, 0, 15);
    return request;
  };
  played_with({human::pelvis}, {30, request_at, limit});
}

void a_hand_keeps_its_reach_while_a_locked_back_sways(SpeedLimit limit) {
  auto request_at = [](int frame) {
    Request request = standing_with({hand_at({-0.2, 0.7, 0.5})});
    request.pose.angles[human::pelvis].z = 0.05 * std::sin(frame / 20.0);
    return request;
  };
  std::vector<Solution> solutions = played_with(back, {250, request_at, limit});
  for (int frame = 0; frame <= 250; frame += 10) {
    double least = posed_alone(locking(back, request_at(frame))).shortfalls[2].distance;
    CHECK(solutions[frame].shortfalls[2].distance <= least + max_last_gap);
  }
}

// The locks are on from frame 31 to frame 270, and have to have closed by frame 150.
void locks_come_and_go_calmly(const Locks &locks, const Target &target, SpeedLimit limit) {
  auto request_at = [=](int frame) {
    return locking(30 < frame && frame <= 270 ? locks : Locks{}, standing_with({target}));
  };
  std::vector<Solution> solutions = play({390, request_at, limit});
  CHECK(longest_move(solutions) <= max_move && foot_slip(solutions) <= max_foot_slip);
  CHECK(lock_gap(request_at(31), solutions[30]) > 0.1);  // Otherwise there was nothing to ease.
  for (int frame = 31; frame <= 270; frame++) {
    double last_gap = lock_gap(request_at(frame), solutions[frame - 1]);
    CHECK(lock_gap(request_at(frame), solutions[frame]) <= (frame < 150 ? last_gap : 0));
  }
  for (int frame : {270, 390}) {
    double least = posed_alone(request_at(frame)).shortfalls[2].distance;
    CHECK(solutions[frame].shortfalls[2].distance <= least + (least < 1e-5 ? 0.001 : max_last_gap));
  }
}

// Also checks the feet, the body's speed and the easing.
std::vector<Solution> played_locking_late(const Locks &locks, const std::vector<Target> &others, SpeedLimit limit) {
  const Clip clip = locked_late(locks, others, 640, limit);
  std::vector<Solution> solutions = play(clip);
  CHECK(foot_slip(solutions) <= max_foot_slip && longest_move(solutions) <= max_move);
  CHECK(closes_in_time(clip, solutions));
  return solutions;
}

void a_hand_keeps_its_rail_as_the_back_is_locked(SpeedLimit limit) {
  Target rail{human::left_hand, {0.28, 1.3, -0.08}, 1};
  std::vector<Solution> solutions = played_locking_late(back, {rail, hand_at({0.66, 0.09, 1.15})}, limit);
  CHECK(worst_shortfall(solutions, 2) <= 0.02 && solutions.back().shortfalls[2].distance <= 0.001);
  CHECK(solutions.back().shortfalls[3].distance <= 1.008);
}

void a_lone_hand_keeps_its_target_as_the_back_is_locked(SpeedLimit limit) {
  std::vector<Solution> solutions = played_locking_late(back, {hand_at({-0.035, 0.574, 0.437})}, limit);
  CHECK(worst_shortfall(solutions, 2) <= 0.02 && solutions.back().shortfalls[2].distance <= 0.001);
}

void feet_stay_pinned_as_the_hips_are_locked(SpeedLimit limit) {
  CHECK(played_locking_late(hips, {hand_at({0.7, 1.95, 0.72})}, limit).back().shortfalls[2].distance <= 0.264);
}

void a_back_is_locked_in_the_middle_of_a_fade(SpeedLimit limit) {
  Clip clip = fading({{hand_at({-0.2, 0.7, 0.5}), less(steady(0, 200), steady(200, 400))}}, 520, limit);
  clip.request_at = [plain = clip.request_at](int frame) {
    return locking(frame > 180 ? back : Locks{}, plain(frame));
  };
  std::vector<Solution> solutions = play(clip);
  CHECK(longest_move(solutions) <= max_move && foot_slip(solutions) <= max_foot_slip);
  CHECK(lock_gap(clip.request_at(300), solutions[300]) == 0);
  CHECK(gap_between(solutions.back(), solutions[0]) <= 0.03);
}

// If the knees are locked in the start, the Follower begins far from the crouch, which is a jump.
void locks_that_flicker_move_no_pin(SpeedLimit limit) {
  for (int first : {0, 2}) {
    auto request_at = [=](int frame) {
      return locking(frame < first ? Locks{} : frame % 2 ? back : knees, standing_with({crouch, hand_at(handle)}));
    };
    std::vector<Solution> solutions = play({120, request_at, limit});
    CHECK(foot_slip(solutions) <= max_foot_slip);
    if (first > 0) CHECK(longest_move(solutions) <= max_move);
  }
}

void the_speed_limit_wins_over_the_400_frames() {
  const Skeleton skeleton(arm::joints());
  Request request{skeleton.rest_pose(), {{arm::hand, {0, 1.2, 0.3}}}};
  Solution solution = skeleton.solve(request);
  Follower follower(skeleton, solution.pose, {0.002, 0.04});
  auto bend = [&] { return -solution.pose.angles[arm::elbow].x; };
  for (int frame = 1; frame <= 30; frame++) solution = follower.next(request);
  CHECK(std::abs(bend() - 1.721) <= 0.0005);

  request.locks = {arm::elbow};
  for (int frame = 31; frame <= 1000; frame++) {
    double last_bend = bend();
    solution = follower.next(request);
    CHECK(bend() <= last_bend && last_bend - bend() <= 0.002 + 1e-12);
    CHECK((bend() == 0) == (frame >= 891));
  }
  CHECK(std::abs(solution.shortfalls[0].distance - 0.189) <= 0.0005);
}

// README.md tells the tool to do that, since a lock that changes in a Follower's first frame jolts.
void repeating_the_frame_on_screen_spares_a_jolt(SpeedLimit limit) {
  auto request_at = [](int frame) {
    return locking(frame <= 1 ? back : Locks{}, standing_with({hand_at({-0.35, 1.15, 1.1})}));
  };
  std::vector<Solution> solutions = play({300, request_at, limit});
  CHECK(longest_move(solutions) <= max_move && foot_slip(solutions) <= max_foot_slip);
  CHECK(std::abs(solutions[0].shortfalls[2].distance - 0.293) <= 0.0005);
  CHECK(solutions.back().shortfalls[2].distance <= 0.001);
}

void a_clip_is_the_same_in_centimeters(SpeedLimit limit) {
  auto request_at = [](int frame) {
    return locking(frame > 120 ? back : Locks{}, standing_with({weighted(hand_at(handle), ramp(frame, 30, 90))}));
  };
  const std::vector<Solution> in_meters = play({300, request_at, limit});

  auto scaled = [](Vec3 length) { return mix({}, length, 100); };
  auto scaled_request_at = [&](int frame) {
    Request request = request_at(frame);
    for (Target &target : request.targets) target.position = scaled(target.position);
    return request;
  };
  std::vector<Joint> joints = human::joints();
  for (Joint &joint : joints) joint.offset = scaled(joint.offset);
  const Skeleton skeleton(joints, {scaled(human::travel.low), scaled(human::travel.high)});
  Solution solution = skeleton.solve(scaled_request_at(0));
  Follower follower(skeleton, solution.pose, {limit.turn, 100 * limit.shift});
  for (int frame = 0; frame <= 300; frame++) {
    if (frame > 0) solution = follower.next(scaled_request_at(frame));
    for (std::size_t joint = 0; joint < joints.size(); joint++) {
      CHECK(distance(solution.world[joint].at, scaled(in_meters[frame].world[joint].at)) <= 0.001);  // 0.01 mm.
    }
  }
}

void drawn_locks_hold() {
  for (AnyLocks any_locks : {any_back, any_legs}) {
    for (Faults faults : measure_drawn(8, any_locked_drag(any_locks), faults_in)) CHECK(faults.is_none());
    for (Faults faults : measure_drawn(8, any_switch(any_locks), faults_in)) CHECK(faults.is_none());
    for (Faults faults : measure_drawn(8, any_keyed(any_locks), faults_in)) CHECK(faults.is_none());
  }
}

// slow/lock_survey.sh plays many more, and SURVEYS.md says how many of those miss.
void drawn_locks_keep_held_limbs_on_their_targets() {
  for (const std::vector<Clip> &drawn :
       {draw(40, any_late_lock(just(back), places::low_reach)), draw(16, any_late_lock(just(hips), places::anywhere))}) {
    for (Knock knock : map_in_threads(drawn, knock_in)) CHECK(knock.foot <= max_foot_slip && knock.hand <= max_loss);
  }

  // In three of these, the pull has wound the left arm behind the back before the lock is set, with
  // its shoulder at its limits. No route is found out of there, and the arm has to let go.
  Misses hand;
  for (Knock knock : measure_drawn(40, any_late_lock(just(back), places::anywhere, places::left_near), knock_in)) {
    CHECK(knock.foot <= max_foot_slip);
    hand.add(knock.hand, max_loss);
  }
  CHECK(hand.is_within({3, 0.46}));
}

}  // namespace

int main() {
  a_locked_elbow_leaves_the_hand_short();
  a_locked_back_stays_upright();
  locked_knees_do_not_crouch_even_in_the_free_pose();
  a_body_that_is_locked_all_over_still_shifts();
  locks_are_a_set();
  a_lock_for_no_joint_is_refused();
  the_speed_limit_wins_over_the_400_frames();
  for (SpeedLimit limit : {scenes::speed_limit, no_limit}) {
    a_hand_is_dragged_with_the_back_locked(limit);
    a_hand_holds_still_while_a_locked_chest_turns(limit);
    a_hand_fades_in_a_crouch_with_the_back_locked(limit);
    a_followed_free_pose_has_the_same_locks(limit);
    feet_stay_pinned_under_a_locked_pelvis_that_bows_quickly(limit);
    a_hand_keeps_its_reach_while_a_locked_back_sways(limit);
    locks_come_and_go_calmly(back, hand_at({-0.2, 0.7, 0.5}), limit);
    locks_come_and_go_calmly(back, hand_at({-0.35, 1.15, 1.1}), limit);
    locks_come_and_go_calmly(knees, crouch, limit);
    locks_come_and_go_calmly({human::left_hip, human::left_knee, human::left_foot}, crouch, limit);
    locks_come_and_go_calmly({human::right_elbow}, hand_at({-0.2, 1.05, 0.3}), limit);
    a_hand_keeps_its_rail_as_the_back_is_locked(limit);
    a_lone_hand_keeps_its_target_as_the_back_is_locked(limit);
    feet_stay_pinned_as_the_hips_are_locked(limit);
    a_back_is_locked_in_the_middle_of_a_fade(limit);
    locks_that_flicker_move_no_pin(limit);
    repeating_the_frame_on_screen_spares_a_jolt(limit);
    a_clip_is_the_same_in_centimeters(limit);
  }
  drawn_locks_hold();
  drawn_locks_keep_held_limbs_on_their_targets();
}
