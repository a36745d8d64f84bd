// Tests the built library from C++, on a whole character.
#include <future>

#include "checks.hpp"
#include "places.hpp"
#include "samples.hpp"
#include "scenes.hpp"

using namespace checks;
using samples::random_within;
using scenes::standing_with;

namespace {

const std::vector<Joint> joints = human::joints();
const Skeleton skeleton(joints, human::travel);

Solution checked_solve(const Request &request) {
  Solution solution = skeleton.solve(request);
  check_solution(joints, human::travel, request, solution);
  return solution;
}

void the_character_stands_where_it_is_placed() {
  Transform placement{from_rotation_vector({0, 90 * human::degree, 0}), {5, 0, 0}};
  Solution solution = checked_solve({human::standing(), {}, placement});
  CHECK(distance(solution.world[human::left_toe].at, {5.16, 0, -0.1}) < 1e-12);
}

void a_placed_character_reaches_a_target_in_the_world() {
  Transform placement{from_rotation_vector({0, 90 * human::degree, 0}), {5, 0, 0}};
  Solution solution = checked_solve({human::standing(), {{human::right_hand, {5.6, 1.2, 0.2}}}, placement});
  CHECK(solution.shortfalls[0].distance < 1e-6);
}

void feet_stay_planted_however_absurd_the_target() {
  for (double far : {2.0, 1e3, 1e30, 1e300}) {
    for (Vec3 position : {Vec3{far, 1, 0}, {0, far, 0}, {0, -far, far}, {-far, far, -far}}) {
      Solution solution = checked_solve(standing_with({{human::right_hand, position}}));
      CHECK(solution.shortfalls[0].distance < 1e-6 && solution.shortfalls[1].distance < 1e-6);
      CHECK(solution.shortfalls[0].angle < 1e-6 && solution.shortfalls[1].angle < 1e-6);
    }
  }
}

void a_hand_may_outrank_the_feet() {
  auto hand_at_rank = [](int rank) { return Target{human::right_hand, {-0.35, 1.15, 1.5}, rank}; };
  std::vector<Shortfall> under = checked_solve(standing_with({hand_at_rank(0)})).shortfalls;
  CHECK(under[0].distance <= 0.001 && under[1].distance <= 0.001);
  CHECK(std::abs(under[2].distance - 0.184) <= 0.001);

  std::vector<Shortfall> over = checked_solve(standing_with({hand_at_rank(3)})).shortfalls;
  Shortfall with_no_pins = checked_solve({human::standing(), {hand_at_rank(3)}}).shortfalls[0];
  CHECK(over[0].distance > 0.05 && over[1].distance > 0.05);
  CHECK(std::abs(over[2].distance - 0.168) <= 0.001 && std::abs(with_no_pins.distance - 0.168) <= 0.001);
}

Pose random_pose(std::mt19937 &random) {
  Pose pose{random_within(random, human::travel), {}};
  for (const Joint &joint : joints) pose.angles.push_back(random_within(random, joint.limits));
  return pose;
}

// Returns targets that put the hands and feet where they are in a pose, so all can be met at once.
std::vector<Target> targets_from(const Pose &pose) {
  std::vector<Transform> world = checked_solve({pose}).world;
  auto target = [&](int joint, int rank) { return Target{joint, world[joint].at, rank, world[joint].turn}; };
  return {target(human::left_foot, 2), target(human::right_foot, 2), target(human::left_hand, 1),
          target(human::right_hand, 0)};
}

void a_solution_can_be_keyed_from_its_rotations() {
  std::mt19937 random(3);
  Solution solution = checked_solve({random_pose(random)});
  Pose keyed = skeleton.pose_from_rotations(solution.pose.shift, solution.rotations);
  for (std::size_t joint = 0; joint < joints.size(); joint++) {
    CHECK(distance(keyed.angles[joint], solution.pose.angles[joint]) < 1e-9);
  }
}

void targets_that_some_pose_meets_are_met() {
  std::mt19937 random(1);
  for (int round = 0; round < 500; round++) {
    Solution solution = checked_solve({human::standing(), targets_from(random_pose(random))});
    for (Shortfall shortfall : solution.shortfalls) {
      CHECK(shortfall.distance < 1e-6 && shortfall.angle < 1e-6);
    }
  }
}

double largest_change(Vec3 a, Vec3 b) {
  return std::max({std::abs(a.x - b.x), std::abs(a.y - b.y), std::abs(a.z - b.z)});
}

std::vector<scenes::Frame> checked_play(const scenes::Scene &scene) {
  std::vector<scenes::Frame> frames = scenes::play(skeleton, scene);
  const Pose *before = &frames[0].solution.pose;
  for (const auto &[request, solution] : frames) {
    check_solution(joints, human::travel, request, solution);
    CHECK(largest_change(solution.pose.shift, before->shift) <= scenes::speed_limit.shift + 1e-12);
    for (std::size_t joint = 0; joint < joints.size(); joint++) {
      CHECK(largest_change(solution.pose.angles[joint], before->angles[joint]) <=
            scenes::speed_limit.turn + 1e-12);
    }
    before = &solution.pose;
  }
  return frames;
}

// The hand that reaches for the door gets to about z = 1.32.
constexpr double well_within_reach = 1.2;

// In this frame the crouch ends, and its pelvis gets to the very edge of the legs' reach. Rounding
// decides whether the last 0.1 mm is eased, as NOTES.md's rule 5 lets it be.
constexpr std::size_t legs_straighten = 210;

void the_scenes_meet_every_target_in_reach() {
  for (const scenes::Scene &scene : scenes::all()) {
    std::vector<scenes::Frame> frames = checked_play(scene);
    for (std::size_t frame = 0; frame < frames.size(); frame++) {
      const auto &[request, solution] = frames[frame];
      for (std::size_t index = 0; index < request.targets.size(); index++) {
        if (request.targets[index].weight < 1) continue;  // fade_tests.cpp says where these should be.
        bool is_in_reach = request.targets[index].position.z < well_within_reach;
        bool is_eased = request.targets[index].joint == human::pelvis && frame == legs_straighten;
        CHECK(solution.shortfalls[index].distance < (is_eased ? 2e-4 : is_in_reach ? 1e-6 : 0.19));
        CHECK(solution.shortfalls[index].angle < 1e-6);
      }
    }
  }
}

// Counts only the frames whose last target has a z under `max_z`.
double largest_turn(const std::vector<scenes::Frame> &frames, double max_z = INFINITY) {
  double largest = 0;
  for (std::size_t frame = 1; frame < frames.size(); frame++) {
    if (frames[frame].request.targets.back().position.z >= max_z) continue;
    const Pose &before = frames[frame - 1].solution.pose, &after = frames[frame].solution.pose;
    for (std::size_t joint = 0; joint < joints.size(); joint++) {
      largest = std::max(largest, largest_change(before.angles[joint], after.angles[joint]));
    }
  }
  return largest;
}

// A flip would run into the speed limit, and would be just as fast in a scene that's slowed down.
// The very edge of a hand's reach doesn't slow down, as its last millimeters take a whole twist of
// the chest.
void the_scenes_are_smooth_without_the_speed_limit() {
  for (const scenes::Scene &scene : scenes::all()) {
    auto usual = checked_play(scene);
    auto slowed = [&](double time) { return scene.request_at(time / 10); };
    auto slow = checked_play({scene.name, scene.seconds * 10, slowed});
    CHECK(largest_turn(usual) < 0.7 * scenes::speed_limit.turn);
    CHECK(largest_turn(slow) < 0.9 * scenes::speed_limit.turn);
    CHECK(largest_turn(slow, well_within_reach) < 0.2 * largest_turn(usual, well_within_reach));
  }
}

void a_hand_that_is_led_behind_the_back_comes_around_with_the_feet_planted() {
  auto frames = checked_play({"behind", 5, [](double time) {
    Vec3 behind = scenes::mix({-0.4, 1.0, -0.3}, {0.5, 1.1, -0.3}, scenes::ramp(time, 0, 1));
    Vec3 position = scenes::mix(behind, {0.6, 1.2, 0.6}, scenes::ramp(time, 1, 2));
    return standing_with({{human::right_hand, position}});
  }});

  double worst = 0;
  for (const auto &[request, solution] : frames) {
    CHECK(solution.shortfalls[0].distance < 1e-6 && solution.shortfalls[1].distance < 1e-6);
    worst = std::max(worst, solution.shortfalls[2].distance);
  }
  CHECK(worst > 0.1);  // Otherwise it was never trapped.
  CHECK(frames.back().solution.shortfalls[2].distance < 1e-6);
}

// Drags the hand between random places, most of them out of reach, and then holds it still.
void a_wild_drag_ends_at_rest_and_near_the_best_pose() {
  std::mt19937 random(2);
  for (int round = 0; round < 40; round++) {
    Vec3 from = random_within(random, places::all_around), to = random_within(random, places::all_around);
    auto frames = checked_play({"drag", 5, [&](double time) {
      Vec3 position = scenes::mix(from, to, scenes::ramp(time, 0, 2));
      return standing_with({{human::right_hand, position}});
    }});

    for (const auto &[request, solution] : frames) {
      for (Shortfall foot : {solution.shortfalls[0], solution.shortfalls[1]}) {
        CHECK(foot.distance < 1e-5 && foot.angle < 1e-5);
      }
    }

    double shortfall = frames.back().solution.shortfalls[2].distance;
    double best = checked_solve(frames.back().request).shortfalls[2].distance;
    CHECK(shortfall - best < std::clamp(shortfall / 2, 0.01, 0.1));
    CHECK(largest_turn({frames.end() - 30, frames.end()}) < 0.01);
  }
}

void the_spine_leans_in_for_a_far_handle_and_straightens_afterward() {
  std::vector<scenes::Frame> frames = checked_play({"reach", 8, scenes::reach});
  auto lean = [&](double time) {
    const auto &world = frames.at(time * scenes::frames_per_second).solution.world;
    return world[human::neck].at.z - world[human::pelvis].at.z;
  };
  CHECK(lean(3.25) > 0.4 && std::abs(lean(8)) < 0.05);
}

void the_knees_soften_for_a_reach_and_straighten_afterward() {
  auto frames = checked_play({"there and back", 5, [](double time) {
    return scenes::reach(std::min(time, 1.0) - std::clamp(time - 2, 0.0, 1.0));
  }});
  for (int knee : {human::left_knee, human::right_knee}) {
    double at_handle = frames.at(2 * scenes::frames_per_second).solution.pose.angles[knee].x;
    CHECK(10 * human::degree < at_handle && at_handle < 30 * human::degree);
    CHECK(frames.back().solution.pose.angles[knee].x < 1 * human::degree);
  }
}

void threads_that_share_a_skeleton_get_the_same_poses() {
  auto play_ladder = [] { return checked_play({"ladder", 2, scenes::ladder}).back().solution.pose; };
  Pose alone = play_ladder();
  std::vector<std::future<Pose>> threads;
  for (int thread = 0; thread < 4; thread++) threads.push_back(std::async(std::launch::async, play_ladder));
  for (auto &thread : threads) {
    Pose pose = thread.get();
    for (std::size_t joint = 0; joint < joints.size(); joint++) {
      CHECK(distance(pose.angles[joint], alone.angles[joint]) == 0);
    }
  }
}

// The human gets a tail of 100 joints, and 10,000 more that stand for a face, hair and clothes.
void a_large_rig_is_posed() {
  std::vector<Joint> large = joints;
  Range bendy = human::degrees({-20, -20, -20}, {20, 20, 20});
  for (int link = 0; link < 100; link++) {
    large.push_back({link == 0 ? human::pelvis : int(large.size()) - 1, {0, 0, -0.02}, bendy, Axis::z});
  }
  int tail_tip = large.size() - 1;
  for (int extra = 0; extra < 10'000; extra++) {
    large.push_back({extra % int(joints.size()), {0.01, 0, 0}, bendy});
  }

  Request request = standing_with({{tail_tip, {0.5, 1.8, -0.8}}});
  request.pose.angles.resize(large.size());
  const Skeleton rig(large, human::travel);
  Solution solution = rig.solve(request);
  check_solution(large, human::travel, request, solution);
  for (Shortfall shortfall : solution.shortfalls) CHECK(shortfall.distance < 1e-6);

  // The tail lets go.
  Follower follower(rig, solution.pose, scenes::speed_limit);
  for (int frame = 1; frame <= 20; frame++) {
    request.targets[2].weight = 1 - scenes::ramp(frame, 0, 15);
    solution = follower.next(request);
    check_solution(large, human::travel, request, solution);
    CHECK(solution.shortfalls[0].distance < 1e-4 && solution.shortfalls[1].distance < 1e-4);
  }
  CHECK(solution.shortfalls[2].distance > 1);

  // It takes hold again, with its first half locked, and the 10,000 too.
  request.targets[2].weight = 1;
  for (int joint = joints.size(); joint < int(large.size()); joint++) {
    if (joint < tail_tip - 50 || joint > tail_tip) request.locks.push_back(joint);
  }
  const Pose alone = rig.solve(request).pose;
  for (int joint : request.locks) CHECK(distance(alone.angles[joint], {}) == 0);
  for (int frame = 1; frame <= 10; frame++) {
    Solution next = follower.next(request);
    check_solution(large, human::travel, request, next);
    CHECK(next.shortfalls[0].distance < 1e-4 && next.shortfalls[1].distance < 1e-4);
    for (int joint : request.locks) {
      CHECK(distance(next.pose.angles[joint], {}) <= distance(solution.pose.angles[joint], {}));
    }
    solution = next;
  }
}

void bad_input_is_thrown_with_its_reason() {
  CHECK(refusal_of([] { Skeleton({Joint{}, Joint{7}}); }).reason ==
        "joint 1 needs an earlier joint as its parent, unless it's the first");
  CHECK(refusal_of([] { Skeleton({Joint{}, Joint{0, {}, {}, static_cast<Axis>(3)}}); }).reason ==
        "joint 1 needs x, y or z as its twist axis");
  CHECK(refusal_of([] { skeleton.solve({}); }).reason ==
        "the pose needs a finite shift, and finite angles or a rotation for each joint");
  CHECK(refusal_of([] { Follower(skeleton, human::standing(), {0, 0}); }).reason ==
        "a speed limit has to be above 0");

  Follower follower(skeleton, human::standing(), scenes::speed_limit);
  CHECK(refusal_of([&] { follower.next({human::standing(), {{human::head, {0, NAN, 0}}}}); }).reason ==
        "target 0 has a number that isn't finite, or a rotation of zeros");
  CHECK(follower.next(scenes::reach(0)).shortfalls[0].distance < 1e-6);
}

}  // namespace

int main() {
  the_character_stands_where_it_is_placed();
  a_placed_character_reaches_a_target_in_the_world();
  feet_stay_planted_however_absurd_the_target();
  a_hand_may_outrank_the_feet();
  a_solution_can_be_keyed_from_its_rotations();
  targets_that_some_pose_meets_are_met();
  the_scenes_meet_every_target_in_reach();
  the_scenes_are_smooth_without_the_speed_limit();
  a_hand_that_is_led_behind_the_back_comes_around_with_the_feet_planted();
  a_wild_drag_ends_at_rest_and_near_the_best_pose();
  the_spine_leans_in_for_a_far_handle_and_straightens_afterward();
  the_knees_soften_for_a_reach_and_straighten_afterward();
  threads_that_share_a_skeleton_get_the_same_poses();
  a_large_rig_is_posed();
  bad_input_is_thrown_with_its_reason();
}
